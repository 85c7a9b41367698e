// Promises that run out just as the desk closes.
import test_tabs { BrowserTab, css }
import ./device { Device }
import ./old_desks/old_desks
import ./rules/helpers as days { friday, monday, sunday, tuesday, utc }
import ./rules/promises { Goal }
import ./views/helpers { FakeDevice, account, add_ticket, open_own_desk, press, set_clock }

with test_tabs
with Device = FakeDevice {}

fn open_account(tab: BrowserTab, subject: Str, goal: Goal) -> List<Text> {
  tab.click(subject)
  lines = account(tab, goal)
  tab.click("Close")
  lines
}

test "a reply after closing time is kept, until another working minute has passed" {
  set_time_limit(120s)
  tab = open_own_desk()
  for subject in ["Printer", "Scanner", "Toner"] { add_ticket(tab, subject, "Low") }
  expect tab.texts(css(".due")) == List.filled(3, "Expires today 5:00 PM")

  set_clock(utc(monday, 17, 5))
  tab.click("Log reply to #101")
  expect open_account(tab, "Printer", :reply)
    == ["took 8h", "Replied on Mon, Mar 1, 5:05 PM, as promised."]
  expect tab.texts(css("#ticket-103 :is(strong, .due, .danger)"))
    == ["0m left", "Still owed, by tomorrow 9:00 AM"]
  expect open_account(tab, "Toner", :reply)
    == ["0m left", "Still owed. The last moment to keep it is Tue, Mar 2, 9:00 AM."]

  set_clock(utc(tuesday, 9))
  tab.click("Log reply to #102")
  set_clock(utc(tuesday, 9, 1))
  expect open_account(tab, "Scanner", :reply)
    == ["took 8h", "Replied on Tue, Mar 2, 9:00 AM, as promised."]
  expect tab.texts(css("#ticket-103 :is(strong, .due, .danger)"))
    == ["1m over", "Expired today 9:00 AM", "Missed reply"]
  expect open_account(tab, "Toner", :reply)
    == ["1m over", "Still running.", "The 8h promise was missed on Tue, Mar 2, 9:00 AM."]
}

test "a solution with no time left is still owed through a weekend and a holiday" {
  set_time_limit(120s)
  tab = open_own_desk()
  tab.click("Hours & promises")
  tab.type("Date", "2027-03-08")
  tab.type("Name", "Fair")
  press(tab, ["Add holiday", "Board"])
  set_clock(utc(friday, 9))
  add_ticket(tab, "Printer", "High")
  tab.click("Log reply to #101")

  set_clock(utc(friday + 1, 12))
  press(tab, ["Printer", "Solved", "Close"])
  expect open_account(tab, "Printer", :solution)
    == ["took 8h", "Solved on Sat, Mar 6, 12:00 PM, as promised."]

  set_clock(utc(sunday, 12))
  press(tab, ["Printer", "Working", "Close"])
  card = css(".ticket :is(strong, .due, .danger)")
  expect tab.texts(card) == ["0m left", "Still owed, by Tue 9:00 AM"]
  set_clock(utc(monday + 7, 23, 59))
  expect tab.texts(card) == ["0m left", "Still owed, by tomorrow 9:00 AM"]

  set_clock(utc(tuesday + 7, 9, 1))
  expect open_account(tab, "Printer", :solution)
    == ["1m over", "Still running.", "The 8h promise was missed on Tue, Mar 9, 9:00 AM."]
}

test "a card gives the last moment for its solution, even below a reply that's already missed" {
  tab = open_own_desk()
  add_ticket(tab, "Printer", "High")
  set_clock(utc(monday, 16, 59))
  expect tab.texts(css(".due")) == ["Expired today 11:00 AM"]
  set_clock(utc(monday, 17))
  expect tab.texts(css(".due, .other"))
    == ["Expired today 11:00 AM", "Solution 0m left", "Still owed, by tomorrow 9:00 AM"]

  press(tab, ["Printer", "Waiting on the customer", "Close"])
  expect tab.texts(css(".due")) == ["Paused until they answer"]
  expect open_account(tab, "Printer", :solution)
    == ["0m left", "Paused. If resumed now, it would expire on Tue, Mar 2, 9:00 AM."]
}

test "the week pins a promise that's still owed to the next opening" {
  (opens, shown) = each(("09:00", "9:00 AM"), ("00:00", "12:00 AM"))
  tab = open_own_desk()
  tab.click("Hours & promises")
  tab.type("Tuesday opens", opens)
  tab.type("Tuesday closes", "12:00")
  press(tab, ["Save hours", "Board"])
  add_ticket(tab, "Printer", "Low")
  set_clock(utc(monday, 20))
  expect tab.texts(css(".week .day"))[..2]
    == ["Today 9:00 AM – 5:00 PM", "Tue 2 {shown} – 12:00 PM 101"]
  expect tab.is_visible("First reply for #101 expires tomorrow {shown}")
}

test "a miss that was saved at closing time stays on record" {
  tab = open_own_desk()
  set_clock(each(utc(monday, 20), utc(tuesday, 10)))
  tab.store(:unsent, "desk", old_desks.before_owed_overnight)
  tab.reload()
  expect tab.has_text(css("#ticket-102 .due"), "5:00 PM")
  tab.click("Log reply to #102")
  tab.reload()
  missed = "The 8h promise was missed on Mon, Mar 1, 5:00 PM."
  expect open_account(tab, "Printer", :reply)
    == ["took 8h", "Replied on Mon, Mar 1, 5:05 PM.", missed]
  expect open_account(tab, "Scanner", :reply)[2] == missed
}
