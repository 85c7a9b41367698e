import test_tabs { css, open_tab, role, wait }
import ../device { Device }
import ../rules/helpers as days { january_11, utc }
import ./helpers { FakeDevice, add_ticket, open_desk_with, open_own_desk, press, set_clock }

with test_tabs

test "a reopened ticket shows every stretch, and they add up to its age" {
  tab = open_tab("/")
  tab.click("Invoices show the old address")
  expect tab.texts(css("#account-solution tbody tr:has(small)")) == [
    "New Wed, Feb 24, 12:00 PM – 1:00 PM 1h",
    "Working Wed, Feb 24, 1:00 PM – 5:00 PM 4h",
    "Outside opening hours Wed, Feb 24, 5:00 PM – Thu, Feb 25, 9:00 AM 16h",
    "Working Thu, Feb 25, 9:00 AM – 11:40 AM 2h 40m",
    "Solved Thu, Feb 25, 11:40 AM – Fri, Feb 26, 11:30 AM 23h 50m",
    "Working Fri, Feb 26, 11:30 AM – 5:00 PM 5h 30m",
    "Outside opening hours Fri, Feb 26, 5:00 PM – Mon, Mar 1, 9:00 AM 64h",
  ]
  expect tab.texts(css("#account-reply td:nth-child(2)")) == ["1h", "50m", ""]
  expect tab.texts(css(".sum")) == [
    "1h 50m counted + 115h 10m excused = 117h old",
    "13h 10m counted + 103h 50m excused = 117h old",
  ]
  expect tab.texts(css(".outlook"))
    == ["Replied on Wed, Feb 24, 1:50 PM, as promised.", "Expires on Mon, Mar 1, 11:50 AM."]
}

test "a pause and a reopening each put the expiry off by the time that they took" {
  tab = open_own_desk()
  add_ticket(tab, "Printer", "Urgent")
  tab.click("Printer")
  wait(10m)
  tab.click(role(:button, "Waiting on the customer"))
  wait(20m)
  expect tab.texts(css(".outlook"))[1]
    == "Paused. If resumed now, it would expire on Mon, Mar 1, 1:20 PM."
  tab.click(role(:button, "Solved"))
  expect tab.is_disabled("Low")
  wait(5m)
  tab.click(role(:button, "Waiting on a colleague"))
  wait(7m)
  expect tab.texts(css(".outlook"))[1] == "Expires on Mon, Mar 1, 1:25 PM."
  expect tab.texts(css(".sum"))[1] == "17m counted + 25m excused = 42m old"
}

test "a click anywhere on a card opens it, but a drag or a logged reply doesn't" {
  tab = open_tab("/")
  tab.drag("Discount code is refused", css("#lane-working .cards"))
  tab.click("Log reply to #112")
  expect tab.is_visible(css("#lane-working #ticket-108")) and not tab.is_visible(role(:dialog))
  tab.click(css("#ticket-105 .due"))
  expect tab.is_visible(role(:dialog, "Ticket 105"))
  tab.press("escape")
  expect not tab.is_visible(role(:dialog))
}

test "the history lists what was done, and a half-written note waits on its own ticket" {
  tab = open_tab("/")
  tab.click("Card payments are failing")
  tab.type("Note", "Rang the bank")
  tab.click("Close")
  tab.click("Discount code is refused")
  expect tab.value("Note") == "" and tab.is_disabled("Add note")
  tab.click("Close")
  press(tab, ["Card payments are failing", "Add note", "High", "Log reply", "Solved", "Working"])

  expect tab.value("Note") == ""
  expect tab.texts(css(".history li")) == [
    "Fri, Feb 26, 4:48 PM Received with urgent priority",
    "Mon, Mar 1, 9:00 AM “Rang the bank”",
    "Mon, Mar 1, 9:00 AM Priority changed to high",
    "Mon, Mar 1, 9:00 AM First reply sent",
    "Mon, Mar 1, 9:00 AM Moved to Solved",
    "Mon, Mar 1, 9:00 AM Reopened in Working",
  ]
}

test "a late solution isn't said to be as promised" {
  tab = open_tab("/")
  tab.click("Reminders are sent twice")
  expect tab.texts(css("#account-solution :is(.outlook, .miss)"))
    == ["Solved on Thu, Feb 25, 3:40 PM.", "The 8h promise was missed on Thu, Feb 25, 2:40 PM."]
}

test "a holiday is excused by name" {
  tab = open_tab("/")
  for _ in 0..4 { tab.click("+1 day") }
  tab.click("Card payments are failing")
  expect tab.texts(css("#account-reply tr:has(.shade-holiday)"))
    == ["Holiday: Team day Thu, Mar 4, 12:00 AM – Fri, Mar 5, 12:00 AM 24h"]
}

test "a toast doesn't cover the form for a note" {
  tab = open_own_desk()
  add_ticket(tab, "Printer")
  tab.click("Printer")
  tab.type("Note", "Rang")
  expect not tab.bounding_box(css(".toast")).overlaps(tab.bounding_box(css(".history form")))
}

test "a missed ticket that's given more time expires when that runs out" {
  tab = open_own_desk()
  add_ticket(tab, "Printer", "Urgent")
  wait(70m)
  press(tab, ["Printer", "High"])
  wait(1h)
  expect tab.texts(css(".pressing, .due")) == ["First reply 10m over", "Expired today 11:00 AM"]
  expect tab.texts(css("#account-reply :is(.outlook, .miss)")) == [
    "Expired on Mon, Mar 1, 11:00 AM. Still running.",
    "The 1h promise was missed on Mon, Mar 1, 10:00 AM.",
  ]
}

test "a promise is said to have expired at the moment that was announced" {
  set_time_limit(120s)
  (priority, goal, is_late) = (each("High", "Normal"), each(Goal.all), each(false, true))
  tab = open_tab("/")
  tab.click("Card payments are failing")
  if goal == :solution { tab.click(role(:button, "Log reply")) }
  tab.click("Close")
  if is_late {
    for _ in 0..(if goal == :reply { 1 } else { 4 }) { tab.click("+1h") }
  }

  press(tab, ["Card payments are failing", priority])
  announced = tab.texts(css("#account-{goal.name} .outlook"))[0].replace("Expires on ", "")
  tab.click("Close")
  for _ in 0..4 { tab.click("+1 day") }
  expect tab.texts(css("#ticket-112 .due")) == ["Expired {announced.replace(".", "")}"]
  tab.click("Card payments are failing")
  expect tab.has_text(css("#account-{goal.name} :is(.outlook, .miss)"), announced)
}

test "a clock that's paused when over, or can't run out, says so on its card and once opened"
    with Device = FakeDevice { minute: utc(january_11, 9) } {
  set_time_limit(120s)
  tab = open_desk_with(["Printer"], "Urgent")
  add_ticket(tab, "Scanner", "Low")
  set_clock(utc(january_11, 13, 30))
  press(tab, ["Printer", "Waiting on the customer"])
  expect tab.texts(css("#ticket-101 :is(strong, .due)")) == ["30m over", "Paused until they answer"]
  expect tab.texts(css("#account-solution .outlook")) == ["Paused, with no time left."]
  expect tab.texts(css(".pin")) == ["102", "102"]

  press(tab, ["Close", "Hours & promises"])
  for day in ["Monday", "Tuesday", "Wednesday", "Thursday", "Friday"] { tab.click("Open on {day}") }
  press(tab, ["Save hours", "Board", "Scanner"])
  expect tab.texts(css("#ticket-102 .due")) == ["No expiry in sight"]
  expect tab.texts(css(".outlook"))
    == List.filled(2, "With these opening hours, it won't expire in the next two years.")
  expect tab.count(css(".pin")) == 0
}
