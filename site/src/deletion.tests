// Deleting a ticket, in one tab that can save. The other deletion_*.tests have the rest.
import test_tabs { BrowserTab, css, open_tab, role }
import ./device { Device }
import ./old_desks/old_desks
import ./rules/columns { Column }
import ./rules/helpers as days { january_11, monday, utc }
import ./views/helpers {
  FakeDevice, add_ticket, all_saved, also_reloaded, correct, delete_ticket, fill_ticket,
  has_clock_warning, is_card_open, is_kept_for_miss, numbers, open_desk_with, open_own_desk, press,
  question, set_clock, typed,
}

with test_tabs
with Device = FakeDevice {}

test "deleting asks first, and then takes the ticket off every screen and out of storage" {
  set_time_limit(120s)
  tab = open_desk_with(["Printer", "Win a prize"])
  set_clock(utc(monday, 9, 30))
  press(tab, ["Win a prize", "Edit details"])
  tab.type("Customer", "The prize office")
  tab.click("Save")
  tab.type("Note", "No prize")
  tab.click("Add note")
  saved = all_saved(tab)
  tab.click("Delete ticket")
  expect question(tab) == [
    "Delete #102?",
    "“Win a prize”, from The prize office, will leave the board and Record, along with its notes. There's no Undo.",
  ]

  tab.click("Keep it")
  expect is_card_open(tab) and all_saved(tab) == saved and saved.contains("prize")

  press(tab, ["Delete ticket", "Delete it"])
  expect not is_card_open(tab) and tab.is_visible("#102 is deleted.")
  also_reloaded(tab, () => {
    expect numbers(tab) == ["#101"] and tab.texts(css(".pin")) == ["101", "101"]
    expect tab.texts(css(".lane .count")) == ["1", "0", "0", "0", "0"]
    tab.type("Find a ticket", "prize")
    expect tab.is_visible("No ticket matches.") and not all_saved(tab).contains("prize")

    tab.click("Record")
    expect tab.texts(css("tbody .link")) == ["Printer"]
    expect tab.texts(css(".score p")) == List.filled(2, "0 kept · 0 missed · 1 still owed")
    tab.press_in("Download CSV", "enter")
    sheet = tab.downloads().last() else panic("nothing was downloaded")
    expect sheet.text().lines()[1..]
      == ["101,Printer,Ann,Normal,New,Still owed,30,240,Still owed,30,960,0,0"]
  })

  add_ticket(tab, "Scanner")
  expect tab.is_visible("#103 is in New.")
}

test "a solved ticket that's deleted from Record no longer flatters the totals" {
  set_time_limit(120s)
  tab = open_desk_with(["Printer"], "Urgent")
  for subject in ["Scanner", "Spam"] { add_ticket(tab, subject) }
  set_clock(utc(monday, 9, 30))
  press(tab, ["Scanner", "Solved", "Close", "Spam", "Solved", "Close"])
  set_clock(utc(monday, 10, 30))
  press(tab, ["Printer", "Solved", "Close"])
  tab.click("Record")
  expect tab.texts(css(".score strong"))[0] == "66% kept"

  delete_ticket(tab, "Spam")
  also_reloaded(tab, () => {
    tab.click("Record")
    expect tab.texts(css(".score")) == [
      "First reply 50% kept 1 kept · 1 missed · 0 still owed",
      "Solution 100% kept 2 kept · 0 missed · 0 still owed",
    ]
  })
}

test "deleting the only ticket leaves an empty desk, which doesn't give its number again" {
  set_time_limit(120s)
  tab = open_own_desk()
  empty = tab.texts(css("main"))
  add_ticket(tab, "Spam")
  delete_ticket(tab, "Spam")
  also_reloaded(tab, () => {
    expect tab.texts(css("main")) == empty
    tab.click("Record")
    expect tab.texts(css(".score strong")) == ["None decided yet", "None decided yet"]
  })

  add_ticket(tab, "Printer")
  expect tab.is_visible("#102 is in New.")
}

test "a ticket that's added after a deletion doesn't run under the old hours" {
  set_time_limit(120s)
  tab = open_desk_with(["Printer", "Spam"], "Low")
  set_clock(utc(monday, 12))
  tab.click("Hours & promises")
  tab.type("Monday opens", "11:00")
  press(tab, ["Save hours", "Board"])
  delete_ticket(tab, "Spam")
  fill_ticket(tab, "Scanner", "Low")
  tab.type(css("#received"), typed(utc(monday, 9)))
  tab.click("Start the clocks")
  also_reloaded(tab, () => { expect tab.texts(css("#ticket-103 strong")) == ["7h left"] })

  set_clock(utc(monday, 13))
  for subject in ["Printer", "Scanner"] {
    tab.click(subject)
    correct(tab, [("Reply", utc(monday, 11, 30))])
    tab.click("Close")
  }

  also_reloaded(tab, () => {
    expect tab.texts(css("#ticket-101 .other")) == ["First reply took 2h 30m"]
    expect tab.texts(css("#ticket-103 .other")) == ["First reply took 30m"]
  })
}

test "a desk from before deletions takes one, and no copy of it keeps the ticket" {
  set_time_limit(120s)
  tab = open_own_desk()
  set_clock(utc(monday, 9, 30))
  for key in ["desk", "desk.replaced"] { tab.store(:unsent, key, old_desks.before_deletions) }
  tab.reload()
  delete_ticket(tab, "Win a prize")
  also_reloaded(tab, () => {
    expect numbers(tab) == ["#101"] and not all_saved(tab).contains("prize")
    tab.click("Printer")
    expect tab.texts(css(".sum")) == List.filled(2, "30m counted + 0m excused = 30m old")
    tab.click("Close")
  })

  add_ticket(tab, "Scanner")
  expect numbers(tab) == ["#101", "#103"]
}

test "the practice desk takes a deletion in each column, and a reset brings back its sample" {
  set_time_limit(120s)
  tab = open_tab("/")
  sample = tab.texts(css(".ticket"))
  for column in Column.all {
    delete_ticket(tab, tab.texts(css("#lane-{column.name} .ticket:not(:has(.danger)) h3"))[0])
  }

  also_reloaded(tab, () => {
    expect tab.texts(css(".lane .count")) == ["2", "2", "1", "1", "1"]
  })

  press(tab, ["Reset", "Reset it"])
  expect tab.texts(css(".ticket")) == sample
  add_ticket(tab, "Printer")
  expect tab.is_visible("#113 is in New.")
}

test "the question fits a phone, even if the subject is one long word" {
  set_time_limit(120s)
  subject = "prize".repeat(30)
  tab = open_desk_with([subject])
  tab.resize(360, 740)
  press(tab, [subject, "Delete ticket"])
  expect not tab.overflows_horizontally(css("dialog.confirm"))
}

test "a deletion drops its own half-written note, and not the other desk's for that number" {
  set_time_limit(120s)
  tab = open_desk_with(["Printer"])
  tab.click("Printer")
  tab.type("Note", "Rang")
  press(tab, ["Close", "Practice desk", "Export last year's loans"])
  tab.type("Note", "Spam?")
  press(tab, ["Delete ticket", "Delete it", "Reset", "Reset it", "Export last year's loans"])
  expect tab.value("Note") == ""
  press(tab, ["Close", "My desk", "Printer"])
  expect tab.value("Note") == "Rang"
}

fn expect_refusal(tab: BrowserTab, subject: Str, id: Int) {
  tab.click(role(:button, subject))
  before = (all_saved(tab), tab.texts(css("main")))
  tab.click("Delete ticket")
  expect is_kept_for_miss(tab, id) and (all_saved(tab), tab.texts(css("main"))) == before
  tab.click("Close")
}

test "a ticket with a miss can't be deleted, even once that's withdrawn" {
  set_time_limit(120s)
  tab = open_desk_with(["Printer"], "Urgent")
  add_ticket(tab, "Scanner")
  tab.click("Log reply to #102")
  set_clock(utc(monday, 10, 30))
  expect_refusal(tab, "Printer", 101)
  also_reloaded(tab, () => {
    tab.click("Record")
    expect tab.texts(css(".score strong"))[0] == "50% kept"
    tab.press_in("Download CSV", "enter")
    sheet = tab.downloads().last() else panic("nothing was downloaded")
    expect sheet.text().contains("101,Printer,Ann,Urgent,New,Missed,90,60,")
  })

  press(tab, ["Printer"])
  correct(tab, [("Reply", utc(monday, 9, 45))])
  tab.click("Close")
  tab.click("Board")
  expect_refusal(tab, "Printer", 101)
  delete_ticket(tab, "Scanner")
  tab.click("Record")
  expect tab.texts(css("tbody .link")) == ["Printer"]
  expect tab.texts(css(".score p"))[1].starts_with("1 with a withdrawn miss")
}

test "a missed solution keeps its ticket, though that's then given more time and solved" {
  set_time_limit(120s)
  tab = open_desk_with(["Printer"], "Urgent")
  tab.click("Log reply to #101")
  set_clock(utc(monday, 13, 1))
  press(tab, ["Printer", "Low", "Solved", "Close"])
  expect tab.texts(css(".ticket .danger")) == ["Missed solution"]
  expect_refusal(tab, "Printer", 101)
}

test "a sample ticket with a miss can't be deleted, but a reset still clears the practice desk" {
  set_time_limit(120s)
  tab = open_tab("/")
  sample = tab.texts(css(".ticket"))
  expect_refusal(tab, "Reminders are sent twice", 103)
  tab.click("+1h")
  expect_refusal(tab, "Discount code is refused", 108)
  press(tab, ["Reset", "Reset it"])
  expect tab.texts(css(".ticket")) == sample
}

test "a deletion is judged at the yes, by misses that aren't yet saved or even shown" {
  set_time_limit(120s)
  tab = open_desk_with(["Spam", "Printer", "Scanner"], "Urgent")
  set_clock(utc(monday, 10))
  expect tab.texts(css(".pressing strong")) == List.filled(3, "0m left")
  delete_ticket(tab, "Spam")
  press(tab, ["Printer", "Delete ticket"])
  saved = all_saved(tab)
  Device.minute += 1
  tab.click("Delete it")
  expect is_kept_for_miss(tab, 102)
  expect tab.texts(css("#account-reply .miss"))
    == ["The 1h promise was missed on Mon, Mar 1, 10:00 AM."]

  tab.click("Close")
  expect_refusal(tab, "Scanner", 103)
  expect all_saved(tab) == saved
  also_reloaded(tab, () => { expect numbers(tab) == ["#102", "#103"] })
}

test "a deletion saves none of the time that has passed"
    with Device = FakeDevice { minute: utc(january_11, 9) } {
  set_time_limit(120s)
  tab = open_desk_with(["Spam", "Printer"])
  set_clock(utc(january_11, 10))
  delete_ticket(tab, "Spam")
  Device.minute = utc(january_11, 9, 30)
  tab.reload()
  expect tab.texts(css(".who, .pressing")) == ["#102 · Ann", "First reply 3h 30m left"]
  expect not has_clock_warning(tab)
}
