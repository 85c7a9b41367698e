// Deleting a ticket, on the page.
import test_tabs { BrowserTab, css, open_tab, role, wait }
import ./device { Device }
import ./old_desks/old_desks
import ./rules/helpers as days { monday, utc }
import ./views/helpers {
  FakeDevice, add_ticket, all_saved, also_reloaded, delete_ticket, fill_ticket, numbers,
  open_own_desk, press, propose, question, set_clock, typed, unheard_by,
}

with test_tabs
with Device = FakeDevice {}

fn desk_with(subjects: [Str], priority: Str = "Normal") -> BrowserTab {
  tab = open_own_desk()
  for subject in subjects { add_ticket(tab, subject, priority) }
  tab
}

fn is_open(tab: BrowserTab) -> Bool { tab.is_visible(css(".ticket-dialog")) }

test "deleting asks first, and then takes the ticket off every screen and out of storage" {
  set_time_limit(120s)
  tab = desk_with(["Printer", "Win a prize"])
  set_clock(utc(monday, 9, 30))
  press(tab, ["Win a prize", "Edit details"])
  tab.type("Customer", "The prize office")
  tab.click("Save")
  tab.type("Note", "No prize")
  tab.click("Add note")
  saved = all_saved(tab)
  tab.click("Delete ticket")
  expect question(tab) == [
    "Delete #102?",
    "“Win a prize”, from The prize office, will leave the board and Record, along with its notes. There's no Undo.",
  ]

  tab.click("Keep it")
  expect is_open(tab) and all_saved(tab) == saved and saved.contains("prize")

  press(tab, ["Delete ticket", "Delete it"])
  expect not is_open(tab) and tab.is_visible("#102 is deleted.")
  also_reloaded(tab, () => {
    expect numbers(tab) == ["#101"] and tab.texts(css(".pin")) == ["101", "101"]
    expect tab.texts(css(".lane .count")) == ["1", "0", "0", "0", "0"]
    tab.type("Find a ticket", "prize")
    expect tab.is_visible("No ticket matches.") and not all_saved(tab).contains("prize")

    tab.click("Record")
    expect tab.texts(css("tbody .link")) == ["Printer"]
    expect tab.texts(css(".score p")) == List.filled(2, "0 kept · 0 missed · 1 still owed")
    tab.press_in("Download CSV", "enter")
    sheet = tab.downloads().last() else panic("nothing was downloaded")
    expect sheet.text().lines()[1..]
      == ["101,Printer,Ann,Normal,New,Still owed,30,240,Still owed,30,960,0,0"]
  })

  add_ticket(tab, "Scanner")
  expect tab.is_visible("#103 is in New.")
}

test "a solved ticket that's deleted from Record no longer flatters the totals" {
  set_time_limit(120s)
  tab = desk_with(["Printer"], "Urgent")
  for subject in ["Scanner", "Spam"] { add_ticket(tab, subject) }
  set_clock(utc(monday, 9, 30))
  press(tab, ["Scanner", "Solved", "Close", "Spam", "Solved", "Close"])
  set_clock(utc(monday, 10, 30))
  press(tab, ["Printer", "Solved", "Close"])
  tab.click("Record")
  expect tab.texts(css(".score strong"))[0] == "66% kept"

  delete_ticket(tab, "Spam")
  also_reloaded(tab, () => {
    tab.click("Record")
    expect tab.texts(css(".score")) == [
      "First reply 50% kept 1 kept · 1 missed · 0 still owed",
      "Solution 100% kept 2 kept · 0 missed · 0 still owed",
    ]
  })
}

test "a drag after a deletion moves the card that was dragged" {
  set_time_limit(120s)
  tab = desk_with(["Spam", "Printer", "Scanner"])
  delete_ticket(tab, "Spam")
  set_clock(utc(monday, 10))
  tab.drag(css("#ticket-103"), css("#lane-customer .cards"))
  set_clock(utc(monday, 11))
  also_reloaded(tab, () => {
    expect tab.texts(css("#lane-customer #ticket-103 .pressing")) == ["Solution 15h left"]
    expect tab.texts(css("#lane-new #ticket-102 .other")) == ["Solution 14h left"]
  })
}

test "deleting the only ticket leaves an empty desk, which doesn't give its number again" {
  set_time_limit(120s)
  tab = open_own_desk()
  empty = tab.texts(css("main"))
  add_ticket(tab, "Spam")
  delete_ticket(tab, "Spam")
  also_reloaded(tab, () => {
    expect tab.texts(css("main")) == empty
    tab.click("Record")
    expect tab.texts(css(".score strong")) == ["None decided yet", "None decided yet"]
  })

  add_ticket(tab, "Printer")
  expect tab.is_visible("#102 is in New.")
}

test "deleting a ticket ends its Undo, and leaves another's" {
  set_time_limit(120s)
  dragged = each(101, 102)
  tab = desk_with(["Printer", "Spam"])
  set_clock(utc(monday, 9, 10))
  tab.drag(css("#ticket-{dragged}"), css("#lane-working .cards"))
  press(tab, ["Spam", "Delete ticket"])
  expect tab.is_visible("Undo")
  tab.click("Delete it")
  expect tab.is_visible("Undo") == (dragged == 101)
  if dragged == 101 { tab.click("Undo") }
  also_reloaded(tab, () => {
    expect numbers(tab) == ["#101"] and tab.is_visible(css("#lane-new #ticket-101"))
  })
}

test "a ticket that's added after a deletion doesn't run under the old hours" {
  set_time_limit(120s)
  tab = desk_with(["Printer", "Spam"], "Low")
  set_clock(utc(monday, 12))
  tab.click("Hours & promises")
  tab.type("Monday opens", "11:00")
  press(tab, ["Save hours", "Board"])
  delete_ticket(tab, "Spam")
  fill_ticket(tab, "Scanner", "Low")
  tab.type(css("#received"), typed(utc(monday, 9)))
  tab.click("Start the clocks")
  also_reloaded(tab, () => { expect tab.texts(css("#ticket-103 strong")) == ["7h left"] })

  set_clock(utc(monday, 13))
  for subject in ["Printer", "Scanner"] {
    tab.click(subject)
    helpers.correct(tab, [("Reply", utc(monday, 11, 30))])
    tab.click("Close")
  }

  also_reloaded(tab, () => {
    expect tab.texts(css("#ticket-101 .other")) == ["First reply took 2h 30m"]
    expect tab.texts(css("#ticket-103 .other")) == ["First reply took 30m"]
  })
}

test "a desk from before deletions takes one, and no copy of it keeps the ticket" {
  set_time_limit(120s)
  tab = open_own_desk()
  set_clock(utc(monday, 9, 30))
  for key in ["desk", "desk.replaced"] { tab.store(:unsent, key, old_desks.before_deletions) }
  tab.reload()
  delete_ticket(tab, "Win a prize")
  also_reloaded(tab, () => {
    expect numbers(tab) == ["#101"] and not all_saved(tab).contains("prize")
    tab.click("Printer")
    expect tab.texts(css(".sum")) == List.filled(2, "30m counted + 0m excused = 30m old")
    tab.click("Close")
  })

  add_ticket(tab, "Scanner")
  expect numbers(tab) == ["#101", "#103"]
}

test "the practice desk takes a deletion in each column, and a reset brings back its sample" {
  set_time_limit(120s)
  tab = open_tab("/")
  sample = tab.texts(css(".ticket"))
  for column in Column.all {
    delete_ticket(tab, tab.texts(css("#lane-{column.name} .ticket:not(:has(.danger)) h3"))[0])
  }

  also_reloaded(tab, () => {
    expect tab.texts(css(".lane .count")) == ["2", "2", "1", "1", "1"]
  })

  press(tab, ["Reset", "Reset it"])
  expect tab.texts(css(".ticket")) == sample
  add_ticket(tab, "Printer")
  expect tab.is_visible("#113 is in New.")
}

test "the question fits a phone, even if the subject is one long word" {
  set_time_limit(120s)
  subject = "prize".repeat(30)
  tab = desk_with([subject])
  tab.resize(360, 740)
  press(tab, [subject, "Delete ticket"])
  expect not tab.overflows_horizontally(css("dialog.confirm"))
}

type Saved = practice | own | own_from_before

test "a deletion that can't be saved says why, and changes nothing" {
  set_time_limit(120s)
  which = each(Saved.all)
  tab = if which == :practice { open_tab("/") } else { open_own_desk() }
  if which == :own_from_before {
    tab.store(:unsent, "desk", old_desks.before_deletions.trim())
  } else {
    add_ticket(tab, "Printer")
  }

  (saved, shown) = (all_saved(tab), tab.texts(css("main")))
  tab.set_storage_full(true)
  delete_ticket(tab, "Printer")
  expect is_open(tab) and tab.has_text(css("body"), "wasn't deleted, since that couldn't be saved")
  expect (all_saved(tab), tab.texts(css("main"))) == (saved, shown)

  // The next save mustn't carry it through.
  tab.set_storage_full(false)
  press(tab, ["Working"])
  tab.reload()
  expect tab.texts(css("#lane-working h3")).has("Printer") and tab.browser_messages().is_empty()
}

test "a deletion loses no unsaved work, whether or not it goes through" {
  set_time_limit(120s)
  tab = desk_with(["Spam"])
  tab.set_storage_full(true)
  add_ticket(tab, "Printer")
  press(tab, ["Spam", "Working", "Delete ticket", "Delete it"])
  expect numbers(tab) == ["#101", "#102"] and tab.is_visible("Undo")

  tab.set_storage_full(false)
  press(tab, ["Delete ticket", "Delete it"])
  also_reloaded(tab, () => { expect numbers(tab) == ["#102"] })
}

// What can be under way on an opened card, and the button that would finish it.
table Underway     | button: Str {
  note             | "Add note"
  rename           | "Save"
  move             | "Solved"
  undo             | "Undo"
  priority         | "Change it anyway"
  correction       | "Save correction"
  asking_to_delete | "Delete ticket"
  deletion         | "Delete it"
}

fn Underway.begin(self, tab: BrowserTab) {
  match self {
    :note => tab.type("Note", "Rang")
    :rename => {
      tab.click("Edit details")
      tab.type("Customer", "Bo")
    }
    :move | :asking_to_delete => {}
    :undo => press(tab, ["Working"])
    :priority => press(tab, ["Urgent"])
    :correction => propose(tab, [("Reply", utc(monday, 9, 20))])
    :deletion => tab.click("Delete ticket")
  }

  expect tab.is_visible(role(:button, @button))
}

test "a deletion closes the card in another tab, and ends whatever was under way on it" {
  set_time_limit(120s)
  first = desk_with(["Spam", "Printer"])
  set_clock(utc(monday, 10, 30))
  second = open_tab("/")
  second.click("Spam")
  each(Underway.all).begin(second)
  delete_ticket(first, "Spam")
  expect second.count(css("dialog")) == 0 and not second.is_visible("Undo")
  expect second.is_visible("#101 was deleted in another tab.")
  also_reloaded(second, () => { expect numbers(second) == ["#102"] })
  expect second.browser_messages().is_empty()
}

test "a tab that hasn't heard of a deletion can't bring the ticket back, or reach another" {
  set_time_limit(120s)
  work = each(Underway.all)
  tab = desk_with(["Spam", "Printer"])
  set_clock(utc(monday, 10, 30))
  tab.click("Printer")
  printer = tab.texts(css(".ticket-dialog"))
  press(tab, ["Close", "Spam"])
  work.begin(tab)
  unheard_by(tab, other => {
    other.click("My desk")
    delete_ticket(other, "Spam")
  })

  press(tab, [work.button])
  expect tab.count(css("dialog")) == 0 and tab.is_visible("#101 was deleted in another tab.")
  expect tab.is_visible("That can't be undone, since #101 was deleted.") == (work == :undo)
  also_reloaded(tab, () => {
    expect numbers(tab) == ["#102"] and not all_saved(tab).contains("Spam")
  })

  tab.click("Printer")
  expect tab.texts(css(".ticket-dialog")) == printer and tab.browser_messages().is_empty()
}

test "two tabs that each delete a ticket bring back neither, and give neither number again" {
  set_time_limit(120s)
  tab = desk_with(["Printer", "Spam", "Junk"])
  press(tab, ["Spam", "Delete ticket"])
  unheard_by(tab, other => {
    other.click("My desk")
    delete_ticket(other, "Junk")
    add_ticket(other, "Scanner")
  })

  tab.click("Delete it")
  add_ticket(tab, "Toner")
  also_reloaded(tab, () => { expect numbers(tab) == ["#101", "#104", "#105"] })
}

test "a tab with unsaved changes doesn't save a deleted ticket back" {
  set_time_limit(120s)
  tab = desk_with(["Printer", "Spam"])
  tab.set_storage_full(true)
  press(tab, ["Spam", "Working"])
  tab.set_storage_full(false)
  delete_ticket(open_tab("/"), "Spam")
  press(tab, ["Solved"])
  expect tab.has_text(css("main > .alert"), "couldn't be saved")
  tab.reload()
  expect numbers(tab) == ["#101"]
}

test "the page asks again if the ticket is no longer as the question named it" {
  set_time_limit(120s)
  tab = desk_with(["Spam"])
  press(tab, ["Spam", "Delete ticket"])
  unheard_by(tab, other => {
    press(other, ["My desk", "Spam", "Edit details"])
    other.type("Subject", "Printer")
    other.click("Save")
  })

  tab.click("Delete it")
  expect question(tab)[1].starts_with("“Printer”, from Ann,") and numbers(tab) == ["#101"]
  wait(1s)
  tab.click("Delete it")
  expect numbers(tab).is_empty()
}

test "a deletion drops its own half-written note, and not the other desk's for that number" {
  set_time_limit(120s)
  tab = desk_with(["Printer"])
  tab.click("Printer")
  tab.type("Note", "Rang")
  press(tab, ["Close", "Practice desk", "Export last year's loans"])
  tab.type("Note", "Spam?")
  press(tab, ["Delete ticket", "Delete it", "Reset", "Reset it", "Export last year's loans"])
  expect tab.value("Note") == ""
  press(tab, ["Close", "My desk", "Printer"])
  expect tab.value("Note") == "Rang"
}

fn is_kept_for_miss(tab: BrowserTab, id: Int) -> Bool {
  refusal = "#{id} can't be deleted, since it has a miss. A missed promise stays on record, even once it's withdrawn."
  tab.is_visible(refusal) and question(tab).is_empty() and tab.is_visible(css("#ticket-{id}"))
}

fn expect_refusal(tab: BrowserTab, subject: Str, id: Int) {
  tab.click(role(:button, subject))
  before = (all_saved(tab), tab.texts(css("main")))
  tab.click("Delete ticket")
  expect is_kept_for_miss(tab, id) and (all_saved(tab), tab.texts(css("main"))) == before
  tab.click("Close")
}

test "a ticket with a miss can't be deleted, even once that's withdrawn" {
  set_time_limit(120s)
  tab = desk_with(["Printer"], "Urgent")
  add_ticket(tab, "Scanner")
  tab.click("Log reply to #102")
  set_clock(utc(monday, 10, 30))
  expect_refusal(tab, "Printer", 101)
  also_reloaded(tab, () => {
    tab.click("Record")
    expect tab.texts(css(".score strong"))[0] == "50% kept"
    tab.press_in("Download CSV", "enter")
    sheet = tab.downloads().last() else panic("nothing was downloaded")
    expect sheet.text().contains("101,Printer,Ann,Urgent,New,Missed,90,60,")
  })

  press(tab, ["Printer"])
  helpers.correct(tab, [("Reply", utc(monday, 9, 45))])
  tab.click("Close")
  tab.click("Board")
  expect_refusal(tab, "Printer", 101)
  delete_ticket(tab, "Scanner")
  tab.click("Record")
  expect tab.texts(css("tbody .link")) == ["Printer"]
  expect tab.texts(css(".score p"))[1].starts_with("1 with a withdrawn miss")
}

test "a missed solution keeps its ticket, though that's then given more time and solved" {
  set_time_limit(120s)
  tab = desk_with(["Printer"], "Urgent")
  tab.click("Log reply to #101")
  set_clock(utc(monday, 13, 1))
  press(tab, ["Printer", "Low", "Solved", "Close"])
  expect tab.texts(css(".ticket .danger")) == ["Missed solution"]
  expect_refusal(tab, "Printer", 101)
}

test "a sample ticket with a miss can't be deleted, but a reset still clears the practice desk" {
  set_time_limit(120s)
  tab = open_tab("/")
  sample = tab.texts(css(".ticket"))
  expect_refusal(tab, "Reminders are sent twice", 103)
  tab.click("+1h")
  expect_refusal(tab, "Discount code is refused", 108)
  press(tab, ["Reset", "Reset it"])
  expect tab.texts(css(".ticket")) == sample
}

test "a deletion is judged at the yes, by misses that aren't yet saved or even shown" {
  set_time_limit(120s)
  tab = desk_with(["Spam", "Printer", "Scanner"], "Urgent")
  set_clock(utc(monday, 10))
  expect tab.texts(css(".pressing strong")) == List.filled(3, "0m left")
  delete_ticket(tab, "Spam")
  press(tab, ["Printer", "Delete ticket"])
  saved = all_saved(tab)
  Device.minute += 1
  tab.click("Delete it")
  expect is_kept_for_miss(tab, 102)
  expect tab.texts(css("#account-reply .miss"))
    == ["The 1h promise was missed on Mon, Mar 1, 10:00 AM."]

  tab.click("Close")
  expect_refusal(tab, "Scanner", 103)
  expect all_saved(tab) == saved
  also_reloaded(tab, () => { expect numbers(tab) == ["#102", "#103"] })
}

type Hearing = heard | unheard | has_unsaved_changes

test "a miss that another tab saves while the question is up keeps the ticket" {
  set_time_limit(120s)
  hearing = each(Hearing.all)
  tab = desk_with(["Printer"])
  set_clock(utc(monday, 10, 30))
  tab.set_storage_full(hearing == :has_unsaved_changes)
  press(tab, ["Printer", "Working", "Delete ticket"])
  tab.set_storage_full(false)
  hurry = ["My desk", "Printer", "Urgent", "Change it anyway"]
  if hearing == :unheard {
    unheard_by(tab, other => press(other, hurry))
  } else {
    press(open_tab("/"), hurry)
  }

  tab.click("Delete it")
  expect is_kept_for_miss(tab, 101)
  tab.reload()
  expect tab.texts(css("#ticket-101 .danger")) == ["Missed reply"]
}
