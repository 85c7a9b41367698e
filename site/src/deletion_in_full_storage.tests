// Deleting a ticket when storage is full, or this tab has changes that aren't saved.
import json
import test_tabs { BrowserTab, css, open_tab, wait }
import ./desks { Mode }
import ./device { Device }
import ./old_desks/old_desks
import ./rules/helpers as days { desk_of_cases, january_11, monday, tuesday, utc }
import ./views/helpers {
  FakeDevice, add_ticket, all_saved, also_reloaded, delete_ticket, fill_storage, is_card_open,
  make_room, numbers, open_desk_with, open_own_desk, press, saved_desk, set_clock,
}

with test_tabs

type Saved = practice | own | own_from_before

test "a deletion that can't be saved says why, and changes nothing" with Device = FakeDevice {} {
  set_time_limit(120s)
  which = each(Saved.all)
  tab = if which == :practice { open_tab("/") } else { open_own_desk() }
  if which == :own_from_before {
    tab.store(:unsent, "desk", old_desks.before_deletions.trim())
  } else {
    add_ticket(tab, "Printer")
  }

  (saved, shown) = (all_saved(tab), tab.texts(css("main")))
  tab.set_storage_full(true)
  delete_ticket(tab, "Printer")
  expect is_card_open(tab)
    and tab.has_text(css("body"), "wasn't deleted, since that couldn't be saved")
  expect (all_saved(tab), tab.texts(css("main"))) == (saved, shown)

  // The next save mustn't carry it through.
  tab.set_storage_full(false)
  press(tab, ["Working"])
  tab.reload()
  expect tab.texts(css("#lane-working h3")).has("Printer") and tab.browser_messages().is_empty()
}

test "a deletion loses no unsaved work, whether or not it goes through"
    with Device = FakeDevice {} {
  set_time_limit(120s)
  tab = open_desk_with(["Spam"])
  tab.set_storage_full(true)
  add_ticket(tab, "Printer")
  press(tab, ["Spam", "Working", "Delete ticket", "Delete it"])
  expect numbers(tab) == ["#101", "#102"] and tab.is_visible("Undo")

  tab.set_storage_full(false)
  press(tab, ["Delete ticket", "Delete it"])
  also_reloaded(tab, () => { expect numbers(tab) == ["#102"] })
}

test "a tab with unsaved changes doesn't save a deleted ticket back" with Device = FakeDevice {} {
  set_time_limit(120s)
  tab = open_desk_with(["Printer", "Spam"])
  tab.set_storage_full(true)
  press(tab, ["Spam", "Working"])
  tab.set_storage_full(false)
  delete_ticket(open_tab("/"), "Spam")
  press(tab, ["Solved"])
  expect tab.has_text(css("main > .alert"), "couldn't be saved")
  tab.reload()
  expect numbers(tab) == ["#101"]
}

fn has_unsaved_changes(tab: BrowserTab) -> Bool {
  tab.has_text(css("main"), "The latest changes to My desk couldn't be saved")
}

test "a full desk takes a deletion, though its new misses don't fit" with Device = FakeDevice {} {
  set_time_limit(120s)
  desk = desk_of_cases(solved_count: 1, new_count: 20)
  tab = open_own_desk()
  tab.store(:unsent, "desk", json.encode(desk))
  fill_storage(tab)
  Device.minute = utc(tuesday, 9)
  tab.reload()
  wait(10s)
  expect has_unsaved_changes(tab)
  delete_ticket(tab, "Case 101")
  expect tab.is_visible("#101 is deleted.") and has_unsaved_changes(tab)

  tab.reload()
  expect numbers(tab) == List.filled_by(20, i => "#{102 + i}")
  tab.click("Record")
  expect tab.texts(css(".score p"))[0] == "0 kept · 20 missed · 0 still owed"
  press(tab, ["Case 102", "Delete ticket"])
  expect tab.has_text(css("body"), "#102 can't be deleted, since it has a miss.")
}

test "new tickets that don't fit outlast a deletion, and are saved once there's room" {
  set_time_limit(120s)
  tab = open_own_desk()
  for subject in ["Spam", "Printer"] { add_ticket(tab, subject) }
  fill_storage(tab)
  for subject in ["Scanner", "Toner"] { add_ticket(tab, subject) }
  delete_ticket(tab, "Spam")
  expect numbers(tab) == ["#102", "#103", "#104"] and has_unsaved_changes(tab)
  expect saved_desk(tab).tickets.map(it => it.id) == [102]

  make_room(tab)
  tab.click("Log reply to #102")
  expect not has_unsaved_changes(tab)
  tab.reload()
  expect numbers(tab) == ["#102", "#103", "#104"] and tab.browser_messages().is_empty()
}

// Opens a desk that has Spam and Printer, and fills storage. A long note on Printer then waits to
// be saved, and is more than any deletion makes room for.
fn open_full_desk(which: Mode = :own) -> BrowserTab {
  tab = open_tab("/")
  tab.click(which.title)
  for subject in ["Spam", "Printer"] { add_ticket(tab, subject) }
  wait(10s)
  fill_storage(tab)
  press(tab, ["Printer"])
  tab.paste("Note", "Rang again. ".repeat(200))
  press(tab, ["Add note", "Close"])
  tab
}

fn cards(tab: BrowserTab) -> List<Text> { tab.texts(css(".ticket")) }

type Unsaved = other_tickets | new_hours | its_reply | its_name | the_ticket_itself

// Returns the subject of the ticket to delete.
fn Unsaved.make(self, tab: BrowserTab) -> Text {
  match self {
    :other_tickets => add_ticket(tab, "Scanner")
    :new_hours => {
      tab.click("Hours & promises")
      tab.type("Monday closes", "18:00")
      tab.press_in("Save hours", "enter")
      tab.click("Board")
    }
    :its_reply => {
      // As it's saved, the ticket would have missed its reply by now.
      press(tab, ["Spam", "Log reply", "Close"])
      set_clock(utc(monday, 13, 1))
    }
    :its_name => {
      press(tab, ["Spam", "Edit details"])
      tab.type("Subject", "Junk")
      press(tab, ["Save", "Close"])
    }
    :the_ticket_itself => add_ticket(tab, "Junk")
  }

  if self is :its_name | :the_ticket_itself { "Junk" } else { "Spam" }
}

test "in full storage, a deletion takes just its ticket from the tab and from what's saved"
    with Device = FakeDevice {} {
  set_time_limit(120s)
  (which, unsaved) = (each(Mode.all), each(Unsaved.all))
  tab = open_full_desk(which)
  subject = unsaved.make(tab)
  (saved, others) = (saved_desk(tab, which), cards(tab).filter(it => not it.starts_with(subject)))
  delete_ticket(tab, subject)
  expect cards(tab) == others and has_unsaved_changes(tab) == (which == :own)

  left = saved_desk(tab, which)
  expect (left.hours, left.next_id()) == (saved.hours, saved.next_id())
  expect left.tickets
    == saved.tickets.filter(it => it.details.subject != "Spam" or unsaved == :the_ticket_itself)

  make_room(tab)
  press(tab, ["Printer", "High", "Close"])
  shown = cards(tab)
  tab.reload()
  expect cards(tab) == shown and tab.browser_messages().is_empty()
  press(tab, ["Printer"])
  expect tab.has_text(css(".history"), "Rang again.")
}

// What another tab does, while this one has unsaved changes and so can't hear of it.
type Meanwhile = deletes_another | deletes_it | adds_one | renames_it | lets_it_miss

test "a deletion from a tab with unsaved changes loses nothing that another tab has saved"
    with Device = FakeDevice {} {
  set_time_limit(120s)
  meanwhile = each(Meanwhile.all)
  tab = open_full_desk()
  make_room(tab)
  other = open_tab("/")
  match meanwhile {
    :deletes_another => delete_ticket(other, "Printer")
    :deletes_it => delete_ticket(other, "Spam")
    :adds_one => add_ticket(other, "Scanner")
    :renames_it => _ = Unsaved.its_name.make(other)
    :lets_it_miss => press(other, ["Spam", "Urgent"])
  }

  other.close()
  set_clock(utc(monday, 10, 1))
  saved = saved_desk(tab)
  delete_ticket(tab, "Spam")
  is_kept = meanwhile is :renames_it | :lets_it_miss
  expect numbers(tab).has("#101") == is_kept and has_unsaved_changes(tab)
  expect tab.has_text(css("body"), "since it has a miss") == (meanwhile == :lets_it_miss)

  // Nor may the next change save over the other tab's work.
  if is_kept { tab.click("Close") }
  tab.press_in("Log reply to #102", "enter")
  expect saved_desk(tab).tickets == saved.tickets.filter(it => is_kept or it.id != 101)
  expect saved_desk(tab).next_id() == saved.next_id()
}

test "deleting an unsaved ticket spares the one that another tab gave its number to" {
  set_time_limit(120s)
  tab = open_own_desk()
  tab.set_storage_full(true)
  add_ticket(tab, "Spam")
  tab.set_storage_full(false)
  add_ticket(open_tab("/"), "Printer")
  delete_ticket(tab, "Spam")
  expect saved_desk(tab).tickets.map(it => (it.id, it.details.subject)) == [(101, "Printer")]
}

test "a deletion doesn't drop what a later version has saved" {
  set_time_limit(120s)
  tab = open_own_desk()
  add_ticket(tab, "Spam")
  tab.set_storage_full(true)
  add_ticket(tab, "Printer")
  tab.set_storage_full(false)
  later = (tab.stored(:unsent, "desk") else "").replace(`"eras":`, `"teams":["Billing"],"eras":`)
  tab.store(:unsent, "desk", later)
  delete_ticket(tab, "Spam")
  expect tab.stored(:unsent, "desk") == later and numbers(tab) == ["#101", "#102"]
}

test "a ticket that's deleted before it's ever saved still uses up its number"
    with Device = FakeDevice { minute: utc(january_11, 9) } {
  set_time_limit(120s)
  tab = open_desk_with(["Printer"])
  fill_storage(tab)
  for subject in ["Scanner", "Spam"] { add_ticket(tab, subject) }
  delete_ticket(tab, "Spam")
  expect numbers(tab) == ["#101", "#102"] and has_unsaved_changes(tab)

  make_room(tab)
  add_ticket(tab, "Toner")
  expect tab.is_visible("#104 is in New.") and not has_unsaved_changes(tab)
  tab.reload()
  expect numbers(tab) == ["#101", "#102", "#104"]
}
