// Deleting a ticket while another tab is open. deletion_in_full_storage.tests has the tabs that
// can't save.
import test_tabs { BrowserTab, css, open_tab, role, wait }
import ./device { Device }
import ./rules/helpers as days { monday, utc }
import ./views/helpers {
  FakeDevice, add_ticket, all_saved, also_reloaded, delete_ticket, is_kept_for_miss, numbers,
  open_desk_with, press, propose, question, set_clock, unheard_by,
}

with test_tabs
with Device = FakeDevice {}

// What can be under way on an opened card, and the button that would finish it.
table Underway     | button: Str {
  note             | "Add note"
  rename           | "Save"
  move             | "Solved"
  undo             | "Undo"
  priority         | "Change it anyway"
  correction       | "Save correction"
  asking_to_delete | "Delete ticket"
  deletion         | "Delete it"
}

fn Underway.begin(self, tab: BrowserTab) {
  match self {
    :note => tab.type("Note", "Rang")
    :rename => {
      tab.click("Edit details")
      tab.type("Customer", "Bo")
    }
    :move | :asking_to_delete => {}
    :undo => press(tab, ["Working"])
    :priority => press(tab, ["Urgent"])
    :correction => propose(tab, [("Reply", utc(monday, 9, 20))])
    :deletion => tab.click("Delete ticket")
  }

  expect tab.is_visible(role(:button, @button))
}

test "a deletion closes the card in another tab, and ends whatever was under way on it" {
  set_time_limit(120s)
  first = open_desk_with(["Spam", "Printer"])
  set_clock(utc(monday, 10, 30))
  second = open_tab("/")
  second.click("Spam")
  each(Underway.all).begin(second)
  delete_ticket(first, "Spam")
  expect second.count(css("dialog")) == 0 and not second.is_visible("Undo")
  expect second.is_visible("#101 was deleted in another tab.")
  also_reloaded(second, () => { expect numbers(second) == ["#102"] })
  expect second.browser_messages().is_empty()
}

test "a tab that hasn't heard of a deletion can't bring the ticket back, or reach another" {
  set_time_limit(120s)
  work = each(Underway.all)
  tab = open_desk_with(["Spam", "Printer"])
  set_clock(utc(monday, 10, 30))
  tab.click("Printer")
  printer = tab.texts(css(".ticket-dialog"))
  press(tab, ["Close", "Spam"])
  work.begin(tab)
  unheard_by(tab, other => {
    other.click("My desk")
    delete_ticket(other, "Spam")
  })

  press(tab, [work.button])
  expect tab.count(css("dialog")) == 0 and tab.is_visible("#101 was deleted in another tab.")
  expect tab.is_visible("That can't be undone, since #101 was deleted.") == (work == :undo)
  also_reloaded(tab, () => {
    expect numbers(tab) == ["#102"] and not all_saved(tab).contains("Spam")
  })

  tab.click("Printer")
  expect tab.texts(css(".ticket-dialog")) == printer and tab.browser_messages().is_empty()
}

test "two tabs that each delete a ticket bring back neither, and give neither number again" {
  set_time_limit(120s)
  tab = open_desk_with(["Printer", "Spam", "Junk"])
  press(tab, ["Spam", "Delete ticket"])
  unheard_by(tab, other => {
    other.click("My desk")
    delete_ticket(other, "Junk")
    add_ticket(other, "Scanner")
  })

  tab.click("Delete it")
  add_ticket(tab, "Toner")
  also_reloaded(tab, () => { expect numbers(tab) == ["#101", "#104", "#105"] })
}

test "the page asks again if the ticket is no longer as the question named it" {
  set_time_limit(120s)
  tab = open_desk_with(["Spam"])
  press(tab, ["Spam", "Delete ticket"])
  unheard_by(tab, other => {
    press(other, ["My desk", "Spam", "Edit details"])
    other.type("Subject", "Printer")
    other.click("Save")
  })

  tab.click("Delete it")
  expect question(tab)[1].starts_with("“Printer”, from Ann,") and numbers(tab) == ["#101"]
  wait(1s)
  tab.click("Delete it")
  expect numbers(tab).is_empty()
}

type Hearing = heard | unheard | has_unsaved_changes

test "a miss that another tab saves while the question is up keeps the ticket" {
  set_time_limit(120s)
  hearing = each(Hearing.all)
  tab = open_desk_with(["Printer"])
  set_clock(utc(monday, 10, 30))
  tab.set_storage_full(hearing == :has_unsaved_changes)
  press(tab, ["Printer", "Working", "Delete ticket"])
  tab.set_storage_full(false)
  hurry = ["My desk", "Printer", "Urgent", "Change it anyway"]
  if hearing == :unheard {
    unheard_by(tab, other => press(other, hurry))
  } else {
    press(open_tab("/"), hurry)
  }

  tab.click("Delete it")
  expect is_kept_for_miss(tab, 101)
  tab.reload()
  expect tab.texts(css("#ticket-101 .danger")) == ["Missed reply"]
}
