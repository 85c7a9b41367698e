// A form saves only what was edited in it.
import test_tabs { BrowserTab, css, open_tab }
import ./rules/ticket { Details }
import ./views/helpers { add_ticket, open_own_desk, press, saved_desk, typed, unheard_by }

with test_tabs

test "a subject can be edited, and an edit that's canceled is forgotten" {
  tab = open_own_desk()
  add_ticket(tab, "Pirnter")
  tab.click("Pirnter")
  tab.click("Edit details")
  tab.type("Customer", "Bo")
  tab.click("Cancel")
  tab.click("Edit details")
  tab.type("Subject", "Printer")
  tab.click("Save")
  tab.click("Close")
  expect tab.texts(css(".ticket h3, .who")) == ["Printer", "#101 · Ann"]
}

test "editing a subject doesn't take back another tab's edit of the customer" {
  first = open_own_desk()
  add_ticket(first, "Pirnter")
  second = open_tab("/")
  for tab in [first, second] { press(tab, ["Pirnter", "Edit details"]) }

  first.type("Subject", "Printer")
  second.type("Customer", "Bo")
  second.click("Save")
  first.click("Save")
  expect saved_desk(first).tickets[0].details == Details { subject: "Printer", customer: "Bo" }
}

// Two fields of each form that edits what's already saved, and something to type in them.
table Edit | field: Str           | typed: Str   | button: Str {
  subject  | "Subject"            | "Scanner"    | "Save"
  customer | "Customer"           | "Bo"         | "Save"
  closes   | "Monday closes"      | "18:00"      | "Save hours"
  zone     | "Time zone"          | "Asia/Dhaka" | "Save hours"
  reply    | "Normal first reply" | "3"          | "Save promises"
  solution | "Low solution"       | "50"         | "Save promises"
}

fn Edit.open_form(self, tab: BrowserTab) {
  if self is :subject | :customer {
    tab.click(css(".ticket h3 button"))
    tab.click("Edit details")
  } else {
    tab.click("Hours & promises")
  }
}

fn Edit.make(self, tab: BrowserTab) {
  @open_form(tab)
  tab.type(@field, @typed)
  tab.press_in(@button, "enter")
}

test "a form saves what was edited in it, and leaves the rest as another tab saved it" {
  set_time_limit(120s)
  mine = each(Edit.all)
  theirs = Edit.all.first_where(it => it != mine and it.button == mine.button) else panic("no pair")
  tab = open_own_desk()
  add_ticket(tab, "Printer")
  unheard_by(tab, other => {
    other.click("My desk")
    theirs.make(other)
  })

  mine.make(tab)
  tab.reload()
  mine.open_form(tab)
  for made in [mine, theirs] { expect tab.value(made.field) == made.typed }
}
