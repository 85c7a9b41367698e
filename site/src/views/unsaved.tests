// The warnings before work is lost.
import test_tabs { BrowserTab, css, wait }
import ../device { Device }
import ./helpers {
  FakeDevice, add_ticket, fill_ticket, open_desk_with, open_own_desk, press, typed,
}

with test_tabs

test "a ticket that couldn't be saved isn't lost without a warning" {
  tab = open_own_desk()
  tab.set_storage_full(true)
  add_ticket(tab, "Printer")
  wait(20s)
  tab.click("Dismiss")
  add_ticket(tab, "Scanner")
  expect tab.has_text(css("body"), "couldn't be saved")
  tab.reload()
  expect tab.browser_messages() == ["Leave site?"]
}

test "a half-written note isn't lost without a warning" {
  tab = open_own_desk()
  add_ticket(tab, "Printer")
  tab.click("Printer")
  tab.type("Note", "Rang the")
  tab.click("Close")
  tab.reload()
  expect tab.browser_messages() == ["Leave site?"]
}

// Each thing that can be typed, and the button that saves it.
table Form | field: Str           | typed: Str | button: Str {
  ticket   | "Subject"            | "Scanner"  | "Start the clocks"
  details  | "Customer"           | "Bo"       | "Save"
  note     | "Note"               | "Rang"     | "Add note"
  hours    | "Monday closes"      | "18:00"    | "Save hours"
  promises | "Normal first reply" | "3"        | "Save promises"
  holiday  | "Name"               | "Fair"     | "Add holiday"
}

fn fill_in(tab: BrowserTab, form: Form) {
  match form {
    :ticket => fill_ticket(tab, "")
    :details => press(tab, ["Printer", "Edit details"])
    :note => tab.click("Printer")
    :hours | :promises | :holiday => tab.click("Hours & promises")
  }

  if form == :holiday { tab.type("Date", "2027-03-02") }
  tab.type(form.field, form.typed)
}

type Ending = left_typed | saved | not_saved | saved_at_last

test "the browser asks before leaving just when that would lose work" {
  set_time_limit(120s)
  (form, ending) = (each(Form.all), each(Ending.all))
  tab = open_own_desk()
  add_ticket(tab, "Printer")
  before = tab.stored(:unsent, "desk")
  fill_in(tab, form)
  tab.set_storage_full(ending is :not_saved | :saved_at_last)
  if ending != :left_typed { tab.click(form.button) }
  if ending == :saved_at_last {
    tab.set_storage_full(false)
    if form is :details | :note { tab.click("Close") }
    add_ticket(tab, "Toner")
  }

  expect tab.is_visible(css("main > .alert")) == (ending == :not_saved)
  tab.reload()
  is_lost = tab.stored(:unsent, "desk") == before
  expect is_lost == (ending is :left_typed | :not_saved)
  expect tab.browser_messages().has("Leave site?") == is_lost
}

test "a half-written correction isn't lost without a warning" with Device = FakeDevice {} {
  tab = open_desk_with(["Printer"], "Low")
  tab.click("Printer")
  tab.click("Happened earlier?")
  tab.type("Reason", "Phoned")
  tab.reload()
  expect tab.browser_messages() == ["Leave site?"]
}
