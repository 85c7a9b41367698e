import test_tabs { BrowserTab, css, open_tab, wait }
import ./views/helpers { add_ticket, fill_ticket, open_own_desk, press }

with test_tabs

test "the first visit shows the practice desk, with the least time on top" {
  tab = open_tab("/")
  expect tab.texts(css("#lane-new .pressing"))
    == ["First reply 35m left", "First reply 48m left", "First reply 7h 25m left"]
  expect tab.texts(css("#lane-working .due"))
    == ["Expires today 11:10 AM", "Expires today 11:50 AM", "Expires today 2:30 PM"]
  expect tab.texts(css("#lane-colleague .due"))
    == ["Expired Fri, Feb 26, 4:20 PM", "Expires tomorrow 2:00 PM"]
  expect tab.texts(css(".lane .count")) == ["3", "3", "2", "2", "2"]
}

test "time passes while the page is open, and while it's closed" {
  tab = open_tab("/")
  wait(5m)
  expect tab.texts(css("#ticket-108 strong")) == ["30m left"]
  tab.close()
  wait(1h)
  later = open_tab("/")
  expect later.texts(css("#ticket-108 strong")) == ["30m over"]
  expect later.texts(css("#ticket-108 .badge")) == ["Normal", "Missed reply"]
}

test "my own desk starts empty, and is where I come back to" {
  tab = open_tab("/")
  expect tab.count(css(".ticket")) == 12
  tab.click("My desk")
  tab.reload()
  expect tab.count(css(".ticket")) == 0
}

test "every screen fits a phone" {
  tab = open_tab("/")
  tab.resize(360, 740)
  for name in ["Record", "Hours & promises", "Board"] {
    tab.click(name)
    expect not tab.overflows_horizontally(css("html"))
  }

  tab.tap("Discount code is refused")
  expect not tab.overflows_horizontally(css("dialog"))
}

test "switching desks in one tab doesn't send another tab's ticket astray" {
  first = open_own_desk()
  fill_ticket(first, "Printer")
  open_tab("/").click("Practice desk")
  first.click("Start the clocks")
  expect first.texts(css(".ticket h3")) == ["Printer"]
}

test "a desk that can't be read is reported, and its text is kept" {
  tab = open_own_desk()
  tab.store(:unsent, "desk", "damaged")
  tab.reload()
  expect tab.has_text(css("main > .alert"), "couldn't be read")
  add_ticket(tab, "Printer")
  expect tab.stored(:unsent, "desk.unread") == "damaged"
}

test "clicking and typing at random breaks nothing" {
  set_time_limit(120s)
  open_tab("/").run_random_steps(80)
}

test "a ticket that couldn't be saved isn't lost without a warning" {
  tab = open_own_desk()
  tab.set_storage_full(true)
  add_ticket(tab, "Printer")
  wait(20s)
  tab.click("Dismiss")
  add_ticket(tab, "Scanner")
  expect tab.has_text(css("body"), "couldn't be saved")
  tab.reload()
  expect tab.browser_messages() == ["Leave site?"]
}

test "a half-written note isn't lost without a warning" {
  tab = open_own_desk()
  add_ticket(tab, "Printer")
  tab.click("Printer")
  tab.type("Note", "Rang the")
  tab.click("Close")
  tab.reload()
  expect tab.browser_messages() == ["Leave site?"]
}

// Each thing that can be typed, and the button that saves it.
table Form | field: Str           | typed: Str | button: Str {
  ticket   | "Subject"            | "Scanner"  | "Start the clocks"
  details  | "Customer"           | "Bo"       | "Save"
  note     | "Note"               | "Rang"     | "Add note"
  hours    | "Monday closes"      | "18:00"    | "Save hours"
  promises | "Normal first reply" | "3"        | "Save promises"
  holiday  | "Name"               | "Fair"     | "Add holiday"
}

fn fill_in(tab: BrowserTab, form: Form) {
  match form {
    :ticket => fill_ticket(tab, "")
    :details => press(tab, ["Printer", "Edit details"])
    :note => tab.click("Printer")
    :hours | :promises | :holiday => tab.click("Hours & promises")
  }

  if form == :holiday { tab.type("Date", "2027-03-02") }
  tab.type(form.field, form.typed)
}

type Ending = left_typed | saved | not_saved | saved_at_last

test "the browser asks before leaving just when that would lose work" {
  set_time_limit(120s)
  (form, ending) = (each(Form.all), each(Ending.all))
  tab = open_own_desk()
  add_ticket(tab, "Printer")
  before = tab.stored(:unsent, "desk")
  fill_in(tab, form)
  tab.set_storage_full(ending is :not_saved | :saved_at_last)
  if ending != :left_typed { tab.click(form.button) }
  if ending == :saved_at_last {
    tab.set_storage_full(false)
    if form is :details | :note { tab.click("Close") }
    add_ticket(tab, "Toner")
  }

  expect tab.is_visible(css("main > .alert")) == (ending == :not_saved)
  tab.reload()
  is_lost = tab.stored(:unsent, "desk") == before
  expect is_lost == (ending is :left_typed | :not_saved)
  expect tab.browser_messages().has("Leave site?") == is_lost
}
