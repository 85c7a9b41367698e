// The two desks, and opening what they saved.
import test_tabs { css, open_tab }
import ./views/helpers { add_ticket, fill_ticket, open_own_desk }

with test_tabs

test "my own desk starts empty, and is where I come back to" {
  tab = open_tab("/")
  expect tab.count(css(".ticket")) == 12
  tab.click("My desk")
  tab.reload()
  expect tab.count(css(".ticket")) == 0
}

test "switching desks in one tab doesn't send another tab's ticket astray" {
  first = open_own_desk()
  fill_ticket(first, "Printer")
  open_tab("/").click("Practice desk")
  first.click("Start the clocks")
  expect first.texts(css(".ticket h3")) == ["Printer"]
}

test "a desk that can't be read is reported, and its text is kept" {
  tab = open_own_desk()
  tab.store(:unsent, "desk", "damaged")
  tab.reload()
  expect tab.has_text(css("main > .alert"), "couldn't be read")
  add_ticket(tab, "Printer")
  expect tab.stored(:unsent, "desk.unread") == "damaged"
}
