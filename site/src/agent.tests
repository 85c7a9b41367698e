// What the page tells an agent. Undo, priorities and deleting have test files of their own.
import test_tabs { open_tab, role }
import ./device { Device }
import ./rules/helpers as days { january_11, utc }
import ./views/helpers { FakeDevice, add_ticket, is_card_open, numbers, open_desk_with, press }

with test_tabs

test "each move's toast says what it did to the clocks"
    with Device = FakeDevice { minute: utc(january_11, 9) } {
  set_time_limit(120s)
  tab = open_desk_with(["Printer"])
  tab.click("Printer")
  moves = [
    ("Working", "#101 moved to Working, and is still running."),
    ("Waiting on the customer", "#101 is paused. That counts as its first reply."),
    ("Waiting on a colleague", "#101 is running again."),
    ("Solved", "#101 is solved."),
    ("Working", "#101 is reopened, and its clock resumes."),
  ]
  for (column, news) in moves {
    press(tab, [column])
    expect tab.is_visible(news)
  }
}

test "a card closes, and the page says why, when another tab's reset takes its ticket"
    with Device = FakeDevice { minute: utc(january_11, 9) } {
  set_time_limit(120s)
  tab = open_tab("/")
  add_ticket(tab, "Printer")
  tab.click("Printer")
  expect tab.is_visible(role(:dialog, "Ticket 113"))
  press(open_tab("/"), ["Reset", "Reset it"])
  expect not is_card_open(tab) and tab.is_visible("#113 is no longer on this desk.")
  expect numbers(tab) == List.filled_by(12, i => "#{101 + i}")
}
