// The example in README.md, step by step. Change the two together.
import test_tabs { BrowserTab, css, open_tab }
import ./device { Device }
import ./rules/columns { Column }
import ./rules/helpers as days { friday, monday, sunday, tuesday, utc }
import ./views/helpers { FakeDevice, add_ticket, press }

with test_tabs

fn is_early_in_a_working_day(tab: BrowserTab) -> Bool {
  now = tab.texts(css(".now"))[0]
  tab.texts(css(".desk-status")) == ["Open until today 5:00 PM"]
    and (now.ends_with("AM") or now.contains(" 12:") or now.contains(" 1:"))
}

fn clocks(tab: BrowserTab) -> List<Text> { tab.texts(css("#ticket-113 :is(.pressing, .other)")) }

fn drag_to(tab: BrowserTab, column: Column) {
  tab.drag(css("#ticket-113"), css("#lane-{column.name} .cards"))
}

test "the README's example runs as shown, whenever it's tried" with Device = FakeDevice {} {
  set_time_limit(120s)
  Device.minute = each(utc(monday, 13, 59), utc(tuesday, 14), utc(friday, 23, 30), utc(sunday, 3))
  tab = open_tab("/")
  tab.resize(1280, 1400)
  press(tab, ["Practice desk", "Reset", "Reset it"])
  while not is_early_in_a_working_day(tab) { tab.click("+1h") }

  add_ticket(tab, "Printer")
  expect clocks(tab) == ["First reply 4h left", "Solution 16h left"]
  press(tab, ["+15m", "Log reply to #113"])
  expect clocks(tab) == ["Solution 15h 45m left", "First reply took 15m"]

  tab.click("+1h")
  drag_to(tab, :customer)
  paused = css("#ticket-113 :is(.pressing, .due)")
  expect tab.texts(paused) == ["Solution 14h 45m left", "Paused until they answer"]
  tab.click("+1h")
  expect tab.texts(paused) == ["Solution 14h 45m left", "Paused until they answer"]

  drag_to(tab, :working)
  tab.click("+15m")
  drag_to(tab, :solved)
  expect clocks(tab)[0] == "Solution took 1h 30m"

  tab.click("Printer")
  expect tab.texts(css("#account-solution .sum")) == ["1h 30m counted + 1h excused = 2h 30m old"]
  expect tab.texts(css("#account-solution tr:has(small)"))[1].starts_with("Waiting on the customer")
}
