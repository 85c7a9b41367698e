import test_tabs { css, open_tab, wait }
import ../device { Device }
import ./helpers { FakeDevice, press }

with test_tabs

test "skipping ahead moves the practice desk's clocks, and not my own" {
  tab = open_tab("/")
  press(tab, ["+15m", "+1h", "+1 day"])
  tab.reload()
  expect tab.texts(css(".clock-bar p")) == ["Tue, Mar 2, 10:15 AM", "Open until today 5:00 PM"]
  expect tab.texts(css("#ticket-107 strong")) == ["3h 45m left"]
  expect tab.is_visible("+1h")
  tab.click("My desk")
  expect tab.texts(css(".now")) == ["Mon, Mar 1, 9:00 AM"] and not tab.is_visible("+1h")
}

test "the time-lapse runs until it's stopped" {
  tab = open_tab("/")
  tab.click("Time-lapse")
  wait(24.1s)
  tab.click("Time-lapse")
  wait(5s)
  expect tab.texts(css(".clock-bar p"))
    == ["Mon, Mar 1, 5:00 PM", "Closed until tomorrow 9:00 AM, so no minutes count"]
}

test "a reset asks first" {
  tab = open_tab("/")
  tab.click("+1h")
  tab.click("Reset")
  tab.click("Cancel")
  expect tab.texts(css("#ticket-108 strong")) == ["25m over"]
  tab.click("Reset")
  tab.click("Reset it")
  expect tab.texts(css("#ticket-108 strong")) == ["35m left"]
}

test "a reset just after waking gives a fresh sample" with Device = FakeDevice {} {
  tab = open_tab("/")
  Device.minute += 90
  press(tab, ["Reset", "Reset it"])
  wait(1m)
  expect tab.texts(css("#ticket-108 strong")) == ["35m left"]
}
