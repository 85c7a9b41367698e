import test_tabs { BrowserTab, css, open_tab, wait }
import ../device { Device }
import ../rules/helpers { monday, utc }
import ../rules/minutes { Minute }

with Device = FakeDevice {}

// A device whose clock shows whatever minute the test has set, however long the test waits.
pub shared type FakeDevice { pub minute: Minute = utc(monday, 9) }

pub FakeDevice is Device {
  fn now(self) -> Moment { Moment.epoch() + 1m * @minute }
}

// Sets the clock of the test's own FakeDevice, and waits for the page's next tick.
pub fn set_clock(at: Minute) {
  Device.minute = at
  wait(1m)
}

// An empty desk, on Monday, March 1, 2027 at 9:00.
pub fn open_own_desk() -> BrowserTab {
  tab = open_tab("/")
  tab.click("My desk")
  tab
}

pub fn fill_ticket(tab: BrowserTab, subject: Str, priority: Str = "Normal") {
  tab.click("New ticket")
  tab.type("Subject", subject)
  tab.type("Customer", "Ann")
  tab.type(css("#new-priority"), priority)
}

pub fn add_ticket(tab: BrowserTab, subject: Str, priority: Str = "Normal") {
  fill_ticket(tab, subject, priority)
  tab.click("Start the clocks")
}
