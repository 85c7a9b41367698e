import test_tabs { BrowserTab, css, open_tab }

// An empty desk, on Monday, March 1, 2027 at 9:00.
pub fn open_own_desk() -> BrowserTab {
  tab = open_tab("/")
  tab.click("My desk")
  tab
}

pub fn fill_ticket(tab: BrowserTab, subject: Str, priority: Str = "Normal") {
  tab.click("New ticket")
  tab.type("Subject", subject)
  tab.type("Customer", "Ann")
  tab.type(css("#new-priority"), priority)
}

pub fn add_ticket(tab: BrowserTab, subject: Str, priority: Str = "Normal") {
  fill_ticket(tab, subject, priority)
  tab.click("Start the clocks")
}
