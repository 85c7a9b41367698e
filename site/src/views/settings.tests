import test_tabs { BrowserTab, css, open_tab }
import ../device { Device }
import ../rules/helpers as days { january_11, utc }
import ./helpers { FakeDevice, add_ticket, open_own_desk, set_clock }

with test_tabs

const settings = "Hours & promises"

fn open_settings() -> BrowserTab {
  tab = open_tab("/")
  tab.click(settings)
  tab
}

// Ticket 107 begins with 13 hours left.
fn read_107(tab: BrowserTab) -> List<Text> {
  tab.click("Board")
  tab.texts(css("#ticket-107 :is(strong, .due)"))
}

test "new hours move an expiry, and leave the counted minutes alone" {
  tab = open_settings()
  tab.type("Monday closes", "00:00")
  tab.click("Open on Friday")
  tab.click("Save hours")
  expect read_107(tab) == ["13h left", "Expires today 10:00 PM"]
}

test "hours that aren't saved change nothing, and wait in the form" {
  tab = open_settings()
  tab.type("Monday closes", "12:00")
  expect read_107(tab) == ["13h left", "Expires tomorrow 2:00 PM"]
  tab.click(settings)
  expect tab.is_visible("Not saved yet") and tab.is_enabled("Save hours")
}

test "a backward day or an unknown zone can't be saved" {
  tab = open_settings()
  tab.type("Tuesday closes", "08:00")
  expect tab.is_disabled("Save hours") and tab.has_text(css(".alert"), "Tuesday has to close")
  tab.click("Open on Tuesday")
  expect tab.is_enabled("Save hours")
  tab.type("Time zone", "Mars/Olympus")
  expect tab.is_disabled("Save hours")
}

test "a desk that never opens has no expiries" {
  tab = open_settings()
  for day in ["Monday", "Tuesday", "Wednesday", "Thursday", "Friday"] { tab.click("Open on {day}") }
  tab.click("Save hours")
  expect read_107(tab) == ["13h left", "No expiry in sight"]
}

test "a holiday puts an expiry off, until it's removed" {
  tab = open_settings()
  tab.type("Name", "Fair")
  for (date, refusal) in [("2027-02-28", "has passed"), ("2027-03-04", "already Team day")] {
    tab.type("Date", date)
    expect tab.is_disabled("Add holiday") and tab.has_text(css(".alert"), refusal)
  }

  tab.type("Date", "2027-03-02")
  tab.click("Add holiday")
  expect tab.texts(css("#holidays li"))
    == ["Fair Tuesday, March 2, 2027", "Team day Thursday, March 4, 2027"]
  expect read_107(tab) == ["13h left", "Expires Wed 2:00 PM"]
  tab.click(settings)
  tab.click("Remove Fair")
  expect read_107(tab) == ["13h left", "Expires tomorrow 2:00 PM"]
}

test "new promises go to new tickets only" {
  tab = open_settings()
  for mistake in ["", "0", "soon", "-1", "17", "1000"] {
    tab.type("Normal first reply", mistake)
    expect tab.is_disabled("Save promises")
  }

  tab.type("Normal first reply", "0.25")
  tab.click("Save promises")
  add_ticket(tab, "Printer")
  tab.click("Board")
  expect tab.texts(css("#lane-new strong")) == ["15m left", "35m left", "48m left", "7h 25m left"]
}

test "a holiday is named while it lasts, and is listed for 30 days after"
    with Device = FakeDevice { minute: utc(january_11, 9) } {
  set_time_limit(120s)
  tab = open_own_desk()
  tab.click(settings)
  tab.type("Date", "2027-01-12")
  tab.type("Name", "Fair")
  tab.click("Add holiday")
  set_clock(utc(january_11 + 1, 10))
  expect tab.texts(css(".desk-status")) == ["Closed for Fair until tomorrow 9:00 AM"]
  expect tab.texts(css("#holidays :is(.empty, li)")) == ["Fair Tuesday, January 12, 2027"]

  for now in [utc(january_11 + 2, 0), utc(january_11 + 31, 23, 59)] {
    set_clock(now)
    expect tab.texts(css("#holidays :is(.empty, li)"))
      == ["No holidays are coming up.", "Fair Tuesday, January 12, 2027 Passed"]
  }

  expect tab.texts(css(".now")) == ["Thu, Feb 11, 11:59 PM"]
  set_clock(utc(january_11 + 32, 0))
  expect tab.texts(css("#holidays :is(.empty, li)")) == ["No holidays are coming up."]
}
