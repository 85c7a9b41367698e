import json
import test_tabs { BrowserTab, css, open_blank_tab, open_tab }
import ../device { Device }
import ../rules/calendar { nine_to_five }
import ../rules/desk { Desk }
import ../rules/helpers as days { monday, utc }
import ./helpers { FakeDevice, add_ticket, open_own_desk, press, set_clock }

with test_tabs

const settings = "Hours & promises"

fn open_settings() -> BrowserTab {
  tab = open_tab("/")
  tab.click(settings)
  tab
}

// Ticket 107 begins with 13 hours left.
fn read_107(tab: BrowserTab) -> List<Text> {
  tab.click("Board")
  tab.texts(css("#ticket-107 :is(strong, .due)"))
}

test "new hours move an expiry, and leave the counted minutes alone" {
  tab = open_settings()
  tab.type("Monday closes", "00:00")
  tab.click("Open on Friday")
  tab.click("Save hours")
  expect read_107(tab) == ["13h left", "Expires today 10:00 PM"]
}

test "hours that aren't saved change nothing, and wait in the form" {
  tab = open_settings()
  tab.type("Monday closes", "12:00")
  expect read_107(tab) == ["13h left", "Expires tomorrow 2:00 PM"]
  tab.click(settings)
  expect tab.is_visible("Not saved yet") and tab.is_enabled("Save hours")
}

test "a backward day or an unknown zone can't be saved" {
  tab = open_settings()
  tab.type("Tuesday closes", "08:00")
  expect tab.is_disabled("Save hours") and tab.has_text(css(".alert"), "Tuesday has to close")
  tab.click("Open on Tuesday")
  expect tab.is_enabled("Save hours")
  tab.type("Time zone", "Mars/Olympus")
  expect tab.is_disabled("Save hours")
}

test "a desk that never opens has no expiries" {
  tab = open_settings()
  for day in ["Monday", "Tuesday", "Wednesday", "Thursday", "Friday"] { tab.click("Open on {day}") }
  tab.click("Save hours")
  expect read_107(tab) == ["13h left", "No expiry in sight"]
}

test "the desk keeps the time of its own zone" {
  tab = open_settings()
  tab.type("Time zone", "Asia/Kathmandu")
  tab.click("Save hours")
  expect tab.texts(css(".now")) == ["Mon, Mar 1, 2:45 PM"]
  expect read_107(tab) == ["13h left", "Expires Wed 11:45 AM"]
}

test "the weekend when the clocks go forward is an hour shorter" {
  tab = open_blank_tab()
  tab.set_time_zone("America/New_York")
  tab.visit("/")
  for _ in 0..11 { tab.click("+1 day") }
  add_ticket(tab, "Printer")
  for _ in 0..4 { tab.click("+1 day") }
  tab.click("Printer")
  expect tab.texts(css("#account-solution tr:has(small)"))[2]
    == "Outside opening hours Fri, Mar 12, 5:00 PM – Mon, Mar 15, 9:00 AM 63h"

  // Each skip is 24 hours, so the ticket came in at 4:00 on Friday and it's now 5:00 on Tuesday.
  expect tab.texts(css(".sum"))[1] == "16h counted + 80h excused = 96h old"
}

test "a holiday puts an expiry off, until it's removed" {
  tab = open_settings()
  tab.type("Name", "Fair")
  for (date, refusal) in [("2027-02-28", "has passed"), ("2027-03-04", "already Team day")] {
    tab.type("Date", date)
    expect tab.is_disabled("Add holiday") and tab.has_text(css(".alert"), refusal)
  }

  tab.type("Date", "2027-03-02")
  tab.click("Add holiday")
  expect tab.texts(css("#holidays li"))
    == ["Fair Tuesday, March 2, 2027", "Team day Thursday, March 4, 2027"]
  expect read_107(tab) == ["13h left", "Expires Wed 2:00 PM"]
  tab.click(settings)
  tab.click("Remove Fair")
  expect read_107(tab) == ["13h left", "Expires tomorrow 2:00 PM"]
}

test "new promises go to new tickets only" {
  tab = open_settings()
  for mistake in ["", "0", "soon", "-1", "17", "1000"] {
    tab.type("Normal first reply", mistake)
    expect tab.is_disabled("Save promises")
  }

  tab.type("Normal first reply", "0.25")
  tab.click("Save promises")
  add_ticket(tab, "Printer")
  tab.click("Board")
  expect tab.texts(css("#lane-new strong")) == ["15m left", "35m left", "48m left", "7h 25m left"]
}

const july = monday + 133

fn is_zone_refused(tab: BrowserTab, name: Str) -> Bool {
  tab.type("Time zone", name)
  is_told = tab.is_visible("Choose a time zone such as Europe/London.")
  expect tab.is_disabled("Save hours") == is_told
  is_told
}

test "an abbreviation or an offset isn't taken for the desk's zone"
    with Device = FakeDevice { minute: utc(july, 13) } {
  set_time_limit(120s)
  tab = open_blank_tab()
  tab.set_time_zone("Europe/London")
  tab.visit("/")
  press(tab, ["My desk", settings])
  for name in ["BST", "AST", "EST", "+02:00", "Etc/GMT+2"] {
    expect is_zone_refused(tab, name)
    tab.press_in("Time zone", "enter")
    expect tab.stored(:unsent, "desk") is none
  }

  accepted = [
    ("UTC", "1:00 PM"),
    ("America/Argentina/Buenos_Aires", "10:00 AM"),
    ("Europe/London", "2:00 PM"),
  ]
  for (name, time) in accepted {
    expect not is_zone_refused(tab, name)
    tab.press_in("Save hours", "enter")
    expect tab.texts(css(".now")) == ["Mon, Jul 12, {time}"]
  }

  add_ticket(tab, "Printer", "Urgent")
  set_clock(utc(july + 1, 8))
  tab.click("Board")
  expect tab.texts(css(".now, .other")) == ["Tue, Jul 13, 9:00 AM", "Solution 1h left"]
}

test "a desk that was saved with BST keeps it, and takes new hours" {
  set_time_limit(120s)
  tab = open_own_desk()
  tab.store(:unsent, "desk", json.encode(Desk("BST", nine_to_five())))
  tab.reload()
  add_ticket(tab, "Printer")
  expect tab.texts(css(".now, .due")) == ["Mon, Mar 1, 3:00 PM", "Expires tomorrow 11:00 AM"]
  tab.click(settings)
  tab.type("Monday closes", "20:00")
  tab.click("Save hours")
  tab.reload()
  expect tab.texts(css(".due")) == ["Expires today 7:00 PM"]
  tab.click(settings)
  expect tab.value("Time zone") == "BST" and is_zone_refused(tab, "AST")
}

test "a new desk takes the device's zone, even if that's only an offset" {
  tab = open_blank_tab()
  tab.set_time_zone("Etc/GMT+2")
  tab.visit("/")
  press(tab, ["My desk", settings])
  tab.type("Monday closes", "20:00")
  tab.click("Save hours")
  expect tab.value("Time zone") == "Etc/GMT+2" and tab.stored(:unsent, "desk") is not none
  expect tab.texts(css(".now")) == ["Mon, Mar 1, 7:00 AM"]
}

// A browser knows each kind of name here. Only a place says what its clocks do all year.
test "a zone that's typed is taken just if it's UTC, or a known place in its region" {
  set_time_limit(120s)
  tab = open_own_desk()
  tab.click(settings)
  var others: List<Text> = [
    "", "Z", "GMT", "UCT", "Zulu", "CET", "EET", "GB", "NZ", "EST5EDT", "Japan", "UTC+2", "Etc/UTC",
    "US/Central", "SystemV/AST4", "Europe", "Europe/", "Europe/Atlantis", "Asia/London", "/London",
  ]
  for letter in "ABCEHIJMNPSV".chars { others.extend(["{letter}ST", "{letter}at"]) }
  for offset in ["+0", "-1", "+5", "-11"] { others.extend(["GMT{offset}", "Etc/GMT{offset}"]) }
  others.extend(["+01", "-0500", "+05:30"])
  expect others.filter(name => not is_zone_refused(tab, name)) == []

  places = [
    "Africa/Cairo", "America/Port-au-Prince", "America/North_Dakota/Center", "Antarctica/Troll",
    "Arctic/Longyearbyen", "Asia/Calcutta", "Asia/Kolkata", "Atlantic/Azores", "Australia/Perth",
    "Europe/Kyiv", "Indian/Maldives", "Pacific/Chatham", " europe/london ", "utc",
  ]
  expect places.filter(name => is_zone_refused(tab, name)) == []
}
