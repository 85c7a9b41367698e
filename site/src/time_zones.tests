// The desk's time zone, its changes of the clocks, and the names that it can have.
import clock { FakeClock }
import json
import test_tabs { BrowserTab, css, open_blank_tab, open_tab, wait }
import ./device { Device }
import ./rules/calendar { nine_to_five }
import ./rules/desk { Desk }
import ./rules/helpers as days { monday, utc }
import ./views/helpers {
  FakeDevice, add_ticket, fill_ticket, open_own_desk, press, set_clock, unheard_by,
}

with test_tabs

fn stretches(tab: BrowserTab) -> List<Text> { tab.texts(css("#account-solution tr:has(small)")) }

fn move_to_new_york(tab: BrowserTab) {
  tab.click("Hours & promises")
  tab.type("Time zone", "America/New_York")
  tab.click("Save hours")
}

test "the desk keeps the time of its own zone" {
  tab = open_tab("/")
  tab.click("Hours & promises")
  tab.type("Time zone", "Asia/Kathmandu")
  tab.click("Save hours")
  expect tab.texts(css(".now")) == ["Mon, Mar 1, 2:45 PM"]
  tab.click("Board")
  expect tab.texts(css("#ticket-107 :is(strong, .due)")) == ["13h left", "Expires Wed 11:45 AM"]
}

test "the time before a new zone is counted by the old one, also after a reload" {
  set_time_limit(120s)
  tab = open_own_desk()
  add_ticket(tab, "Printer")
  wait(30m)
  move_to_new_york(tab)
  tab.close()
  wait(5h)
  later = open_tab("/")
  later.click("Printer")
  expect stretches(later) == [
    "New Mon, Mar 1, 4:00 AM – 4:30 AM 30m",
    "Outside opening hours Mon, Mar 1, 4:30 AM – 9:00 AM 4h 30m",
    "New Mon, Mar 1, 9:00 AM – 9:30 AM 30m",
  ]
}

test "time is counted in the saved desk's zone, even if this tab hasn't heard of it" {
  set_time_limit(120s)
  tab = open_own_desk()
  add_ticket(tab, "Printer")
  tab.click("Printer")
  tab.type("Note", "Rang")
  unheard_by(tab, other => {
    other.click("My desk")
    move_to_new_york(other)
  })

  wait(10m)
  tab.click("Add note")
  expect tab.texts(css(".sum"))[1] == "0m counted + 10m excused = 10m old"
}

test "the weekend when the clocks go forward is an hour shorter" {
  tab = open_blank_tab()
  tab.set_time_zone("America/New_York")
  tab.visit("/")
  for _ in 0..11 { tab.click("+1 day") }
  add_ticket(tab, "Printer")
  for _ in 0..4 { tab.click("+1 day") }
  tab.click("Printer")
  expect stretches(tab)[2]
    == "Outside opening hours Fri, Mar 12, 5:00 PM – Mon, Mar 15, 9:00 AM 63h"

  // Each skip is 24 hours, so the ticket came in at 4:00 on Friday and it's now 5:00 on Tuesday.
  expect tab.texts(css(".sum"))[1] == "16h counted + 80h excused = 96h old"
}

test "a ticket that's backdated over the night when the clocks went back has that extra hour"
    with Clock = FakeClock { ms: utc(monday + 259, 9) * 60_000 } {
  // It's Monday, November 15, at 4:00 in New York, whose clocks went back on the 7th at 2:00.
  tab = open_blank_tab()
  tab.set_time_zone("America/New_York")
  tab.visit("/")
  tab.click("My desk")
  tab.click("Hours & promises")
  tab.click("Open on Sunday")
  tab.type("Sunday opens", "01:30")
  tab.type("Sunday closes", "02:00")
  tab.click("Save hours")
  tab.click("Board")
  fill_ticket(tab, "Printer")
  tab.type(css("#received"), "2027-11-05T16:00")
  press(tab, ["Start the clocks", "Add it anyway", "Printer"])
  expect stretches(tab)[..5] == [
    "New Fri, Nov 5, 4:00 PM – 5:00 PM 1h",
    "Outside opening hours Fri, Nov 5, 5:00 PM – Sun, Nov 7, 1:30 AM 32h 30m",
    "New Sun, Nov 7, 1:30 AM – 1:00 AM 30m",
    "Outside opening hours Sun, Nov 7, 1:00 AM – 1:30 AM 30m",
    "New Sun, Nov 7, 1:30 AM – 2:00 AM 30m",
  ]
}

const july = monday + 133

fn is_zone_refused(tab: BrowserTab, name: Str) -> Bool {
  tab.type("Time zone", name)
  is_told = tab.is_visible("Choose a time zone such as Europe/London.")
  expect tab.is_disabled("Save hours") == is_told
  is_told
}

test "an abbreviation or an offset isn't taken for the desk's zone"
    with Device = FakeDevice { minute: utc(july, 13) } {
  set_time_limit(120s)
  tab = open_blank_tab()
  tab.set_time_zone("Europe/London")
  tab.visit("/")
  press(tab, ["My desk", "Hours & promises"])
  for name in ["BST", "AST", "EST", "+02:00", "Etc/GMT+2"] {
    expect is_zone_refused(tab, name)
    tab.press_in("Time zone", "enter")
    expect tab.stored(:unsent, "desk") is none
  }

  accepted = [
    ("UTC", "1:00 PM"),
    ("America/Argentina/Buenos_Aires", "10:00 AM"),
    ("Europe/London", "2:00 PM"),
  ]
  for (name, time) in accepted {
    expect not is_zone_refused(tab, name)
    tab.press_in("Save hours", "enter")
    expect tab.texts(css(".now")) == ["Mon, Jul 12, {time}"]
  }

  add_ticket(tab, "Printer", "Urgent")
  set_clock(utc(july + 1, 8))
  tab.click("Board")
  expect tab.texts(css(".now, .other")) == ["Tue, Jul 13, 9:00 AM", "Solution 1h left"]
}

test "a desk that was saved with BST keeps it, and takes new hours" {
  set_time_limit(120s)
  tab = open_own_desk()
  tab.store(:unsent, "desk", json.encode(Desk("BST", nine_to_five())))
  tab.reload()
  add_ticket(tab, "Printer")
  expect tab.texts(css(".now, .due")) == ["Mon, Mar 1, 3:00 PM", "Expires tomorrow 11:00 AM"]
  tab.click("Hours & promises")
  tab.type("Monday closes", "20:00")
  tab.click("Save hours")
  tab.reload()
  expect tab.texts(css(".due")) == ["Expires today 7:00 PM"]
  tab.click("Hours & promises")
  expect tab.value("Time zone") == "BST" and is_zone_refused(tab, "AST")
}

test "a new desk takes the device's zone, even if that's only an offset" {
  tab = open_blank_tab()
  tab.set_time_zone("Etc/GMT+2")
  tab.visit("/")
  press(tab, ["My desk", "Hours & promises"])
  tab.type("Monday closes", "20:00")
  tab.click("Save hours")
  expect tab.value("Time zone") == "Etc/GMT+2" and tab.stored(:unsent, "desk") is not none
  expect tab.texts(css(".now")) == ["Mon, Mar 1, 7:00 AM"]
}

// A browser knows each kind of name here. Only a place says what its clocks do all year.
test "a zone that's typed is taken just if it's UTC, or a known place in its region" {
  set_time_limit(120s)
  tab = open_own_desk()
  tab.click("Hours & promises")
  var others: List<Text> = [
    "", "Z", "GMT", "UCT", "Zulu", "CET", "EET", "GB", "NZ", "EST5EDT", "Japan", "UTC+2", "Etc/UTC",
    "US/Central", "SystemV/AST4", "Europe", "Europe/", "Europe/Atlantis", "Asia/London", "/London",
  ]
  for letter in "ABCEHIJMNPSV".chars { others.extend(["{letter}ST", "{letter}at"]) }
  for offset in ["+0", "-1", "+5", "-11"] { others.extend(["GMT{offset}", "Etc/GMT{offset}"]) }
  others.extend(["+01", "-0500", "+05:30"])
  expect others.filter(name => not is_zone_refused(tab, name)) == []

  places = [
    "Africa/Cairo", "America/Port-au-Prince", "America/North_Dakota/Center", "Antarctica/Troll",
    "Arctic/Longyearbyen", "Asia/Calcutta", "Asia/Kolkata", "Atlantic/Azores", "Australia/Perth",
    "Europe/Kyiv", "Indian/Maldives", "Pacific/Chatham", " europe/london ", "utc",
  ]
  expect places.filter(name => is_zone_refused(tab, name)) == []
}
