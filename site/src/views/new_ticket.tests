import test_tabs { BrowserTab, css, open_tab, wait }
import ../device { Device }
import ../rules/helpers as days { monday, tuesday, utc }
import ../rules/minutes { Minute }
import ../rules/promises { Goal }
import ./helpers { FakeDevice, add_ticket, fill_ticket, list_entries, open_own_desk, set_clock }

with test_tabs

test "a new ticket takes its place by time left, and is there after a reload" {
  tab = open_own_desk()
  add_ticket(tab, "Printer")
  wait(10m)
  add_ticket(tab, " Fire ", "Urgent")
  tab.reload()
  expect tab.texts(css("#lane-new h3")) == ["Fire", "Printer"]
  expect tab.texts(css(".due")) == ["Expires today 10:10 AM", "Expires today 1:00 PM"]
}

test "a ticket from Friday afternoon has used only its working minutes" {
  tab = open_own_desk()
  fill_ticket(tab, "Printer")
  tab.type(css("#received"), "2027-02-26T15:30")
  tab.click("Start the clocks")
  expect tab.texts(css(".pressing")) == ["First reply 2h 30m left"]
}

test "a time in the future or long ago is refused" {
  tab = open_own_desk()
  fill_ticket(tab, "Printer")
  for typed in ["2027-03-01T09:01", "2027-01-01T09:00", "1927-03-01T09:00", "9999-12-31T23:59"] {
    tab.type(css("#received"), typed)
    tab.click("Start the clocks")
    expect tab.has_text(css("dialog .alert"), "last 30 days") and tab.count(css(".ticket")) == 0
  }
}

test "a blank subject can't be sent, and a form that's canceled adds nothing" {
  tab = open_own_desk()
  fill_ticket(tab, "  ")
  expect tab.is_disabled("Start the clocks")
  tab.click("Cancel")
  tab.click("New ticket")
  expect tab.value("Customer") == "" and tab.count(css(".ticket")) == 0
}

test "two tabs that are both adding a ticket keep each other's" {
  first = open_own_desk()
  second = open_tab("/")
  fill_ticket(first, "Printer")
  add_ticket(second, "Scanner")
  first.click("Start the clocks")
  expect second.texts(css(".who")) == ["#101 · Ann", "#102 · Ann"]
  expect first.texts(css(".ticket h3")) == ["Scanner", "Printer"]
}

// Sends the form with this under "Received earlier?".
fn backdate(tab: BrowserTab, received: Str) {
  tab.type(css("#received"), received)
  tab.click("Start the clocks")
}

fn goals_in(texts: [Text]) -> List<Goal> {
  Goal.all.filter(goal => texts.any(it => it.contains(goal.title)))
}

// The promises that the page is asking about.
fn named(tab: BrowserTab) -> List<Goal> {
  goals_in(tab.texts(css("dialog", showing: "Add it anyway")))
}

test "a ticket that would arrive out of time asks first" with Device = FakeDevice {} {
  set_time_limit(120s)
  tab = open_own_desk()
  set_clock(utc(monday, 12))
  fill_ticket(tab, "Printer", "Urgent")
  backdate(tab, "2027-02-26T09:00")
  expect named(tab) == [:reply, :solution]
  tab.click("Go back")
  expect tab.count(css(".ticket")) == 0
  expect ["Subject", "Customer", css("#new-priority"), css("#received")].map(it => tab.value(it))
    == ["Printer", "Ann", "urgent", "2027-02-26T09:00"]

  for (time, news) in [("09:00", "is already missed"), ("11:00", "has no time left")] {
    backdate(tab, "2027-03-01T{time}")
    expect named(tab) == [:reply] and tab.has_text(css("dialog"), "First reply within 1h {news}.")
    tab.press("escape")
  }

  backdate(tab, "2027-03-01T11:01")
  expect tab.count(css("dialog")) == 0
  expect tab.texts(css(".who, .pressing")) == ["#101 · Ann", "First reply 1m left"]
}

test "a new ticket is out of time on just the promises that were named"
    with Device = FakeDevice {} {
  set_time_limit(120s)

  // The desk closes at five, and the agent may take a while to answer.
  (asked_at, pause) = each((utc(monday, 16, 59), 0), (utc(monday, 16, 59), 5), (utc(monday, 20), 0))
  tab = open_own_desk()
  set_clock(asked_at)
  fill_ticket(tab, "Printer", "Urgent")
  backdate(tab, "2027-03-01T{each("12:59", "13:00", "15:59", "16:00", "16:01")}")
  Device.minute += pause

  var agreed = List<Goal>()
  while tab.is_visible("Add it anyway") {
    expect named(tab) != agreed and tab.count(css(".ticket")) == 0
    agreed = named(tab)
    tab.click("Add it anyway")
  }

  readings = tab.texts(css(".pressing, .other"))
  spent = readings.filter(it => it.ends_with(" over") or it.ends_with(" 0m left"))
  expect readings.size == 2
  expect agreed == goals_in(spent)
}

// On Tuesday at ten, sends the form for a High ticket from Monday at nine.
fn enter_call(entries: [(Str, Minute)]) -> BrowserTab {
  tab = open_own_desk()
  set_clock(utc(tuesday, 10))
  fill_ticket(tab, "Printer", "High")
  tab.type(css("#received"), "2027-03-01T09:00")
  list_entries(tab, entries)
  tab.click("Start the clocks")
  tab
}

test "a finished call is entered in one go, with no question" with Device = FakeDevice {} {
  set_time_limit(120s)
  tab = enter_call([("Reply", utc(monday, 9, 5)), ("Solved", utc(monday, 9, 40))])
  expect tab.count(css("dialog")) == 0 and tab.has_text(css(".toast"), "#101 is in Solved.")
  if each(false, true) { tab.reload() }
  expect tab.texts(css("#lane-solved :is(.pressing, .other, .badge)"))
    == ["Solution took 40m", "First reply took 5m", "High"]
  tab.click("Printer")
  expect tab.texts(css(".history li"))[1..] == [
    "Mon, Mar 1, 9:05 AM First reply sent Logged on Tue, Mar 2, 10:00 AM, with the ticket",
    "Mon, Mar 1, 9:40 AM Moved to Solved Logged on Tue, Mar 2, 10:00 AM, with the ticket",
  ]
}

test "the question names just what's out of time after the entries" with Device = FakeDevice {} {
  (what, at, missed) =
    each(("Reply", utc(monday, 9, 5), Goal.solution), ("Solved", utc(monday, 11, 1), Goal.reply))
  tab = enter_call([(what, at)])
  expect named(tab) == [missed]
  tab.click("Add it anyway")
  tab.reload()
  expect tab.texts(css(".ticket .badge")) == ["High", "Missed {missed.name}"]
}

test "an entry from before the arrival refuses the new ticket" with Device = FakeDevice {} {
  tab = enter_call([("Reply", utc(monday, 8, 59))])
  expect tab.texts(css("dialog .alert"))
    == ["Entry 1 is before the ticket arrived, on Mon, Mar 1, 9:00 AM."]
  expect tab.count(css(".ticket")) == 0
}
