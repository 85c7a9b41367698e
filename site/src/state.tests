// The proofs take the time, the zone and the saved desk as given. These test where they come from.
import clock { FakeClock }
import test_tabs { BrowserTab, css, open_blank_tab, open_tab, wait }
import ./rules/columns { Column }
import ./rules/helpers as days { add_printer, desk_after, monday, tuesday, utc }
import ./rules/minutes { Zone }
import ./rules/ticket { Details }
import ./views/helpers {
  FakeDevice, account, add_ticket, fill_ticket, open_own_desk, press, saved_desk, set_clock,
  unheard_by,
}

with test_tabs

fn stretches(tab: BrowserTab) -> List<Text> { tab.texts(css("#account-solution tr:has(small)")) }

fn move_to_new_york(tab: BrowserTab) {
  tab.click("Hours & promises")
  tab.type("Time zone", "America/New_York")
  tab.click("Save hours")
}

test "setting the clock back gives back no saved time" {
  var desk = desk_after([])
  expect desk.apply(add_printer(:urgent), utc(monday, 10, 10), Zone {})
  tab = open_own_desk()
  tab.store(:unsent, "desk", json.encode(desk))
  add_ticket(tab, "Scanner")
  expect tab.texts(css(".now")) == ["Mon, Mar 1, 9:00 AM"]
  expect tab.texts(css(".pressing")) == ["First reply 10m over", "First reply 4h left"]
}

test "the time before a new zone is counted by the old one, also after a reload" {
  set_time_limit(120s)
  tab = open_own_desk()
  add_ticket(tab, "Printer")
  wait(30m)
  move_to_new_york(tab)
  tab.close()
  wait(5h)
  later = open_tab("/")
  later.click("Printer")
  expect stretches(later) == [
    "New Mon, Mar 1, 4:00 AM – 4:30 AM 30m",
    "Outside opening hours Mon, Mar 1, 4:30 AM – 9:00 AM 4h 30m",
    "New Mon, Mar 1, 9:00 AM – 9:30 AM 30m",
  ]
}

test "a ticket that's backdated over the night when the clocks went back has that extra hour"
    with Clock = FakeClock { ms: utc(monday + 259, 9) * 60_000 } {
  // It's Monday, November 15, at 4:00 in New York, whose clocks went back on the 7th at 2:00.
  tab = open_blank_tab()
  tab.set_time_zone("America/New_York")
  tab.visit("/")
  tab.click("My desk")
  tab.click("Hours & promises")
  tab.click("Open on Sunday")
  tab.type("Sunday opens", "01:30")
  tab.type("Sunday closes", "02:00")
  tab.click("Save hours")
  tab.click("Board")
  fill_ticket(tab, "Printer")
  tab.type(css("#received"), "2027-11-05T16:00")
  press(tab, ["Start the clocks", "Add it anyway", "Printer"])
  expect stretches(tab)[..5] == [
    "New Fri, Nov 5, 4:00 PM – 5:00 PM 1h",
    "Outside opening hours Fri, Nov 5, 5:00 PM – Sun, Nov 7, 1:30 AM 32h 30m",
    "New Sun, Nov 7, 1:30 AM – 1:00 AM 30m",
    "Outside opening hours Sun, Nov 7, 1:00 AM – 1:30 AM 30m",
    "New Sun, Nov 7, 1:30 AM – 2:00 AM 30m",
  ]
}

test "time is counted in the saved desk's zone, even if this tab hasn't heard of it" {
  set_time_limit(120s)
  tab = open_own_desk()
  add_ticket(tab, "Printer")
  tab.click("Printer")
  tab.type("Note", "Rang")
  unheard_by(tab, other => {
    other.click("My desk")
    move_to_new_york(other)
  })

  wait(10m)
  tab.click("Add note")
  expect tab.texts(css(".sum"))[1] == "0m counted + 10m excused = 10m old"
}

test "a priority that would miss a promise asks first, even if the time on screen is behind" {
  tab = open_tab("/")
  tab.click("How do we rename a project?")
  unheard_by(tab, other => other.click("+1h"))
  expect tab.texts(css(".now")) == ["Mon, Mar 1, 9:00 AM"]
  tab.click("Urgent")
  expect tab.is_visible("Change it anyway")
}

test "a miss that has been shown stays, though the clock is then set back" {
  tab = open_own_desk()
  add_ticket(tab, "Printer", "Urgent")
  wait(70m)
  expect tab.texts(css(".badge.danger")) == ["Missed reply"]

  // A page test's clock can't go back, so the reply is given to the desk as it was saved.
  var desk = saved_desk(tab)
  expect desk.apply(:act(101, :reply), utc(monday, 9, 30), Zone {})
  expect desk.tickets[0].reply.miss?.at == utc(monday, 10)
}

test "the saved desk has just the misses that the board shows, on either desk" {
  set_time_limit(120s)
  (chosen, is_watched, pause) =
    (each(Mode.own, Mode.practice), each(true, false), each(1h, 61m, 5h))
  var tab = open_tab("/")
  tab.click(chosen.title)
  for priority in ["Urgent", "High"] { add_ticket(tab, "Printer", priority) }
  if not is_watched { tab.close() }
  wait(pause)
  if not is_watched { tab = open_tab("/") }
  wait(10s)

  for ticket in saved_desk(tab, chosen).tickets {
    missed = Goal.all.filter(goal => ticket.timer(goal).miss is not none)
    expect tab.texts(css("#ticket-{ticket.id} .danger")) == missed.map(it => "Missed {it.name}")
  }
}

test "correcting a subject doesn't take back another tab's correction of the customer" {
  first = open_own_desk()
  add_ticket(first, "Pirnter")
  second = open_tab("/")
  for tab in [first, second] { press(tab, ["Pirnter", "Edit details"]) }

  first.type("Subject", "Printer")
  second.type("Customer", "Bo")
  second.click("Save")
  first.click("Save")
  expect saved_desk(first).tickets[0].details == Details { subject: "Printer", customer: "Bo" }
}

// Two fields of each form that edits what's already saved, and something to type in them.
table Edit | field: Str           | typed: Str   | button: Str {
  subject  | "Subject"            | "Scanner"    | "Save"
  customer | "Customer"           | "Bo"         | "Save"
  closes   | "Monday closes"      | "18:00"      | "Save hours"
  zone     | "Time zone"          | "Asia/Dhaka" | "Save hours"
  reply    | "Normal first reply" | "3"          | "Save promises"
  solution | "Low solution"       | "50"         | "Save promises"
}

fn Edit.open_form(self, tab: BrowserTab) {
  if self is :subject | :customer {
    tab.click(css(".ticket h3 button"))
    tab.click("Edit details")
  } else {
    tab.click("Hours & promises")
  }
}

fn Edit.make(self, tab: BrowserTab) {
  @open_form(tab)
  tab.type(@field, @typed)
  tab.press_in(@button, "enter")
}

test "a form saves what was edited in it, and leaves the rest as another tab saved it" {
  set_time_limit(120s)
  mine = each(Edit.all)
  theirs = Edit.all.first_where(it => it != mine and it.button == mine.button) else panic("no pair")
  tab = open_own_desk()
  add_ticket(tab, "Printer")
  unheard_by(tab, other => {
    other.click("My desk")
    theirs.make(other)
  })

  mine.make(tab)
  tab.reload()
  mine.open_form(tab)
  for made in [mine, theirs] { expect tab.value(made.field) == made.typed }
}

test "a reply that's logged just after waking is dated then" with Device = FakeDevice {} {
  tab = open_own_desk()
  add_ticket(tab, "Printer", "Urgent")
  set_clock(utc(monday, 9, 30))
  Device.minute = utc(monday, 11)
  expect tab.texts(css(".now")) == ["Mon, Mar 1, 9:30 AM"]
  press(tab, ["Log reply to #101", "Printer"])
  expect account(tab, :reply) == [
    "took 2h",
    "Replied on Mon, Mar 1, 11:00 AM.",
    "The 1h promise was missed on Mon, Mar 1, 10:00 AM.",
  ]
}

fn is_warning(tab: BrowserTab) -> Bool { tab.has_text(css("main"), "Check this device's clock") }

test "clocks that stand still say until when" with Device = FakeDevice {} {
  set_time_limit(120s)
  tab = open_own_desk()
  add_ticket(tab, "Printer")
  set_clock(utc(tuesday, 9, 10))
  add_ticket(tab, "Scanner")
  set_clock(utc(monday, 9, 15))
  if each(false, true) { tab.reload() }
  expect tab.texts(css(".ticket .still"))
    == List.filled(2, "Its clocks stand still until Tue, Mar 2, 9:10 AM.")
  expect is_warning(tab) and tab.texts(css("#ticket-101 .danger")) == ["Missed reply"]

  set_clock(utc(tuesday, 9, 10))
  expect not is_warning(tab) and tab.count(css(".still")) == 0
}

test "an unsolved ticket ages unless the page says that it won't" with Device = FakeDevice {} {
  set_time_limit(120s)
  column = each(Column.all)
  tab = open_tab("/")
  tab.click(each(Mode.all).title)
  add_ticket(tab, "Printer")
  set_clock(utc(monday, 10))
  press(tab, ["Printer", "High", column.title])

  // The practice desk's own unsolved tickets were saved at ten too.
  has_others = tab.count(css(".ticket")) > 1
  for now in utc(monday, 9, 59)..=utc(monday, 10, 1) {
    set_clock(now)
    (age, was_warning) = (tab.texts(css(".sum")), is_warning(tab))
    notices =
      (tab.count(css(".ticket:has(.still)"), showing: "Printer"), tab.count(css("dialog .still")))
    set_clock(now + 1)
    stood_still = tab.texts(css(".sum")) == age
    expect notices == (if stood_still and column != :solved { (1, 1) } else { (0, 0) })
    expect was_warning == (stood_still and (column != :solved or has_others))
  }
}

test "a tab that has yet to tick doesn't blame the clock for another's save"
    with Device = FakeDevice {} {
  tab = open_own_desk()
  Device.minute += 90
  add_ticket(open_tab("/"), "Printer")
  expect tab.is_visible("Printer") and not is_warning(tab)
}
