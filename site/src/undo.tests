// Undo, on the page. rules/desk.tests and rules/desk_model.tests try its rule.
import test_tabs { css, open_tab }
import ./device { Device }
import ./rules/helpers as days { monday, utc }
import ./views/helpers {
  FakeDevice, add_ticket, also_reloaded, correct, numbers, open_desk_with, open_own_desk, press,
  set_clock, unheard_by,
}

with test_tabs

test "a slip into Solved can be undone, along with the reply that it implied" {
  tab = open_tab("/")
  tab.drag(css("#ticket-108"), css("#lane-solved .cards"))
  expect tab.has_text(css(".toast"), "#108 is solved. That counts as its first reply.")
  tab.click("+15m")
  tab.click("Undo")
  expect tab.texts(css("#lane-new #ticket-108 .pressing")) == ["First reply 20m left"]
}

test "Undo doesn't erase what another tab has done since" {
  first = open_tab("/")
  second = open_tab("/")
  first.click("Log reply to #108")
  second.drag(css("#ticket-108"), css("#lane-solved .cards"))
  first.click("Undo")
  expect first.has_text(css(".toast"), "can't be undone")
    and first.is_visible(css("#lane-solved #ticket-108"))
}

test "Undo doesn't erase a change that another tab made just before the slip" {
  set_time_limit(120s)
  tab = open_own_desk()
  add_ticket(tab, "Printer")
  unheard_by(tab, other => press(other, ["My desk", "Printer", "High"]))
  tab.click("Log reply to #101")
  tab.click("Undo")
  expect tab.texts(css(".pressing, .ticket .badge")) == ["First reply 2h left", "High"]
}

test "Undo doesn't let a new holiday excuse an hour that came before it" {
  tab = open_tab("/")
  tab.click("Log reply to #108")
  tab.click("+1h")
  tab.click("Hours & promises")
  tab.type("Date", "2027-03-01")
  tab.type("Name", "Snow")
  tab.click("Add holiday")
  tab.click("Undo")
  expect tab.has_text(css(".toast"), "can't be undone, since the hours or holidays have changed")

  // A slip that comes after the holiday can be undone as usual.
  tab.click("Board")
  tab.click("Log reply to #111")
  tab.click("+1h")
  tab.click("Undo")
  expect tab.texts(css("#ticket-111 .pressing")) == ["First reply 6h 25m left"]
}

test "Undo isn't offered on the other desk" {
  tab = open_tab("/")
  tab.click("Log reply to #108")
  expect tab.is_visible("Undo")
  tab.click("My desk")
  expect not tab.is_visible("Undo")
}

test "a correction leaves another ticket's Undo, and a later Undo leaves the correction"
    with Device = FakeDevice {} {
  set_time_limit(120s)
  tab = open_own_desk()
  for subject in ["Printer", "Scanner"] { add_ticket(tab, subject, "High") }
  set_clock(utc(monday, 12))
  press(tab, ["Log reply to #102", "Printer"])
  correct(tab, [("Reply", utc(monday, 10))])
  press(tab, ["Undo", "Solved", "Undo"])
  expect tab.texts(css("#lane-new .badges"))
    == ["High Missed reply Log reply", "High Withdrawn reply miss"]
}

test "deleting a ticket ends its Undo, and leaves another's" with Device = FakeDevice {} {
  set_time_limit(120s)
  dragged = each(101, 102)
  tab = open_desk_with(["Printer", "Spam"])
  set_clock(utc(monday, 9, 10))
  tab.drag(css("#ticket-{dragged}"), css("#lane-working .cards"))
  press(tab, ["Spam", "Delete ticket"])
  expect tab.is_visible("Undo")
  tab.click("Delete it")
  expect tab.is_visible("Undo") == (dragged == 101)
  if dragged == 101 { tab.click("Undo") }
  also_reloaded(tab, () => {
    expect numbers(tab) == ["#101"] and tab.is_visible(css("#lane-new #ticket-101"))
  })
}
