// The misses that the page saves by itself.
import test_tabs { css, open_tab, wait }
import ./desks { Mode }
import ./device { Device }
import ./rules/helpers as days { january_11, monday, utc }
import ./rules/minutes { Zone }
import ./rules/promises { Goal }
import ./views/helpers {
  FakeDevice, add_ticket, open_desk_with, open_own_desk, saved_desk, set_clock,
}

with test_tabs

test "a miss that has been shown stays, though the clock is then set back" {
  tab = open_own_desk()
  add_ticket(tab, "Printer", "Urgent")
  wait(70m)
  expect tab.texts(css(".badge.danger")) == ["Missed reply"]

  // A page test's clock can't go back, so the reply is given to the desk as it was saved.
  var desk = saved_desk(tab)
  expect desk.apply(:act(101, :reply), utc(monday, 9, 30), Zone {})
  expect desk.tickets[0].reply.miss?.at == utc(monday, 10)
}

test "the saved desk has just the misses that the board shows, on either desk" {
  set_time_limit(120s)
  (chosen, is_watched, pause) =
    (each(Mode.own, Mode.practice), each(true, false), each(1h, 61m, 5h))
  var tab = open_tab("/")
  tab.click(chosen.title)
  for priority in ["Urgent", "High"] { add_ticket(tab, "Printer", priority) }
  if not is_watched { tab.close() }
  wait(pause)
  if not is_watched { tab = open_tab("/") }
  wait(10s)

  for ticket in saved_desk(tab, chosen).tickets {
    missed = Goal.all.filter(goal => ticket.timer(goal).miss is not none)
    expect tab.texts(css("#ticket-{ticket.id} .danger")) == missed.map(it => "Missed {it.name}")
  }
}

test "saving a miss saves no later time, and none of another ticket's"
    with Device = FakeDevice { minute: utc(january_11, 9) } {
  set_time_limit(120s)
  tab = open_desk_with(["Printer"], "Urgent")
  add_ticket(tab, "Scanner", "Low")
  set_clock(utc(january_11, 10, 30))
  wait(10s)
  Device.minute = utc(january_11, 9, 30)
  tab.reload()
  expect tab.texts(css("#ticket-101 :is(.pressing, .still, .danger)")) == [
    "First reply 1m over",
    "Its clocks stand still until Mon, Jan 11, 10:01 AM.",
    "Missed reply",
  ]
  expect tab.texts(css("#ticket-102 :is(.pressing, .still, .danger)"))
    == ["First reply 7h 30m left"]
}
