// The device's clock as it ticks, sleeps, or is set back.
import json
import test_tabs { css, open_tab, wait }
import ./desks { Mode }
import ./device { Device }
import ./rules/columns { Column }
import ./rules/helpers as days { add_printer, desk_after, monday, tuesday, utc }
import ./rules/minutes { Zone }
import ./views/helpers {
  FakeDevice, account, add_ticket, has_clock_warning, open_own_desk, press, set_clock,
}

with test_tabs

test "time passes while the page is open, and while it's closed" {
  tab = open_tab("/")
  wait(5m)
  expect tab.texts(css("#ticket-108 strong")) == ["30m left"]
  tab.close()
  wait(1h)
  later = open_tab("/")
  expect later.texts(css("#ticket-108 strong")) == ["30m over"]
  expect later.texts(css("#ticket-108 .badge")) == ["Normal", "Missed reply"]
}

test "setting the clock back gives back no saved time" {
  var desk = desk_after([])
  expect desk.apply(add_printer(:urgent), utc(monday, 10, 10), Zone {})
  tab = open_own_desk()
  tab.store(:unsent, "desk", json.encode(desk))
  add_ticket(tab, "Scanner")
  expect tab.texts(css(".now")) == ["Mon, Mar 1, 9:00 AM"]
  expect tab.texts(css(".pressing")) == ["First reply 10m over", "First reply 4h left"]
}

test "a reply that's logged just after waking is dated then" with Device = FakeDevice {} {
  tab = open_own_desk()
  add_ticket(tab, "Printer", "Urgent")
  set_clock(utc(monday, 9, 30))
  Device.minute = utc(monday, 11)
  expect tab.texts(css(".now")) == ["Mon, Mar 1, 9:30 AM"]
  press(tab, ["Log reply to #101", "Printer"])
  expect account(tab, :reply) == [
    "took 2h",
    "Replied on Mon, Mar 1, 11:00 AM.",
    "The 1h promise was missed on Mon, Mar 1, 10:00 AM.",
  ]
}

test "clocks that stand still say until when" with Device = FakeDevice {} {
  set_time_limit(120s)
  tab = open_own_desk()
  add_ticket(tab, "Printer")
  set_clock(utc(tuesday, 9, 10))
  add_ticket(tab, "Scanner")
  set_clock(utc(monday, 9, 15))
  if each(false, true) { tab.reload() }
  expect tab.texts(css(".ticket .still"))
    == List.filled(2, "Its clocks stand still until Tue, Mar 2, 9:10 AM.")
  expect has_clock_warning(tab) and tab.texts(css("#ticket-101 .danger")) == ["Missed reply"]

  set_clock(utc(tuesday, 9, 10))
  expect not has_clock_warning(tab) and tab.count(css(".still")) == 0
}

test "an unsolved ticket ages unless the page says that it won't" with Device = FakeDevice {} {
  set_time_limit(120s)
  column = each(Column.all)
  tab = open_tab("/")
  tab.click(each(Mode.all).title)
  add_ticket(tab, "Printer")
  set_clock(utc(monday, 10))
  press(tab, ["Printer", "High", column.title])

  // The practice desk's own unsolved tickets were saved at ten too.
  has_others = tab.count(css(".ticket")) > 1
  for now in utc(monday, 9, 59)..=utc(monday, 10, 1) {
    set_clock(now)
    (age, was_warning) = (tab.texts(css(".sum")), has_clock_warning(tab))
    notices =
      (tab.count(css(".ticket:has(.still)"), showing: "Printer"), tab.count(css("dialog .still")))
    set_clock(now + 1)
    stood_still = tab.texts(css(".sum")) == age
    expect notices == (if stood_still and column != :solved { (1, 1) } else { (0, 0) })
    expect was_warning == (stood_still and (column != :solved or has_others))
  }
}

test "a tab that has yet to tick doesn't blame the clock for another's save"
    with Device = FakeDevice {} {
  tab = open_own_desk()
  Device.minute += 90
  add_ticket(open_tab("/"), "Printer")
  expect tab.is_visible("Printer") and not has_clock_warning(tab)
}
