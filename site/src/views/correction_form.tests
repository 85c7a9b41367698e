import test_tabs { BrowserTab, css, open_blank_tab, open_tab, wait }
import ../device { Device }
import ../old_desks/old_desks
import ../rules/helpers as days { monday, tuesday, utc, wednesday }
import ./helpers {
  FakeDevice, account, add_ticket, also_reloaded, correct, open_own_desk, press, propose, question,
  set_clock,
}

with test_tabs
with Device = FakeDevice {}

fn open_ticket(priority: Str) -> BrowserTab {
  tab = open_own_desk()
  add_ticket(tab, "Printer", priority)
  tab.click("Printer")
  tab
}

fn column_and_priority(tab: BrowserTab) -> List<Text> {
  tab.texts(css(".choices [aria-pressed=true]"))
}

fn problems(tab: BrowserTab) -> List<Text> { tab.texts(css(".correction .alert")) }

test "a phoned reply withdraws its miss, once that's agreed to" {
  set_time_limit(120s)
  tab = open_ticket("High")
  set_clock(utc(monday, 17, 10))
  wait(10s)
  saved = tab.stored(:unsent, "desk")
  propose(tab, [("Reply", utc(monday, 9, 20))])
  expect question(tab)[1]
    == [
      "First reply",
      "Before: Missed, 6h over (8h counted, 10m excused)",
      "After: Kept, took 20m (20m counted, 7h 50m excused)",
      "Solution",
      "Before: Still owed, 0m left (8h counted, 10m excused)",
      "After: Still owed, 0m left (8h counted, 10m excused)",
      "First reply: the 2h miss of Mon, Mar 1, 11:00 AM would be withdrawn.",
      "The ticket would be in New, with high priority. A correction can't be undone.",
    ].join(" ")

  tab.click("Go back")
  expect tab.stored(:unsent, "desk") == saved
  expect ["Entry 1", "Time of entry 1", "Reason"].map(it => tab.value(it))
    == ["", "2027-03-01T09:20", "Phoned"]

  press(tab, ["Review correction", "Save correction"])
  expect not tab.is_visible("Reason") and not tab.is_visible("Undo")
  also_reloaded(tab, () => {
    expect account(tab, :reply) == [
      "took 20m",
      "Replied on Mon, Mar 1, 9:20 AM, as promised.",
      "The 2h miss of Mon, Mar 1, 11:00 AM was withdrawn on Mon, Mar 1, 5:10 PM: “Phoned”",
    ]
    expect tab.texts(css(".sum"))[0] == "20m counted + 7h 50m excused = 8h 10m old"
    expect tab.texts(css(".ticket .badge")) == ["High", "Withdrawn reply miss"]
    expect tab.texts(css(".history li"))[1]
      == "Mon, Mar 1, 9:20 AM First reply sent Logged on Mon, Mar 1, 5:10 PM: “Phoned”"
  })
}

test "a reply for the last moment is kept, and one for a minute later leaves the miss standing" {
  late_by = each(0, 1)
  tab = open_ticket("High")
  set_clock(utc(monday, 17, 10))
  correct(tab, [("Reply", utc(monday, 11, late_by))])
  expected: List<List<Text>> = [
    [
      "took 2h",
      "Replied on Mon, Mar 1, 11:00 AM, as promised.",
      "The 2h miss of Mon, Mar 1, 11:00 AM was withdrawn on Mon, Mar 1, 5:10 PM: “Phoned”",
    ],
    [
      "took 2h 1m",
      "Replied on Mon, Mar 1, 11:01 AM.",
      "The 2h promise was missed on Mon, Mar 1, 11:00 AM.",
    ],
  ]
  also_reloaded(tab, () => { expect account(tab, :reply) == expected[late_by] })
}

test "a customer's answer that's noticed late can bring a miss, and only the end result is judged" {
  set_time_limit(120s)
  tab = open_ticket("Urgent")
  set_clock(utc(monday, 10))
  press(tab, ["Waiting on the customer"])
  set_clock(utc(tuesday, 10))
  answer = ("Working", utc(monday, 13))
  propose(tab, [answer])
  expect question(tab)[1]
    .contains("Solution: the 4h miss of Mon, Mar 1, 4:00 PM would be recorded.")

  if each(true, false) {
    tab.click("Save correction")
    also_reloaded(tab, () => {
      expect column_and_priority(tab) + account(tab, :solution) == [
        "Working",
        "Urgent",
        "2h over",
        "Still running.",
        "The 4h promise was missed on Mon, Mar 1, 4:00 PM.",
      ]
    })
  } else {
    tab.click("Go back")
    correct(tab, [answer, ("Waiting on the customer", utc(monday, 14))])
    also_reloaded(tab, () => {
      expect column_and_priority(tab) + account(tab, :reply) + account(tab, :solution) == [
        "Waiting on the customer",
        "Urgent",
        "took 1h",
        "Replied on Mon, Mar 1, 10:00 AM, as promised.",
        "2h left",
        "Paused. If resumed now, it would expire on Tue, Mar 2, 12:00 PM.",
      ]
    })
  }
}

test "a recount goes by the hours and holidays of the time, though the clock was stopped" {
  set_time_limit(120s)
  tab = open_ticket("Normal")
  press(tab, ["Close"])
  tab.click("Hours & promises")
  tab.type("Date", "2027-03-02")
  tab.type("Name", "Fair")
  press(tab, ["Add holiday", "Board"])
  set_clock(utc(monday, 10))
  press(tab, ["Printer", "Waiting on the customer", "Close"])

  set_clock(utc(wednesday, 18))
  press(tab, ["Hours & promises", "Remove Fair"])
  for day in ["Monday", "Wednesday"] { tab.type("{day} closes", "12:00") }
  press(tab, ["Save hours", "Board", "Printer"])
  correct(tab, [("Working", utc(monday, 15))])
  also_reloaded(tab, () => {
    expect tab.texts(css("#account-solution :is(.outlook, .sum)"))
      == ["Expires on Thu, Mar 4, 2:00 PM.", "11h counted + 46h excused = 57h old"]
    expect tab.texts(css("#account-solution tr", showing: "Holiday"))
      == ["Holiday: Fair Tue, Mar 2, 12:00 AM – Wed, Mar 3, 12:00 AM 24h"]
  })
}

test "a priority change keeps the promises that it gave, and does nothing in Solved" {
  set_time_limit(120s)
  tab = open_ticket("Low")
  set_clock(utc(monday, 12))
  press(tab, ["Urgent", "Change it anyway", "Close"])
  set_clock(utc(monday, 12, 15))
  tab.click("Hours & promises")
  tab.type("Urgent first reply", "2")
  tab.type("Urgent solution", "6")
  press(tab, ["Save promises", "Board", "Printer"])

  set_clock(utc(monday, 12, 30))
  what = each("Reply", "Solved")
  correct(tab, [(what, utc(monday, 11))])
  also_reloaded(tab, () => {
    expect tab.texts(css("#account-reply h3")) + account(tab, :reply) == [
      "First reply within 8h",
      "took 2h",
      "Replied on Mon, Mar 1, 11:00 AM, as promised.",
      "The 1h miss of Mon, Mar 1, 12:00 PM was withdrawn on Mon, Mar 1, 12:30 PM: “Phoned”",
    ]
    solution =
      column_and_priority(tab) + tab.texts(css("#account-solution h3")) + account(tab, :solution)
    if what == "Reply" {
      expect solution
        == ["New", "Urgent", "Solution within 4h", "30m left", "Expires on Mon, Mar 1, 1:00 PM."]
    } else {
      expect solution == [
        "Solved",
        "Low",
        "Solution within 40h",
        "took 2h",
        "Solved on Mon, Mar 1, 11:00 AM, as promised.",
      ]
      expect tab.texts(css(".history li:last-child"))
        == ["Mon, Mar 1, 12:00 PM Priority changed to urgent, with no effect since it was solved"]
    }
  })
}

test "a clock can miss again after a withdrawal, and every withdrawn miss stays" {
  set_time_limit(120s)
  tab = open_ticket("Urgent")
  press(tab, ["Log reply", "Close"])
  set_clock(utc(monday, 14))
  tab.drag(css("#ticket-101"), css("#lane-working .cards"))
  tab.click("Printer")
  propose(tab, [("Waiting on the customer", utc(monday, 12))])
  expect tab.is_visible("Undo")
  tab.click("Save correction")
  expect not tab.is_visible("Undo")
  first = "The 4h miss of Mon, Mar 1, 1:00 PM was withdrawn on Mon, Mar 1, 2:00 PM: “Phoned”"
  also_reloaded(tab, () => {
    expect column_and_priority(tab) + account(tab, :solution)
      == ["Working", "Urgent", "1h left", "Expires on Mon, Mar 1, 3:00 PM.", first]
  })

  set_clock(utc(monday, 15, 1))
  expect account(tab, :solution)
    == ["1m over", "Still running.", "The 4h promise was missed on Mon, Mar 1, 3:00 PM.", first]

  set_clock(utc(monday, 16))
  correct(tab, [("Waiting on the customer", utc(monday, 11, 30))])
  also_reloaded(tab, () => {
    expect account(tab, :solution) == [
      "30m over",
      "Still running.",
      "The 4h promise was missed on Mon, Mar 1, 3:30 PM.",
      first,
      "The 4h miss of Mon, Mar 1, 3:00 PM was withdrawn on Mon, Mar 1, 4:00 PM: “Phoned”",
    ]
  })
}

test "one bad time or a blank reason refuses it all, and entries follow what's in their minute" {
  set_time_limit(120s)
  tab = open_ticket("Normal")
  set_clock(utc(monday, 15))
  press(tab, ["Working"])
  set_clock(utc(monday, 16))
  saved = tab.stored(:unsent, "desk")
  colleague = ("Waiting on a colleague", utc(monday, 15))
  solved = ("Solved", utc(monday, 10))
  propose(tab, [colleague, solved], reason: " ")
  expect problems(tab) == ["Give a reason for the correction."]
  propose(tab, [colleague, solved, ("Reply", utc(monday, 8, 59))])
  expect problems(tab) == ["Entry 3 is before the ticket arrived, on Mon, Mar 1, 9:00 AM."]
  propose(tab, [colleague, solved, ("Reply", utc(monday, 16, 1))])
  expect problems(tab) == ["Entry 3 is later than now."]
  expect tab.stored(:unsent, "desk") == saved

  tab.click("Remove entry 3")
  expect problems(tab).is_empty()
  press(tab, ["Review correction", "Save correction"])
  also_reloaded(tab, () => {
    expect tab.texts(css("#lane-colleague :is(strong, .badge)"))
      == ["14h left", "Normal", "Reopened", "Withdrawn reply miss"]
    expect account(tab, :reply) == [
      "took 1h",
      "Replied on Mon, Mar 1, 10:00 AM, as promised.",
      "The 4h miss of Mon, Mar 1, 1:00 PM was withdrawn on Mon, Mar 1, 4:00 PM: “Phoned”",
    ]
  })
}

test "an old desk's ticket takes no entry from before the saved time that it had" {
  set_time_limit(120s)
  tab = open_own_desk()
  set_clock(utc(tuesday, 10))
  tab.store(:unsent, "desk", old_desks.before_corrections)
  tab.reload()
  tab.click("Scanner")
  expect tab.texts(css(".history li"))[1] == "Mon, Mar 1, 10:00 AM Priority changed to high"
  press(tab, ["Close", "Printer"])
  tab.type("Note", "Rang")
  tab.click("Add note")
  also_reloaded(tab, () => {
    propose(tab, [("Reply", utc(monday, 9, 59))])
    expect problems(tab)[0].starts_with("Entry 1 is before Mon, Mar 1, 10:00 AM.")
  })

  correct(tab, [("Reply", utc(monday, 10))])
  also_reloaded(tab, () => {
    expect account(tab, :reply) == [
      "took 1h",
      "Replied on Mon, Mar 1, 10:00 AM, as promised.",
      "The 4h miss of Mon, Mar 1, 1:00 PM was withdrawn on Tue, Mar 2, 10:00 AM: “Phoned”",
    ]
  })
}

test "a time that's missing or long ago, or a clock that has gone back, is refused with its reason" {
  set_time_limit(120s)
  tab = open_ticket("Low")
  set_clock(utc(monday + 30, 10))
  press(tab, ["Solved", "Happened earlier?", "Review correction"])
  expect problems(tab) == ["Entry 1 needs a time."]
  for time in ["2027-03-01T09:59", "1927-03-01T09:00"] {
    tab.type("Time of entry 1", time)
    tab.click("Review correction")
    expect problems(tab) == ["Entry 1 needs a time within the last 30 days."]
  }

  propose(tab, [("Reply", utc(monday, 10))])
  Device.minute -= 1
  tab.click("Save correction")
  expect problems(tab) == [
    "This ticket's saved time, Wed, Mar 31, 10:00 AM, is later than now. Check this device's clock.",
  ]
}

test "the page asks again just if the misses have changed meanwhile" {
  set_time_limit(120s)
  tab = open_ticket("High")
  set_clock(utc(monday, 10, 59))
  propose(tab, [("Reply", utc(monday, 9, 20))])
  pause = each(1, 2)
  Device.minute += pause
  tab.click("Save correction")
  if pause == 2 {
    expect question(tab)[1].contains("the 2h miss of Mon, Mar 1, 11:00 AM would be withdrawn.")
    expect account(tab, :reply)[0] == "1m over"
    tab.click("Save correction")
  }

  expect account(tab, :reply)[0] == "took 20m" and account(tab, :reply).size == 1 + pause
}

test "two tabs that correct one ticket keep both entries, and withdraw its miss once" {
  set_time_limit(120s)
  first = open_ticket("High")
  second = open_tab("/")
  second.click("Printer")
  set_clock(utc(monday, 12))
  propose(first, [("Reply", utc(monday, 9, 20))], reason: "Emailed")
  correct(second, [("Reply", utc(monday, 10))])
  first.click("Save correction")
  expect question(first)[1].contains("No miss would come or be withdrawn.")
  first.click("Save correction")
  expect second.count(css(".withdrawn")) == 1
  expect second.texts(css(".history li"))[1..] == [
    "Mon, Mar 1, 9:20 AM First reply sent Logged on Mon, Mar 1, 12:00 PM: “Emailed”",
    "Mon, Mar 1, 10:00 AM Another reply sent Logged on Mon, Mar 1, 12:00 PM: “Phoned”",
  ]
}

test "an entry is typed in the device's zone, and counted by the one that the desk had then" {
  set_time_limit(120s)
  tab = open_blank_tab()
  tab.set_time_zone("Europe/Berlin")
  tab.visit("/")
  tab.click("My desk")
  add_ticket(tab, "Printer")
  set_clock(utc(monday, 11))
  tab.click("Hours & promises")
  tab.type("Time zone", "America/New_York")
  press(tab, ["Save hours", "Board"])
  set_clock(utc(monday, 18))
  tab.reload()
  tab.click("Printer")

  // That's 10:00 to noon in Berlin, and then 9:00 to 9:30 in New York.
  correct(tab, [("Reply", utc(monday, 15, 30))])
  expect account(tab, :reply) == [
    "took 2h 30m",
    "Replied on Mon, Mar 1, 9:30 AM, as promised.",
    "The 4h miss of Mon, Mar 1, 11:00 AM was withdrawn on Mon, Mar 1, 1:00 PM: “Phoned”",
  ]
}
