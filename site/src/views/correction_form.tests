import test_tabs { BrowserTab, css, open_tab, role, wait }
import ../device { Device }
import ../rules/helpers as days { monday, tuesday, utc, wednesday }
import ./helpers { FakeDevice, add_ticket, correct, open_own_desk, propose, set_clock }

with test_tabs
with Device = FakeDevice {}

fn open_ticket(priority: Str) -> BrowserTab {
  tab = open_own_desk()
  add_ticket(tab, "Printer", priority)
  tab.click("Printer")
  tab
}

fn press(tab: BrowserTab, buttons: [Str]) {
  for button in buttons { tab.click(role(:button, button)) }
}

// Checks the opened card, and again after a reload.
fn also_reloaded(tab: BrowserTab, check: fn()) {
  check()
  tab.reload()
  tab.click("Printer")
  check()
}

fn account(tab: BrowserTab, goal: Goal) -> List<Text> {
  tab.texts(css("#account-{goal.name} :is(strong, .miss, .withdrawn)"))
}

fn column_and_priority(tab: BrowserTab) -> List<Text> {
  tab.texts(css(".choices [aria-pressed=true]"))
}

fn question(tab: BrowserTab) -> Text { tab.texts(css("dialog.confirm p")).join(" ") }

test "a phoned reply withdraws its miss, once that's agreed to" {
  set_time_limit(120s)
  tab = open_ticket("High")
  set_clock(utc(monday, 17, 10))
  wait(10s)
  saved = tab.stored(:unsent, "desk")
  propose(tab, [("Reply", utc(monday, 9, 20))])
  expect question(tab)
    == [
      "First reply",
      "Before: Missed, 6h over (8h counted, 10m excused)",
      "After: Kept, took 20m (20m counted, 7h 50m excused)",
      "Solution",
      "Before: Still owed, 0m left (8h counted, 10m excused)",
      "After: Still owed, 0m left (8h counted, 10m excused)",
      "First reply: the 2h miss of Mon, Mar 1, 11:00 AM would be withdrawn.",
      "The ticket would be in New, with high priority. A correction can't be undone.",
    ].join(" ")

  tab.click("Go back")
  expect tab.stored(:unsent, "desk") == saved
  expect ["Entry 1", "Time of entry 1", "Reason"].map(it => tab.value(it))
    == ["", "2027-03-01T09:20", "Phoned"]

  press(tab, ["Review correction", "Save correction"])
  expect not tab.is_visible("Reason") and not tab.is_visible("Undo")
  also_reloaded(tab, () => {
    expect account(tab, :reply) == [
      "took 20m",
      "The 2h miss of Mon, Mar 1, 11:00 AM was withdrawn on Mon, Mar 1, 5:10 PM: “Phoned”",
    ]
    expect tab.texts(css(".sum"))[0] == "20m counted + 7h 50m excused = 8h 10m old"
    expect tab.texts(css(".ticket .badge")) == ["High", "Withdrawn reply miss"]
    expect tab.texts(css(".history li"))[1]
      == "Mon, Mar 1, 9:20 AM First reply sent Logged on Mon, Mar 1, 5:10 PM: “Phoned”"
  })
}

test "a reply for the last moment is kept, and one for a minute later leaves the miss standing" {
  late_by = each(0, 1)
  tab = open_ticket("High")
  set_clock(utc(monday, 17, 10))
  correct(tab, [("Reply", utc(monday, 11, late_by))])
  expected: List<List<Text>> = [
    [
      "took 2h",
      "The 2h miss of Mon, Mar 1, 11:00 AM was withdrawn on Mon, Mar 1, 5:10 PM: “Phoned”",
    ],
    ["took 2h 1m", "The 2h promise was missed on Mon, Mar 1, 11:00 AM."],
  ]
  also_reloaded(tab, () => { expect account(tab, :reply) == expected[late_by] })
}
