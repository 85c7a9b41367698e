import json
import test_tabs { BrowserTab, css, open_tab, role, wait }
import ../desks { Mode, Practice }
import ../device { Device }
import ../rules/desk { Desk }
import ../rules/helpers { monday, utc }
import ../rules/minutes { Minute }
import ../rules/promises { Goal }

with Device = FakeDevice {}

// A device whose clock shows whatever minute the test has set, however long the test waits.
pub shared type FakeDevice { pub minute: Minute = utc(monday, 9) }

pub FakeDevice is Device {
  fn now(self) -> Moment { Moment.epoch() + 1m * @minute }
}

// Sets the clock of the test's own FakeDevice, and waits for the page's next tick.
pub fn set_clock(at: Minute) {
  Device.minute = at
  wait(1m)
}

// An empty desk, on Monday, March 1, 2027 at 9:00.
pub fn open_own_desk() -> BrowserTab {
  tab = open_tab("/")
  tab.click("My desk")
  tab
}

// Presses each button, or screen's tab, in turn. A column or a heading may have the same words.
pub fn press(tab: BrowserTab, labels: [Str]) {
  for label in labels {
    is_screen = label is "Board" | "Record" | "Hours & promises"
    tab.click(role(if is_screen { :tab } else { :button }, label))
  }
}

pub fn fill_ticket(tab: BrowserTab, subject: Str, priority: Str = "Normal") {
  tab.click("New ticket")
  tab.type("Subject", subject)
  tab.type("Customer", "Ann")
  tab.type(css("#new-priority"), priority)
}

pub fn add_ticket(tab: BrowserTab, subject: Str, priority: Str = "Normal") {
  fill_ticket(tab, subject, priority)
  tab.click("Start the clocks")
}

pub fn open_desk_with(subjects: [Str], priority: Str = "Normal") -> BrowserTab {
  tab = open_own_desk()
  for subject in subjects { add_ticket(tab, subject, priority) }
  tab
}

// A minute as it's typed on a device in UTC.
pub fn typed(at: Minute) -> Text { "{Moment.epoch() + 1m * at}".first_bytes(16) }

// Fills a row for each entry, which is "Reply" or a column's title, adding rows as needed.
pub fn list_entries(tab: BrowserTab, entries: [(Str, Minute)]) {
  for index, (what, at) in entries {
    if tab.count(css(".entry")) <= index { tab.click("Add an entry") }
    tab.type("Entry {index + 1}", what)
    tab.type("Time of entry {index + 1}", typed(at))
  }
}

// Sends a correction of the ticket that's open, as far as the question.
pub fn propose(tab: BrowserTab, entries: [(Str, Minute)], reason: Str = "Phoned") {
  tab.click("Happened earlier?")
  list_entries(tab, entries)
  tab.type("Reason", reason)
  tab.click("Review correction")
}

pub fn correct(tab: BrowserTab, entries: [(Str, Minute)]) {
  propose(tab, entries)
  tab.click("Save correction")
}

// Takes steps in another tab, whose saves `tab` doesn't hear of, as if it had been frozen.
pub fn unheard_by(tab: BrowserTab, steps: fn(BrowserTab)) {
  other = open_tab("/", browser: "other")
  other.store(:unsent, "desk", tab.stored(:unsent, "desk"))
  steps(other)
  tab.store(:unsent, "desk", other.stored(:unsent, "desk"), is_heard: false)
  tab.store(:local, "practice", other.stored(:local, "practice"), is_heard: false)
}

pub fn delete_ticket(tab: BrowserTab, subject: Str) {
  press(tab, [subject, "Delete ticket", "Delete it"])
}

pub fn numbers(tab: BrowserTab) -> List<Text> {
  tab.texts(css(".ticket .who")).map(it => "{it.cut(' ').0}").sorted()
}

pub fn is_card_open(tab: BrowserTab) -> Bool { tab.is_visible(css(".ticket-dialog")) }

pub fn is_kept_for_miss(tab: BrowserTab, id: Int) -> Bool {
  refusal = "#{id} can't be deleted, since it has a miss. A missed promise stays on record, even once it's withdrawn."
  tab.is_visible(refusal) and question(tab).is_empty() and tab.is_visible(css("#ticket-{id}"))
}

pub fn has_clock_warning(tab: BrowserTab) -> Bool {
  tab.has_text(css("main"), "Check this device's clock")
}

// The title and the text of the question that's up, or nothing.
pub fn question(tab: BrowserTab) -> List<Text> { tab.texts(css("dialog.confirm :is(h2, p)")) }

// What the opened card says of one clock: its time, its outlook, and any misses.
pub fn account(tab: BrowserTab, goal: Goal) -> List<Text> {
  tab.texts(css("#account-{goal.name} :is(strong, .outlook, .miss, .withdrawn)"))
}

// Checks the page, and again after a reload. A card that was open is opened again.
pub fn also_reloaded(tab: BrowserTab, check: fn()) {
  opened = tab.texts(css(".ticket-dialog .heading h2"))
  check()
  tab.reload()
  for subject in opened { tab.click(subject) }
  check()
}

pub fn saved_desk(tab: BrowserTab, which: Mode = :own) -> Desk {
  match which {
    :own => json.decode<Desk>(tab.stored(:unsent, "desk") else "")
    :practice => json.decode<Practice>(tab.stored(:local, "practice") else "").desk
  }
}

pub fn all_saved(tab: BrowserTab) -> Text {
  own = tab.stored_keys(:unsent).filter_map(key => tab.stored(:unsent, key))
  (own + tab.stored_keys(:local).filter_map(key => tab.stored(:local, key))).join("\n")
}

// Fills Chromium's own storage, which then takes a save only if that's no longer than the last.
// A test can't see the 160 or so characters that Stet keeps, so a few dozen may be left.
pub fn fill_storage(tab: BrowserTab) {
  keys = tab.stored_keys(:local) + tab.stored_keys(:unsent)
  used = all_saved(tab).utf16_size() + keys.sum(key => key.size)
  tab.store(:local, "filler", "x".repeat(5 * 1024 * 1024 - used - 200))
}

pub fn make_room(tab: BrowserTab) { tab.store(:local, "filler", none) }
