import json
import test_tabs { BrowserTab, css, open_blank_tab, open_tab, wait }
import ../device { Device }
import ../rules/helpers as days { desk_of_cases, monday, utc }
import ./helpers { FakeDevice, add_ticket, open_own_desk, set_clock }

with test_tabs

fn move_by_keys(tab: BrowserTab, subject: Str, keys: [Str]) {
  tab.press_in("Move {subject}", "space")
  for key in keys { tab.press(key) }
}

test "logging a reply stops that clock, and the card sinks" {
  tab = open_tab("/")
  tab.click("Log reply to #108")
  wait(5m)
  expect tab.texts(css("#lane-new strong")) == ["43m left", "7h 20m left", "12h 30m left"]
  expect tab.texts(css("#ticket-108 .other")) == ["First reply took 3h 25m"]
}

test "a slip into Solved can be undone, along with the reply that it implied" {
  tab = open_tab("/")
  tab.drag(css("#ticket-108"), css("#lane-solved .cards"))
  expect tab.has_text(css(".toast"), "#108 is solved. That counts as its first reply.")
  tab.click("+15m")
  tab.click("Undo")
  expect tab.texts(css("#lane-new #ticket-108 .pressing")) == ["First reply 20m left"]
}

test "Undo doesn't erase what another tab has done since" {
  first = open_tab("/")
  second = open_tab("/")
  first.click("Log reply to #108")
  second.drag(css("#ticket-108"), css("#lane-solved .cards"))
  first.click("Undo")
  expect first.has_text(css(".toast"), "can't be undone")
    and first.is_visible(css("#lane-solved #ticket-108"))
}

test "Undo doesn't let a new holiday excuse an hour that came before it" {
  tab = open_tab("/")
  tab.click("Log reply to #108")
  tab.click("+1h")
  tab.click("Hours & promises")
  tab.type("Date", "2027-03-01")
  tab.type("Name", "Snow")
  tab.click("Add holiday")
  tab.click("Undo")
  expect tab.has_text(css(".toast"), "can't be undone, since the hours or holidays have changed")

  // A slip that comes after the holiday can be undone as usual.
  tab.click("Board")
  tab.click("Log reply to #111")
  tab.click("+1h")
  tab.click("Undo")
  expect tab.texts(css("#ticket-111 .pressing")) == ["First reply 6h 25m left"]
}

test "Undo isn't offered on the other desk" {
  tab = open_tab("/")
  tab.click("Log reply to #108")
  expect tab.is_visible("Undo")
  tab.click("My desk")
  expect not tab.is_visible("Undo")
}

test "the keys move a card, Escape puts it back, and it can't jump the queue" {
  tab = open_tab("/")
  move_by_keys(tab, "Card payments are failing", ["right", "escape"])
  move_by_keys(tab, "Card payments are failing", ["up", "space"])
  expect tab.texts(css("#lane-new strong")) == ["35m left", "48m left", "7h 25m left"]
  move_by_keys(tab, "Card payments are failing", ["right", "space"])
  expect tab.texts(css("#lane-working h3"))[0] == "Card payments are failing"
}

test "a search finds a subject, a customer or a number" {
  tab = open_tab("/")
  for typed in ["DISCOUNT", " kestrel ", "#108"] {
    tab.type("Find a ticket", typed)
    expect tab.texts(css(".ticket h3")) == ["Discount code is refused"]
  }
}

test "the summary counts running tickets that are late or nearly so" {
  tab = open_tab("/")
  expect tab.texts(css(".summary li")) == ["1 out of time", "2 with an hour or less", "2 paused"]
  tab.click("+1h")
  tab.click("+15m")
  expect tab.texts(css(".summary li")) == ["3 out of time", "1 with an hour or less", "2 paused"]
}

test "older solved tickets are folded away" {
  tab = open_own_desk()
  tab.resize(1280, 1600)
  for id in 101..=106 {
    add_ticket(tab, "Case {id}")
    tab.drag(css("#ticket-{id}"), css("#lane-solved .cards"))
  }

  expect tab.count(css(".ticket")) == 5 and tab.texts(css("#lane-solved .count")) == ["6"]
  expect tab.texts(css(".ticket h3"))[0] == "Case 106"
  tab.click("Show older")
  expect tab.count(css(".ticket")) == 6
}

test "a double click doesn't log a reply for the card that rises under the pointer" {
  tab = open_tab("/")
  tab.resize(1600, 900)
  tab.double_click("Log reply to #108")
  expect tab.is_visible("Log reply to #112") and not tab.is_visible("Log reply to #108")
  expect tab.count(css("dialog")) == 0
}

test "a card that's held over the customer's column keeps running, and Escape puts it back" {
  tab = open_tab("/")
  tab.set_frame_rate(4)
  tab.point_at(css("#ticket-108"), 60.0, 50.0)
  tab.pointer_down()
  tab.point_at(css("#lane-customer"), 60.0, 200.0)
  wait(1m)
  tab.press("escape")
  tab.pointer_up()
  expect tab.texts(css("#lane-new #ticket-108 .pressing")) == ["First reply 34m left"]
}

test "a card's meter shows the share of its promise that's used" {
  tab = open_tab("/")
  for (id, share) in [(112, 0.2), (101, 0.33), (105, 1.0)] {
    [whole, used] =
      tab.bounding_boxes(css("#ticket-{id} :is(.meter, .meter div)")) else panic("no meter")
    expect (used.width / whole.width - share).abs() < 0.01
  }
}

test "a ticket is due soon from exactly an hour" {
  tab = open_own_desk()
  add_ticket(tab, "Printer", "High")
  wait(59m)
  expect tab.texts(css(".summary b")) == ["0", "0", "0"]
  wait(1m)
  expect tab.texts(css(".summary b")) == ["0", "1", "0"]
}

test "a long subject is cut to three lines on its card, and is whole once that's opened" {
  set_time_limit(120s)
  subject = "{each("Printer jams ", "W").repeat(100)}again"
  tab = open_own_desk()
  for text in ["Printer", subject] { add_ticket(tab, text) }
  heights = tab.bounding_boxes(css(".ticket h3 span")).map(it => it.height)
  expect 2.9 < heights[1] / heights[0] < 3.1
  tab.click(subject)
  expect tab.texts(css("dialog h2")) == [subject]
}

type Pointer = mouse | finger

// Drags a card, and lets go at a point that's measured from the target's top left corner.
fn Pointer.drag(self, tab: BrowserTab, id: Int, target: Str, x: F64, y: F64) {
  card = css("#ticket-{id}")
  match self {
    :mouse => {
      tab.point_at(card, 20.0, 50.0)
      tab.pointer_down()
      tab.point_at(target, x, y)
      tab.pointer_up()
    }
    :finger => {
      tab.finger_down(card, 20.0, 50.0)
      wait(1s)
      tab.finger_move(target, x, y)
      tab.finger_up()
    }
  }

  wait(1s)
}

test "a card that's let go outside the board goes back" with Device = FakeDevice {} {
  set_time_limit(120s)
  tab = open_own_desk()
  tab.resize(1280, 1200)
  for subject in ["Printer", "Scanner"] { add_ticket(tab, subject) }
  saved = tab.stored(:unsent, "desk")
  Pointer.mouse.drag(tab, 101, "New ticket", 40.0, 15.0)
  Pointer.mouse.drag(tab, 101, css("#lane-customer"), 100.0, 700.0)
  expect tab.texts(css("#lane-new h3")) == ["Printer", "Scanner"]
  expect tab.stored(:unsent, "desk") == saved and tab.count(css("dialog")) == 0
  set_clock(utc(monday, 13, 1))
  expect tab.texts(css("#ticket-101 .danger")) == ["Missed reply"]

  Pointer.mouse.drag(tab, 102, css("#lane-working h2"), 20.0, 10.0)
  expect tab.texts(css("#lane-working h3")) == ["Scanner"]
  Pointer.mouse.drag(tab, 102, css("#lane-solved"), 100.0, 250.0)
  expect tab.texts(css("#lane-solved h3")) == ["Scanner"]
}

// Six tickets are solved, so "Show older" is drawn. The rest are in New, with #107 on top.
fn open_busy_board(new_count: Int) -> BrowserTab {
  desk = desk_of_cases(solved_count: 6, new_count: new_count)
  tab = open_blank_tab()
  tab.add_touch_screen()
  tab.set_frame_rate(10)
  tab.visit("/")
  tab.store(:unsent, "desk", json.encode(desk))
  tab.click("My desk")
  tab
}

// Drags #107 to a point of the page, and returns the column that this put it in, if it moved.
fn Pointer.try_drop(self, tab: BrowserTab, x: F64, y: F64) -> Column? {
  saved = tab.stored(:unsent, "desk")
  @drag(tab, 107, css("html"), x, y)
  column = Column.all.first_where(it => tab.count(css("#lane-{it.name} #ticket-107")) == 1)
  if column != :new { tab.click("Undo") }
  expect tab.stored(:unsent, "desk") == saved and tab.count(css("dialog")) == 0
  if column == :new { none } else { column }
}

// With one new ticket the card's gap would make the board taller, and with seven, shorter.
test "a drop goes to the column that it's in, right up to the edges, and otherwise nowhere"
    with Device = FakeDevice {} {
  set_time_limit(120s)
  (pointer, new_count) = (each(Pointer.all), each(1, 7))
  tab = open_busy_board(new_count)
  tab.resize(1280, 1900)
  lanes = tab.bounding_boxes(css(".lane"))
  for index, lane in lanes {
    column = if index == 0 { none } else { some(Column.all[index]) }
    for x in [lane.x + 2.0, lane.x + lane.width - 2.0] {
      (top, bottom) = (lane.y, lane.y + lane.height)
      for y in [top + 2.0, bottom - 2.0] { expect pointer.try_drop(tab, x, y) == column }
      for y in [top - 2.0, bottom + 2.0] { expect pointer.try_drop(tab, x, y) is none }
    }
  }

  expect pointer.try_drop(tab, lanes[4].x + lanes[4].width + 2.0, lanes[4].y + 200.0) is none
}

test "a column that's scrolled out of sight takes no drop" with Device = FakeDevice {} {
  set_time_limit(120s)
  pointer = each(Pointer.all)
  tab = open_busy_board(1)
  tab.resize(600, 900)
  board = tab.bounding_box(css(".board"))
  expect pointer.try_drop(tab, board.x + board.width + 2.0, board.y + 100.0) is none
}

test "the keys and taps still move a card, even after a drag that ended outside" {
  set_time_limit(120s)
  tab = open_busy_board(1)
  tab.resize(1280, 1900)
  expect Pointer.mouse.try_drop(tab, 100.0, 20.0) is none
  move_by_keys(tab, "Case 107", ["right", "space"])
  expect tab.texts(css("#lane-working h3")) == ["Case 107"]

  Pointer.finger.drag(tab, 107, css("html"), 1100.0, 20.0)
  expect tab.is_visible("#107 stays in Working.")
  tab.tap("Move Case 107")
  tab.tap(css("#lane-colleague .cards"))
  expect tab.texts(css("#lane-colleague h3")) == ["Case 107"]
}
