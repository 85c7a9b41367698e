// Moving a card by mouse, finger or keys.
import json
import test_tabs { BrowserTab, css, open_blank_tab, open_tab, wait }
import ../device { Device }
import ../rules/columns { Column }
import ../rules/helpers as days { desk_of_cases, january_11, monday, utc }
import ./helpers {
  FakeDevice, add_ticket, all_saved, also_reloaded, delete_ticket, open_desk_with, open_own_desk,
  set_clock,
}

with test_tabs

fn move_by_keys(tab: BrowserTab, subject: Str, keys: [Str]) {
  tab.press_in("Move {subject}", "space")
  for key in keys { tab.press(key) }
}

test "a card that's dragged to the customer pauses, and one dragged to a colleague doesn't" {
  tab = open_tab("/")
  tab.drag(css("#ticket-110"), css("#lane-customer .cards"))
  tab.drag(css("#ticket-102"), css("#lane-colleague .cards"))
  wait(10m)
  expect tab.texts(css("#lane-customer #ticket-110 strong")) == ["2h 10m left"]
  expect tab.texts(css("#lane-colleague #ticket-102 strong")) == ["2h 40m left"]
}

test "a drag after a deletion moves the card that was dragged" with Device = FakeDevice {} {
  set_time_limit(120s)
  tab = open_desk_with(["Spam", "Printer", "Scanner"])
  delete_ticket(tab, "Spam")
  set_clock(utc(monday, 10))
  tab.drag(css("#ticket-103"), css("#lane-customer .cards"))
  set_clock(utc(monday, 11))
  also_reloaded(tab, () => {
    expect tab.texts(css("#lane-customer #ticket-103 .pressing")) == ["Solution 15h left"]
    expect tab.texts(css("#lane-new #ticket-102 .other")) == ["Solution 14h left"]
  })
}

test "the keys move a card, Escape puts it back, and it can't jump the queue" {
  tab = open_tab("/")
  move_by_keys(tab, "Card payments are failing", ["right", "escape"])
  move_by_keys(tab, "Card payments are failing", ["up", "space"])
  expect tab.texts(css("#lane-new strong")) == ["35m left", "48m left", "7h 25m left"]
  move_by_keys(tab, "Card payments are failing", ["right", "space"])
  expect tab.texts(css("#lane-working h3"))[0] == "Card payments are failing"
}

test "a card that's held over the customer's column keeps running, and Escape puts it back" {
  tab = open_tab("/")
  tab.set_frame_rate(4)
  tab.point_at(css("#ticket-108"), 60.0, 50.0)
  tab.pointer_down()
  tab.point_at(css("#lane-customer"), 60.0, 200.0)
  wait(1m)
  tab.press("escape")
  tab.pointer_up()
  expect tab.texts(css("#lane-new #ticket-108 .pressing")) == ["First reply 34m left"]
}

type Pointer = mouse | finger

// Drags a card, and lets go at a point that's measured from the target's top left corner.
fn Pointer.drag(self, tab: BrowserTab, id: Int, target: Str, x: F64, y: F64) {
  card = css("#ticket-{id}")
  match self {
    :mouse => {
      tab.point_at(card, 20.0, 50.0)
      tab.pointer_down()
      tab.point_at(target, x, y)
      tab.pointer_up()
    }
    :finger => {
      tab.finger_down(card, 20.0, 50.0)
      wait(1s)
      tab.finger_move(target, x, y)
      tab.finger_up()
    }
  }

  wait(1s)
}

test "a card that's let go outside the board goes back" with Device = FakeDevice {} {
  set_time_limit(120s)
  tab = open_own_desk()
  tab.resize(1280, 1200)
  for subject in ["Printer", "Scanner"] { add_ticket(tab, subject) }
  saved = tab.stored(:unsent, "desk")
  Pointer.mouse.drag(tab, 101, "New ticket", 40.0, 15.0)
  Pointer.mouse.drag(tab, 101, css("#lane-customer"), 100.0, 700.0)
  expect tab.texts(css("#lane-new h3")) == ["Printer", "Scanner"]
  expect tab.stored(:unsent, "desk") == saved and tab.count(css("dialog")) == 0
  set_clock(utc(monday, 13, 1))
  expect tab.texts(css("#ticket-101 .danger")) == ["Missed reply"]

  Pointer.mouse.drag(tab, 102, css("#lane-working h2"), 20.0, 10.0)
  expect tab.texts(css("#lane-working h3")) == ["Scanner"]
  Pointer.mouse.drag(tab, 102, css("#lane-solved"), 100.0, 250.0)
  expect tab.texts(css("#lane-solved h3")) == ["Scanner"]
}

// Six tickets are solved, so "Show older" is drawn. The rest are in New, with #107 on top.
fn open_busy_board(new_count: Int) -> BrowserTab {
  desk = desk_of_cases(solved_count: 6, new_count: new_count)
  tab = open_blank_tab()
  tab.add_touch_screen()
  tab.set_frame_rate(10)
  tab.visit("/")
  tab.store(:unsent, "desk", json.encode(desk))
  tab.click("My desk")
  tab
}

// Drags #107 to a point of the page, and returns the column that this put it in, if it moved.
fn Pointer.try_drop(self, tab: BrowserTab, x: F64, y: F64) -> Column? {
  saved = tab.stored(:unsent, "desk")
  @drag(tab, 107, css("html"), x, y)
  column = Column.all.first_where(it => tab.count(css("#lane-{it.name} #ticket-107")) == 1)
  if column != :new { tab.click("Undo") }
  expect tab.stored(:unsent, "desk") == saved and tab.count(css("dialog")) == 0
  if column == :new { none } else { column }
}

// With one new ticket the card's gap would make the board taller, and with seven, shorter.
test "a drop goes to the column that it's in, right up to the edges, and otherwise nowhere"
    with Device = FakeDevice {} {
  set_time_limit(120s)
  (pointer, new_count) = (each(Pointer.all), each(1, 7))
  tab = open_busy_board(new_count)
  tab.resize(1280, 1900)
  lanes = tab.bounding_boxes(css(".lane"))
  for index, lane in lanes {
    column = if index == 0 { none } else { some(Column.all[index]) }
    for x in [lane.x + 2.0, lane.x + lane.width - 2.0] {
      (top, bottom) = (lane.y, lane.y + lane.height)
      for y in [top + 2.0, bottom - 2.0] { expect pointer.try_drop(tab, x, y) == column }
      for y in [top - 2.0, bottom + 2.0] { expect pointer.try_drop(tab, x, y) is none }
    }
  }

  expect pointer.try_drop(tab, lanes[4].x + lanes[4].width + 2.0, lanes[4].y + 200.0) is none
}

test "a column that's scrolled out of sight takes no drop" with Device = FakeDevice {} {
  set_time_limit(120s)
  pointer = each(Pointer.all)
  tab = open_busy_board(1)
  tab.resize(600, 900)
  board = tab.bounding_box(css(".board"))
  expect pointer.try_drop(tab, board.x + board.width + 2.0, board.y + 100.0) is none
}

test "the keys and taps still move a card, even after a drag that ended outside" {
  set_time_limit(120s)
  tab = open_busy_board(1)
  tab.resize(1280, 1900)
  expect Pointer.mouse.try_drop(tab, 100.0, 20.0) is none
  move_by_keys(tab, "Case 107", ["right", "space"])
  expect tab.texts(css("#lane-working h3")) == ["Case 107"]

  Pointer.finger.drag(tab, 107, css("html"), 1100.0, 20.0)
  expect tab.is_visible("#107 stays in Working.")
  tab.tap("Move Case 107")
  tab.tap(css("#lane-colleague .cards"))
  expect tab.texts(css("#lane-colleague h3")) == ["Case 107"]
}

test "a drop in a card's own column saves nothing, and one between two goes to the nearer"
    with Device = FakeDevice { minute: utc(january_11, 9) } {
  set_time_limit(120s)
  tab = open_desk_with(["Printer", "Scanner", "Toner"])
  tab.resize(1280, 1400)
  saved = all_saved(tab)
  new = tab.bounding_box(css("#lane-new"))
  Pointer.mouse.drag(tab, 101, css("#lane-new"), 100.0, new.height - 10.0)
  expect tab.is_visible("Cards sort themselves within a column.") and all_saved(tab) == saved
  expect tab.texts(css("#lane-new h3")) == ["Printer", "Scanner", "Toner"]

  [_, working, colleague, ..] = tab.bounding_boxes(css(".lane")) else panic("too few columns")
  Pointer.mouse.drag(tab, 101, css("html"), working.x + working.width + 2.0, working.y + 150.0)
  Pointer.mouse.drag(tab, 102, css("html"), colleague.x - 2.0, colleague.y + 150.0)
  expect tab.texts(css("#lane-working h3")) == ["Printer"]
  expect tab.texts(css("#lane-colleague h3")) == ["Scanner"]
}
