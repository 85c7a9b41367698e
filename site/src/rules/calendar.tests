import ./helpers { friday, monday, office, sunday, tuesday, utc, wednesday }
import ./minutes { Shift }

const far_off = (monday + 100) * 1440

test "the opening minute is open, and the closing minute isn't" {
  expect office().status_at(utc(monday, 8, 59)) == :closed
  expect office().status_at(utc(monday, 9)) == :open
  expect office().status_at(utc(monday, 16, 59)) == :open
  expect office().status_at(utc(monday, 17)) == :closed
  expect office().status_at(utc(sunday, 12)) == :closed
}

test "working time skips a weekend" {
  expect office().after_working(utc(friday, 16), 150, far_off) == utc(monday + 7, 10, 30)
  expect office().next_change(utc(friday, 16), far_off) == utc(friday, 17)
  expect office().next_change(utc(friday, 17), far_off) == utc(monday + 7, 9)
}

test "working time skips a holiday" {
  calendar = Calendar { ..office(), hours: nine_to_five([Holiday { day: tuesday, name: "Fair" }]) }
  expect calendar.status_at(utc(tuesday, 12)) == :holiday("Fair")
  expect calendar.after_working(utc(monday, 16), 61, far_off) == utc(wednesday, 9, 1)
}

test "time that runs out at closing ends then, and not the next morning" {
  expect office().after_working(utc(monday, 3), 480, far_off) == utc(monday, 17)
}

test "a desk that never opens uses no time" {
  week = List.filled(7, DayHours { is_open: false, opens: 0, closes: 1440 })
  calendar = Calendar { hours: Hours { week, holidays: [] }, zone: Zone {} }
  expect calendar.after_working(utc(monday, 9), 1, far_off) is none
  expect calendar.next_change(utc(monday, 9), far_off) is none
}

test "opening hours follow the clocks when they go forward" {
  zone = Zone { first_offset: -300, shifts: [Shift { at: utc(sunday, 7), offset: -240 }] }
  calendar = Calendar { ..office(), zone }
  expect calendar.next_change(utc(friday, 0), far_off) == utc(friday, 14)
  expect calendar.next_change(utc(sunday, 0), far_off) == utc(monday + 7, 13)
}
