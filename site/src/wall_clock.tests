import messages
import ./rules/helpers { friday, monday, tuesday, utc }

with Intl = messages.English {}

test "spans are in hours and minutes" {
  expect [0, 59, 60, 1501].map(span) == ["0m", "59m", "1h", "25h 1m"]
}

test "days are named by the desk's zone" {
  wall = WallClock { zone: Zone { first_offset: -300 }, today: monday }
  expect wall.brief(utc(tuesday, 4, 59)) == "today 11:59 PM"
  expect wall.brief(utc(tuesday, 5)) == "tomorrow 12:00 AM"
  expect wall.brief(utc(friday, 14)) == "Fri 9:00 AM"
  expect wall.brief(utc(friday - 7, 14)) == "Fri, Feb 26, 9:00 AM"
  expect wall.brief(utc(monday - 365, 14)) == "Mar 1, 2026, 9:00 AM"
}
