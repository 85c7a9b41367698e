import ./helpers { monday, sunday, utc }
import ./queue { time_left }

test "the sample has the same times left, whenever it's opened" {
  now = each(utc(monday, 9), utc(monday, 14, 7), utc(sunday, 3))
  desk = sample_desk("UTC", Zone {}, now)
  calendar = desk.calendar(Zone {})
  expect desk.tickets.map(ticket => time_left(ticket.at(now, calendar)))
    == [1600, 170, -60, 860, -40, 145, 780, 35, 330, 130, 445, 48]
}
