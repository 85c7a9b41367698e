import ./calendar { Holiday }
import ./desk { Change, Desk }
import ./helpers { add_printer, desk_after, monday, printer, utc }
import ./minutes { Zone }

const arrival = add_printer(:normal)
const snow: Change = :add_holiday(Holiday { day: monday, name: "Snow" })

// Makes each change at its hour on Monday, and then counts each ticket's hours afresh up to five.
fn recounted_hours(changes: [(Int, Change)]) -> List<Int> {
  desk = desk_after(changes)
  calendars = json.decode<Desk>(json.encode(desk)).calendars(Zone {})

  desk.tickets.map(ticket => {
    var again = Ticket(ticket.id, printer, :normal, desk.promises, ticket.received_at())
    calendars.catch_up(edit again, utc(monday, 17))
    expect again == ticket.at(utc(monday, 17), calendars.present)
    again.solution.ledger.counted / 60
  })
}

test "a holiday that was dropped still excuses its hours, but not for a ticket added since" {
  expect recounted_hours([(9, arrival), (12, snow), (14, :remove_holiday(monday)), (14, arrival)])
    == [6, 8]
}

test "backdated time keeps the holiday that it was added under" {
  expect recounted_hours([(12, snow), (13, arrival), (14, :remove_holiday(monday))]) == [3]
}

test "a ticket that's ahead of the clock keeps the old hours up to its saved time" {
  expect recounted_hours([(15, arrival), (10, arrival), (11, snow)]) == [6, 2]
}
