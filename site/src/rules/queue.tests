import ./helpers { monday, office, printer_ticket, utc }
import ./promises { Priority, usual_promises }
import ./ticket { Action }

fn ticket(id: Int, priority: Priority, received: Int, acted: Int, action: Action) -> Ticket {
  var made = printer_ticket(priority, hours: received, id: id)
  made.catch_up(utc(monday, acted), office())
  made.act(action, usual_promises())
  made.at(utc(monday, 16, 30), office())
}

test "cards rise by time left, and not by priority or age" {
  tickets = [
    ticket(1, :normal, 9, 10, :reply),        // 8h 30m for a solution
    ticket(2, :high, 16, 16, :move(:new)),    // 1h 30m for a reply
    ticket(3, :low, 9, 9, :move(:new)),       // 30m for a reply
    ticket(4, :urgent, 16, 16, :move(:new)),  // 30m for a reply
    ticket(5, :normal, 12, 12, :move(:new)),  // 30m over
    ticket(6, :urgent, 9, 9, :move(:working)),
  ]
  expect cards_in(:new, tickets).map(it => it.id) == [5, 3, 4, 2, 1]
  expect cards_in(:customer, tickets).is_empty()
}

test "the ticket that was solved last is on top" {
  tickets = [ticket(1, :urgent, 9, 10, :move(:solved)), ticket(2, :low, 9, 11, :move(:solved))]
  expect cards_in(:solved, tickets).map(it => it.id) == [2, 1]
}
