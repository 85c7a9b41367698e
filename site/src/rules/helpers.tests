import ./calendar { Calendar, nine_to_five }
import ./desk { Change, Desk }
import ./minutes { Day, Minute, Zone }
import ./promises { Priority, usual_promises }
import ./ticket { Details, Ticket }

// The week of March 1, 2027, which is when a page test begins.
pub const monday = 20_878
pub const tuesday = monday + 1
pub const wednesday = monday + 2
pub const friday = monday + 4
pub const sunday = monday + 6

// An earlier Monday of that year.
pub const january_11 = monday - 49

pub fn utc(day: Day, hours: Int, minutes: Int = 0) -> Minute { day * 1440 + hours * 60 + minutes }

pub fn office() -> Calendar { Calendar { hours: nine_to_five(), zone: Zone {} } }

pub const printer = Details { subject: "Printer", customer: "Ann" }

// A ticket that has just arrived, at this hour on Monday.
pub fn printer_ticket(priority: Priority, hours: Int = 9, id: Int = 101) -> Ticket {
  Ticket(id, printer, priority, usual_promises(), utc(monday, hours))
}

// The change that adds such a ticket to a desk.
pub fn add_printer(priority: Priority, hours: Int = 9) -> Change {
  :add_ticket(printer, priority, utc(monday, hours), [])
}

// Makes each change to an empty desk, at its hour on Monday.
pub fn desk_after(changes: [(Int, Change)]) -> Desk {
  var desk = Desk("UTC", nine_to_five())
  for (hours, change) in changes { expect desk.apply(change, utc(monday, hours), Zone {}) }
  desk
}

// The same for a desk whose one ticket, #101, came on Monday at nine.
pub fn printer_desk(priority: Priority, changes: [(Int, Change)]) -> Desk {
  first: List<(Int, Change)> = [(9, add_printer(priority))]
  desk_after(first + changes)
}

// A desk with "Case 101" and so on, all from Monday at nine. The first few were solved at once.
pub fn desk_of_cases(solved_count: Int, new_count: Int) -> Desk {
  var changes = List<(Int, Change)>()
  for id in 101..101 + solved_count + new_count {
    details = Details { ..printer, subject: "Case {id}" }
    changes.push((9, :add_ticket(details, :normal, utc(monday, 9), [])))
    if id < 101 + solved_count { changes.push((9, :act(id, :move(:solved)))) }
  }

  desk_after(changes)
}
