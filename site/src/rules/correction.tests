import json
import ../old_desks/old_desks
import ./desk { Change, Desk }
import ./helpers { monday, office, printer_desk, tuesday, utc }
import ./minutes { Zone }
import ./promises { Promise, Promises }
import ./ticket { Withdrawal }

fn phoned(entries: [(Minute, LateDeed)]) -> Correction {
  Correction { entries: entries.map(((at, deed)) => LateEntry { at, deed }), reason: "Phoned" }
}

// Corrects the last ticket, agreeing to whatever that does, and returns it.
fn correct(edit desk: Desk, now: Minute, entries: [(Minute, LateDeed)]) -> Ticket {
  last = desk.tickets.size - 1
  before = desk.tickets[last].at(now, office())
  agreed = miss_changes(before, phoned(entries).applied_to(before, desk.calendars(Zone {})))
  expect desk.apply(:correct(before.id, phoned(entries), agreed), now, Zone {})
  desk.tickets[last]
}

test "a miss that was never saved is still withdrawn, and not lost" {
  var desk = printer_desk(:high, [])
  ticket = correct(edit desk, utc(monday, 12), [(utc(monday, 10), :reply)])
  miss = Miss { at: utc(monday, 11), allowed: 120 }
  expect ticket.reply.miss is none
  expect ticket.withdrawals
    == [Withdrawal { goal: :reply, miss, at: utc(monday, 12), reason: "Phoned" }]
}

test "a time is taken from the arrival up to now, and for just 30 days" {
  ticket = printer_desk(:low, []).tickets[0]
  arrival = utc(monday, 9)
  (at, now, fault) = each(
    (0, 0, none),
    (60, 60, none),
    (0, 43_200, none),
    (-1, 60, some(TimeFault.before_arrival)),
    (61, 60, some(TimeFault.in_future)),
    (0, 43_201, some(TimeFault.too_long_ago)),
  )
  correction = phoned([(arrival + now, :reply), (arrival + at, :reply)])
  expect correction.refusal(ticket, arrival + now) == fault.map(it => Refusal.bad_time(1, it))
}

test "a correction needs an entry, a reason, and a ticket that isn't ahead of the clock" {
  ticket = printer_desk(:low, [(11, :act(101, :move(:solved)))]).tickets[0]
  correction = phoned([(utc(monday, 10), :reply)])
  expect correction.refusal(ticket, utc(monday, 10, 59)) == :saved_ahead
  expect phoned([]).refusal(ticket, utc(monday, 11)) == :no_entries
  blank = Correction { ..correction, reason: each("", " \t", "\u{a0}\u{3000}") }
  expect blank.refusal(ticket, utc(monday, 11)) == :no_reason
}

test "a correction is refused if it would change a miss that wasn't agreed to" {
  var desk = printer_desk(:high, [])
  change: Change = :correct(101, phoned([(utc(monday, 10), :reply)]), [])
  late_by = each(0, 1)
  expect desk.apply(change, utc(monday, 11, late_by), Zone {}) == (late_by == 0)
  expect desk.tickets[0].withdrawals.is_empty()
}

test "a move that did nothing takes effect once an earlier one is entered" {
  var desk = printer_desk(:low, [(12, :act(101, :move(:working)))])
  first = correct(edit desk, utc(monday, 13), [(utc(monday, 10), :move(:working))])
  expect first.history.last()?.what == :idle(:move(:working))
  second = correct(edit desk, utc(monday, 13), [(utc(monday, 11), :move(:customer))])
  expect (second.column, second.solution.ledger.counted) == (:working, 180)
}

test "a priority change does nothing in Solved, and keeps its promises for when it's out again" {
  brisk = Promises { by_priority: List.filled(4, Promise { reply: 5, solution: 10 }) }
  var desk = printer_desk(:low, [(12, :act(101, :prioritize(:high))), (13, :set_promises(brisk))])
  solved = correct(edit desk, utc(monday, 14), [(utc(monday, 10), :move(:solved))])
  expect (solved.priority, Int(solved.solution.allowed)) == (:low, 2400)
  reopened = correct(edit desk, utc(monday, 14), [(utc(monday, 11), :move(:working))])
  expect (reopened.priority, Int(reopened.solution.allowed)) == (:high, 480)
}

test "a priority change keeps its promises, even if the ticket turns out to have had that priority" {
  longer = Promises { by_priority: List.filled(4, Promise { reply: 500, solution: 3000 }) }
  var desk = printer_desk(:low, [
    (11, :act(101, :prioritize(:normal))),
    (12, :set_promises(longer)),
    (13, :act(101, :prioritize(:low))),
  ])
  ticket = correct(edit desk, utc(monday, 14), [
    (utc(monday, 10), :move(:solved)),
    (utc(monday, 12), :move(:new)),
  ])
  expect (ticket.priority, Int(ticket.solution.allowed)) == (:low, 3000)
}

test "a reply in the minute of a priority change follows it, so its miss stands" {
  var desk = printer_desk(:low, [(12, :act(101, :prioritize(:urgent)))])
  ticket = correct(edit desk, utc(monday, 13), [(utc(monday, 12), :reply)])
  expect ticket.reply.miss == Miss { at: utc(monday, 12), allowed: 60 }
  expect ticket.withdrawals.is_empty()
}

test "a miss that an old desk saved at closing time stands through a recount" {
  var desk = json.decode<Desk>(old_desks.before_owed_overnight)
  ticket = correct(edit desk, utc(tuesday, 10), [(utc(monday, 17, 5), :reply)])
  expect ticket.reply.miss == Miss { at: utc(monday, 17), allowed: 480 }
  expect ticket.reply.ledger.counted == 480 and ticket.withdrawals.is_empty()
}
