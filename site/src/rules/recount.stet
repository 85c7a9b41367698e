// Does a ticket's deeds again. The claims say what that comes to, a minute at a time.
import ./columns { Column }
import ./eras { Calendars, open_minutes, was_open }
import ./history { TimedDeed }
import ./ledger { stretches_stay }
import ./minutes { Minute }
import ./promises { Goal }
import ./ticket { Ticket, is_a_reply }

part proofs/recount

// A move holds until the next one.
pub spec fn column_during(start: Ticket, deeds: [TimedDeed], minute: Minute) -> Column {
  decreases deeds.size

  last = deeds.last() else return start.column
  if last.at <= minute and last.deed is :move(to) { return to }
  column_during(start, deeds[..deeds.size - 1], minute)
}

// The earliest reply is the first, including a move that counts as one.
pub spec fn first_reply(start: Ticket, deeds: [TimedDeed]) -> Minute? {
  if start.replied_at is not none { return start.replied_at }
  deeds.first_where(done => is_a_reply(done.deed))?.at
}

spec fn runs_during(start: Ticket, deeds: [TimedDeed], goal: Goal, minute: Minute) -> Bool {
  match goal {
    :reply => start.replied_at is none
      and every done in deeds { minute < done.at or not is_a_reply(done.deed) }
    :solution => column_during(start, deeds, minute) is :new | :working | :colleague
  }
}

// Looks at every minute, and counts it if the desk was open and the clock should have been running.
spec fn minutes_due(
  start: Ticket,
  deeds: [TimedDeed],
  goal: Goal,
  calendars: Calendars,
  to: Minute,
) -> Int {
  decreases max(0, to - start.as_of())

  if to <= start.as_of() { return start.timer(goal).ledger.counted }
  counts = was_open(calendars, start.id, to - 1) and runs_during(start, deeds, goal, to - 1)
  minutes_due(start, deeds, goal, calendars, to - 1) + (if counts { 1 } else { 0 })
}

spec fn has_minutes_due(
  ticket: Ticket,
  start: Ticket,
  deeds: [TimedDeed],
  calendars: Calendars,
) -> Bool {
  ticket.reply.ledger.counted == minutes_due(start, deeds, :reply, calendars, ticket.as_of())
    and ticket.solution.ledger.counted
      == minutes_due(start, deeds, :solution, calendars, ticket.as_of())
}

// Whether a ticket's column, first reply and minutes are those that follow from these deeds.
pub spec fn follows_from(
  ticket: Ticket,
  start: Ticket,
  deeds: [TimedDeed],
  calendars: Calendars,
) -> Bool {
  ticket.column == column_during(start, deeds, ticket.as_of())
    and ticket.replied_at == first_reply(start, deeds)
    and has_minutes_due(ticket, start, deeds, calendars)
}

// Does each deed at its time, as if it had been logged then, and goes on to `now`.
pub fn replayed(start: Ticket, deeds: [TimedDeed], now: Minute, calendars: Calendars) -> Ticket {
  proved require start.as_of() <= now and every done in deeds { start.as_of() <= done.at <= now }
  proved require every later in 0..deeds.size {
    every i in 0..later { deeds[i].at <= deeds[later].at }
  }

  claim result.as_of() == now and follows_from(result, start, deeds, calendars)
  claim result.deeds() == start.deeds() + deeds
  claim result.id == start.id and result.details == start.details
  claim result.baseline == start.baseline and result.withdrawals == start.withdrawals
  claim stretches_stay(start.reply.ledger, result.reply.ledger)
  claim stretches_stay(start.solution.ledger, result.solution.ledger)
  claim if deeds.is_empty() and calendars.past.is_empty() {
    result == start.at(now, calendars.present)
  }

  var ticket = start
  for index, done in deeds {
    // The ticket stands at the last deed that was done.
    invariant ticket.as_of() == (if index == 0 { start.as_of() } else { deeds[index - 1].at })
    invariant ticket.column == last_column(start, deeds[..index])
    invariant ticket.replied_at == first_reply(start, deeds[..index])
    invariant ticket.id == start.id and has_minutes_due(ticket, start, deeds, calendars)

    proof counts_in_gap(start, deeds, index, calendars, ticket.as_of(), done.at)
    calendars.catch_up(edit ticket, done.at)
    ticket.enter(done.deed, done.logged)
  }

  proof counts_in_gap(start, deeds, deeds.size, calendars, ticket.as_of(), now)
  proof later_deeds_wait(start, deeds, deeds.size, now)
  calendars.catch_up(edit ticket, now)
  ticket
}
