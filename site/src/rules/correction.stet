// Replies and moves that are logged after they happened, and the recount that they bring.
import ./columns { Column }
import ./eras { Calendars }
import ./history { Deed, Logged, TimedDeed }
import ./ledger { stretches_stay }
import ./minutes { Minute, day_length }
import ./promises { Goal }
import ./ticket { Ticket, misses_stay_on_record, withdrawn_by }
import ./timer { Miss }
import ./calendar { Calendar }

pub const max_backdating_days = 30

pub type LateDeed = reply | move(Column)

pub data LateEntry { at: Minute, deed: LateDeed }

pub data Correction { entries: List<LateEntry>, reason: Text }

pub type TimeFault = in_future | too_long_ago | before_arrival | before_baseline

pub type Refusal = saved_ahead | no_entries | no_reason | bad_time(index: Size, fault: TimeFault)

fn time_fault(ticket: Ticket, at: Minute, now: Minute) -> TimeFault? {
  if at > now { return :in_future }
  if at < ticket.received_at() { return :before_arrival }
  if now - at > max_backdating_days * day_length { return :too_long_ago }
  if at < ticket.baseline.at { return :before_baseline }
  none
}

pub spec fn are_in_range(ticket: Ticket, entries: [LateEntry], now: Minute) -> Bool {
  every entry in entries {
    ticket.received_at() <= ticket.baseline.at <= entry.at <= now and now - entry.at <= 30 * 24 * 60
  }
}

// The first entry whose time a ticket can't take.
pub fn bad_entry(ticket: Ticket, entries: [LateEntry], now: Minute) -> Refusal? {
  claim (result is none) == are_in_range(ticket, entries, now)

  for index, entry in entries {
    if time_fault(ticket, entry.at, now) is some(fault) { return :bad_time(index, fault) }
  }

  none
}

pub fn Correction.refusal(self, ticket: Ticket, now: Minute) -> Refusal? {
  claim (result is none)
    == (ticket.as_of() <= now
      and @entries.size >= 1
      and are_in_range(ticket, @entries, now)
      and not @reason.is_blank())

  if ticket.as_of() > now { return :saved_ahead }
  if @entries.is_empty() { return :no_entries }
  if bad_entry(ticket, @entries, now) is some(refusal) { return refusal }
  if @reason.is_blank() { return :no_reason }
  none
}

fn LateEntry.timed(self, logged: Logged) -> TimedDeed {
  deed: Deed = match @deed {
    :reply => :reply
    :move(to) => :move(to)
  }

  TimedDeed { at: @at, deed, logged }
}

// The sort is stable, so within a minute the entries follow what's there, in the order listed.
fn interleaved(deeds: [TimedDeed], added: [TimedDeed]) -> List<TimedDeed> {
  claim is_permutation(result, deeds + added)
  claim every i in 1..result.size { result[i - 1].at <= result[i].at }

  (deeds + added).sorted_by(it => it.at)
}

// Does each deed at its time, as if it had been logged then, and goes on to `now`.
fn replayed(start: Ticket, deeds: [TimedDeed], now: Minute, calendars: Calendars) -> Ticket {
  claim result.id == start.id and result.details == start.details
  claim result.baseline == start.baseline and result.withdrawals == start.withdrawals
  claim stretches_stay(start.reply.ledger, result.reply.ledger)
  claim stretches_stay(start.solution.ledger, result.solution.ledger)
  claim if deeds.is_empty() and calendars.past.is_empty() {
    result == start.at(now, calendars.present)
  }

  claim result.as_of() >= now
  claim if start.as_of() <= now and every done in deeds { done.at <= now } { result.as_of() == now }

  var ticket = start
  for done in deeds {
    calendars.catch_up(edit ticket, done.at)
    ticket.enter(done.deed, done.logged)
  }

  calendars.catch_up(edit ticket, now)
  ticket
}

// A new ticket, from its arrival up to now. It has no record yet, so there's no miss to withdraw.
pub fn backdated(
  received: Ticket,
  entries: [LateEntry],
  now: Minute,
  calendar: Calendar,
) -> Ticket {
  claim result.id == received.id and result.withdrawals == received.withdrawals
  claim result.received_at() == received.received_at() and result.as_of() >= now
  claim if entries.is_empty() { result == received.at(now, calendar) }

  added = entries.map(it => it.timed(Logged { at: now, reason: none }))
  replayed(received, interleaved([], added), now, Calendars { past: [], present: calendar })
}

// The outcome for a ticket that has been brought up to now, and doesn't refuse this.
pub fn Correction.applied_to(self, ticket: Ticket, calendars: Calendars) -> Ticket {
  claim misses_stay_on_record(ticket, result)
  claim result.withdrawals
    == ticket.withdrawals
      + withdrawn_by(ticket, result, :reply, @reason)
      + withdrawn_by(ticket, result, :solution, @reason)
  claim result.details == ticket.details and result.baseline == ticket.baseline

  // No minute is gained or lost.
  claim result.received_at() == ticket.received_at() and result.as_of() >= ticket.as_of()
  claim if are_in_range(ticket, @entries, ticket.as_of()) { result.as_of() == ticket.as_of() }

  // What came before the baseline stays as it is.
  claim stretches_stay(ticket.rewound().reply.ledger, result.reply.ledger)
  claim stretches_stay(ticket.rewound().solution.ledger, result.solution.ledger)

  now = ticket.as_of()
  added = @entries.map(it => it.timed(Logged { at: now, reason: @reason }))
  var corrected = replayed(ticket.rewound(), interleaved(ticket.deeds(), added), now, calendars)
  corrected.withdraw_misses_of(ticket, @reason)
  corrected
}

// What a correction does to one clock's standing miss.
pub data MissChange { goal: Goal, withdrawn: Miss?, gained: Miss? }

pub fn miss_changes(before: Ticket, after: Ticket) -> List<MissChange> {
  Goal.all
    .map(goal => MissChange {
      goal,
      withdrawn: before.timer(goal).miss,
      gained: after.timer(goal).miss,
    })
    .filter(change => change.withdrawn != change.gained)
}
