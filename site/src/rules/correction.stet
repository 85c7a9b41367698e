// Replies and moves that are logged after they happened, and the recount that they bring.
import ./columns { Column }
import ./eras { Calendars }
import ./history { Deed, Logged, TimedDeed }
import ./ledger { stretches_stay }
import ./minutes { Minute, day_length }
import ./misses { misses_stay_on_record }
import ./promises { Goal }
import ./recount { follows_from, replayed }
import ./ticket { Ticket, withdrawn_by }
import ./timer { Miss }
import ./calendar { Calendar }

pub const max_backdating_days = 30

// history.stet says how this differs from a Deed.
pub type LateDeed = reply | move(Column)

pub data LateEntry { at: Minute, deed: LateDeed }

pub data Correction { entries: List<LateEntry>, reason: Text }

pub type TimeFault = in_future | too_long_ago | before_arrival | before_baseline

pub type Refusal = saved_ahead | no_entries | no_reason | bad_time(index: Size, fault: TimeFault)

fn time_fault(ticket: Ticket, at: Minute, now: Minute) -> TimeFault? {
  if at > now { return :in_future }
  if at < ticket.received_at() { return :before_arrival }
  if now - at > max_backdating_days * day_length { return :too_long_ago }
  if at < ticket.baseline.at { return :before_baseline }
  none
}

pub spec fn are_in_range(ticket: Ticket, entries: [LateEntry], now: Minute) -> Bool {
  every entry in entries {
    ticket.received_at() <= ticket.baseline.at <= entry.at <= now and now - entry.at <= 30 * 24 * 60
  }
}

// The first entry whose time a ticket can't take.
pub fn bad_entry(ticket: Ticket, entries: [LateEntry], now: Minute) -> Refusal? {
  claim (result is none) == are_in_range(ticket, entries, now)

  for index, entry in entries {
    if time_fault(ticket, entry.at, now) is some(fault) { return :bad_time(index, fault) }
  }

  none
}

pub fn Correction.refusal(self, ticket: Ticket, now: Minute) -> Refusal? {
  claim (result is none)
    == (ticket.as_of() <= now
      and @entries.size >= 1
      and are_in_range(ticket, @entries, now)
      and not @reason.is_blank())

  if ticket.as_of() > now { return :saved_ahead }
  if @entries.is_empty() { return :no_entries }
  if bad_entry(ticket, @entries, now) is some(refusal) { return refusal }
  if @reason.is_blank() { return :no_reason }
  none
}

fn timed(entries: [LateEntry], now: Minute, reason: Text?) -> List<TimedDeed> {
  entries.map(entry => {
    deed: Deed = if entry.deed is :move(to) { :move(to) } else { :reply }
    TimedDeed { at: entry.at, deed, logged: Logged { at: now, reason } }
  })
}

// The sort is stable, so within a minute the entries follow what's there, in the order listed.
fn interleaved(deeds: [TimedDeed], added: [TimedDeed]) -> List<TimedDeed> {
  claim is_permutation(result, deeds + added)
  claim keeps_ties(result, deeds + added, (a, b) => a.at < b.at)
  claim every later in 0..result.size {
    every i in 0..later { result[i].at <= result[later].at }
  }

  (deeds + added).sorted_by(it => it.at)
}

// A new ticket, from its arrival up to now. It has no record yet, so there's no miss to withdraw.
pub fn backdated(
  received: Ticket,
  entries: [LateEntry],
  now: Minute,
  calendar: Calendar,
) -> Ticket {
  require received.as_of() <= now and every entry in entries { received.as_of() <= entry.at <= now }
  claim follows_from(result, received, interleaved([], timed(entries, now, none)), Calendars {
    past: [],
    present: calendar,
  })

  claim result.id == received.id and result.withdrawals == received.withdrawals
  claim result.received_at() == received.received_at() and result.as_of() == now
  claim if entries.is_empty() { result == received.at(now, calendar) }

  deeds = interleaved([], timed(entries, now, none))
  replayed(received, deeds, now, Calendars { past: [], present: calendar })
}

fn Correction.among_deeds_of(self, ticket: Ticket) -> List<TimedDeed> {
  interleaved(ticket.deeds(), timed(@entries, ticket.as_of(), @reason))
}

// The outcome for a ticket that has been brought up to now, and doesn't refuse this.
pub fn Correction.applied_to(self, ticket: Ticket, calendars: Calendars) -> Ticket {
  require @entries.all(entry => ticket.baseline.at <= entry.at <= ticket.as_of())
  claim follows_from(result, ticket.rewound(), @among_deeds_of(ticket), calendars)
  claim result.deeds() == @among_deeds_of(ticket)
  claim misses_stay_on_record(ticket, result)
  claim result.withdrawals
    == ticket.withdrawals
      + withdrawn_by(ticket, result, :reply, @reason)
      + withdrawn_by(ticket, result, :solution, @reason)
  claim result.details == ticket.details and result.baseline == ticket.baseline

  // No minute is gained or lost.
  claim result.received_at() == ticket.received_at() and result.as_of() == ticket.as_of()

  // What came before the baseline stays as it is.
  claim stretches_stay(ticket.rewound().reply.ledger, result.reply.ledger)
  claim stretches_stay(ticket.rewound().solution.ledger, result.solution.ledger)

  var corrected = replayed(ticket.rewound(), @among_deeds_of(ticket), ticket.as_of(), calendars)
  corrected.withdraw_misses_of(ticket, @reason)
  corrected
}

// What a correction does to one clock's standing miss.
pub data MissChange { goal: Goal, withdrawn: Miss?, gained: Miss? }

pub fn miss_changes(before: Ticket, after: Ticket) -> List<MissChange> {
  claim every goal: Goal {
    (was, will_be) = (before.timer(goal).miss, after.timer(goal).miss)
    result.has(MissChange { goal, withdrawn: was, gained: will_be }) == (was != will_be)
  }

  Goal.all
    .map(goal => MissChange {
      goal,
      withdrawn: before.timer(goal).miss,
      gained: after.timer(goal).miss,
    })
    .filter(change => change.withdrawn != change.gained)
}
