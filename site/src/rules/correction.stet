// Replies and moves that are logged after they happened, and the recount that they bring.
import ./columns { Column }
import ./eras { Calendars }
import ./history { Deed, Logged, TimedDeed }
import ./minutes { Minute, day_length }
import ./promises { Goal }
import ./ticket { Ticket }
import ./timer { Miss }
import ./calendar { Calendar }

pub const max_backdating_days = 30

pub type LateDeed = reply | move(Column)

pub data LateEntry { at: Minute, deed: LateDeed }

pub data Correction { entries: List<LateEntry>, reason: Text }

pub type TimeFault = in_future | too_long_ago | before_arrival | before_baseline

pub type Refusal = saved_ahead | no_entries | no_reason | bad_time(index: Size, fault: TimeFault)

fn time_fault(ticket: Ticket, at: Minute, now: Minute) -> TimeFault? {
  if at > now { return :in_future }
  if at < ticket.received_at() { return :before_arrival }
  if now - at > max_backdating_days * day_length { return :too_long_ago }
  if at < ticket.baseline.at { return :before_baseline }
  none
}

// The first entry whose time a ticket can't take.
pub fn bad_entry(ticket: Ticket, entries: [LateEntry], now: Minute) -> Refusal? {
  for index, entry in entries {
    if time_fault(ticket, entry.at, now) is some(fault) { return :bad_time(index, fault) }
  }

  none
}

pub fn Correction.refusal(self, ticket: Ticket, now: Minute) -> Refusal? {
  if ticket.as_of() > now { return :saved_ahead }
  if @entries.is_empty() { return :no_entries }
  if bad_entry(ticket, @entries, now) is some(refusal) { return refusal }
  if @reason.is_blank() { return :no_reason }
  none
}

fn LateEntry.timed(self, logged: Logged) -> TimedDeed {
  deed: Deed = match @deed {
    :reply => :reply
    :move(to) => :move(to)
  }

  TimedDeed { at: @at, deed, logged }
}

// The sort is stable, so within a minute the entries follow what's there, in the order listed.
fn interleaved(deeds: [TimedDeed], added: [TimedDeed]) -> List<TimedDeed> {
  (deeds + added).sorted_by(it => it.at)
}

// Does each deed at its time, as if it had been logged then, and goes on to `now`.
fn replayed(start: Ticket, deeds: [TimedDeed], now: Minute, calendars: Calendars) -> Ticket {
  var ticket = start
  for done in deeds {
    calendars.catch_up(edit ticket, done.at)
    ticket.enter(done.deed, done.logged)
  }

  calendars.catch_up(edit ticket, now)
  ticket
}

// A new ticket, from its arrival up to now. It has no record yet, so there's no miss to withdraw.
pub fn backdated(
  received: Ticket,
  entries: [LateEntry],
  now: Minute,
  calendar: Calendar,
) -> Ticket {
  added = entries.map(it => it.timed(Logged { at: now, reason: none }))
  replayed(received, interleaved([], added), now, Calendars { past: [], present: calendar })
}

// The outcome for a ticket that has been brought up to now, and doesn't refuse this.
pub fn Correction.applied_to(self, ticket: Ticket, calendars: Calendars) -> Ticket {
  now = ticket.as_of()
  added = @entries.map(it => it.timed(Logged { at: now, reason: @reason }))
  var corrected = replayed(ticket.rewound(), interleaved(ticket.deeds(), added), now, calendars)
  corrected.withdraw_misses_of(ticket, @reason)
  corrected
}

// What a correction does to one clock's standing miss.
pub data MissChange { goal: Goal, withdrawn: Miss?, gained: Miss? }

pub fn miss_changes(before: Ticket, after: Ticket) -> List<MissChange> {
  Goal.all
    .map(goal => MissChange {
      goal,
      withdrawn: before.timer(goal).miss,
      gained: after.timer(goal).miss,
    })
    .filter(change => change.withdrawn != change.gained)
}
