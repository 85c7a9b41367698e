// Replies and moves that are logged after they happened, and the recount that they bring.
import ./columns { Column }
import ./eras { Calendars }
import ./history { Deed, Logged, TimedDeed }
import ./minutes { Minute, day_length }
import ./promises { Goal }
import ./ticket { Ticket }
import ./timer { Miss }

pub const max_backdating_days = 30

pub type LateDeed = reply | move(Column)

pub data LateEntry { at: Minute, deed: LateDeed }

pub data Correction { entries: List<LateEntry>, reason: Text }

pub type TimeFault = in_future | too_long_ago | before_arrival | before_baseline

pub type Refusal = saved_ahead | no_entries | no_reason | bad_time(index: Size, fault: TimeFault)

fn time_fault(ticket: Ticket, at: Minute, now: Minute) -> TimeFault? {
  if at > now { return :in_future }
  if at < ticket.received_at() { return :before_arrival }
  if now - at > max_backdating_days * day_length { return :too_long_ago }
  if at < ticket.baseline.at { return :before_baseline }
  none
}

// The first entry whose time a ticket can't take.
pub fn bad_entry(ticket: Ticket, entries: [LateEntry], now: Minute) -> Refusal? {
  for index, entry in entries {
    if time_fault(ticket, entry.at, now) is some(fault) { return :bad_time(index, fault) }
  }

  none
}

pub fn Correction.refusal(self, ticket: Ticket, now: Minute) -> Refusal? {
  if ticket.as_of() > now { return :saved_ahead }
  if @entries.is_empty() { return :no_entries }
  if bad_entry(ticket, @entries, now) is some(refusal) { return refusal }
  if @reason.is_blank() { return :no_reason }
  none
}

fn LateEntry.timed(self, logged: Logged) -> TimedDeed {
  deed: Deed = match @deed {
    :reply => :reply
    :move(to) => :move(to)
  }

  TimedDeed { at: @at, deed, logged }
}

// The sort is stable, so within a minute the entries follow what's there, in the order listed.
fn interleaved(deeds: [TimedDeed], added: [TimedDeed]) -> List<TimedDeed> {
  (deeds + added).sorted_by(it => it.at)
}

// The ticket as it would be at `logged.at`, had each entry been logged at its time.
pub fn recounted(
  ticket: Ticket,
  entries: [LateEntry],
  logged: Logged,
  calendars: Calendars,
) -> Ticket {
  var again = ticket.rewound()
  for done in interleaved(ticket.deeds(), entries.map(it => it.timed(logged))) {
    calendars.catch_up(edit again, done.at)
    again.enter(done.deed, done.logged)
  }

  calendars.catch_up(edit again, logged.at)
  again
}

// The outcome for a ticket that has been brought up to now, and doesn't refuse this.
pub fn Correction.applied_to(self, ticket: Ticket, calendars: Calendars) -> Ticket {
  now = ticket.as_of()
  var corrected = recounted(ticket, @entries, Logged { at: now, reason: @reason }, calendars)
  corrected.withdraw_misses_of(ticket, @reason)
  corrected
}

// What a correction does to one clock's standing miss.
pub data MissChange { goal: Goal, withdrawn: Miss?, gained: Miss? }

pub fn miss_changes(before: Ticket, after: Ticket) -> List<MissChange> {
  Goal.all
    .map(goal => MissChange {
      goal,
      withdrawn: before.timer(goal).miss,
      gained: after.timer(goal).miss,
    })
    .filter(change => change.withdrawn != change.gained)
}
