// The clock on one promise, such as a first reply within four working hours. (The name Clock is
// taken by the port that tells the time.)
import json { Json }
import ./calendar { Calendar, Status, counts_in_parts, working_minutes }
import ./columns { Column }
import ./ledger { Ledger, Reason, has_reason_since, no_stretch_runs_ahead, stretches_stay }
import ./minutes { Minute, hour }

pub const longest_promise = 999 * hour

// The working minutes that a promise allows.
pub type Allowance = Int where 1 <= it <= longest_promise

// When a promise was missed, and what it allowed at the time.
pub data Miss is Json { at: Minute, allowed: Allowance }

pub type Timer {
  pub readonly ledger: Ledger,
  pub readonly allowed: Allowance,
  pub readonly miss: Miss?,
}
  // A customer never waits longer than was promised without that going on record.
  claim @ledger.counted <= @allowed or @miss is not none
  // A clock gains a miss just when its counted minutes first exceed its promise, and then keeps it.
  // A saved miss may have come at closing time, with no minute over, so this is about changes.
  claim every method {
    if old @miss is none {
      (@miss is not none) == (@ledger.counted > @allowed)
    } else {
      @miss == old @miss
    }
  }

pub Timer is Json

pub fn Timer.new(from: Minute, allowed: Allowance) -> Timer {
  Timer { ledger: Ledger(from), allowed, miss: none }
}

// All that there is to a clock, apart from its ledger.
pub data Standing is Json { allowed: Allowance, miss: Miss? }

pub fn Timer.standing(self) -> Standing { Standing { allowed: @allowed, miss: @miss } }

pub fn Timer.resumed(take ledger: Ledger, standing: Standing) -> Timer {
  require ledger.counted <= standing.allowed or standing.miss is not none

  Timer { ledger, allowed: standing.allowed, miss: standing.miss }
}

// The working minutes that are left, which are below zero once the clock has run over.
pub fn Timer.left(self) -> Int {
  // Other claims are stated in terms of this.
  claim @ledger.counted + result == @allowed

  @allowed - @ledger.counted
}

// A missed promise can have time again, if its priority has been lowered since.
pub fn Timer.has_run_out(self) -> Bool { @miss is not none and @left() <= 0 }

// When the present promise expired, if the clock has run out. That's after its miss if it has been
// given more time since, and never before, since nobody was late until then.
pub fn Timer.expired_at(self) -> Minute? {
  claim (result is not none) == @has_run_out()

  max(try @ledger.reached(@allowed), try @miss?.at)
}

// Whether `at` is the first moment when this clock, running on, has used every promised minute.
spec fn expires_at(timer: Timer, at: Minute, calendar: Calendar) -> Bool {
  from = timer.ledger.to
  from <= at
    and timer.ledger.counted + working_minutes(calendar, from, at) == timer.allowed
    and (at == from or calendar.status_at(at - 1) is :open)
}

// That leaves no choice of moment, even if the desk closes just as the time runs out.
pub proof fn expires_once(timer: Timer, first: Minute, second: Minute, calendar: Calendar) {
  require first < second and expires_at(timer, first, calendar)
  claim not expires_at(timer, second, calendar)
}

// When the last promised minute will be used if the clock runs on, provided that's by `limit`.
pub fn Timer.expiry(self, calendar: Calendar, limit: Minute) -> Minute? {
  claim (result is none)
    == (@left() < 0 or limit < @ledger.to or working_minutes(calendar, @ledger.to, limit) < @left())
  claim if result is some(at) { expires_at(self, at, calendar) }

  if @left() < 0 or limit < @ledger.to { return none }
  calendar.after_working(@ledger.to, @left(), limit)
}

// Whether `at` starts the first minute that this clock, running on, counts beyond its promise.
spec fn runs_over_at(timer: Timer, at: Minute, calendar: Calendar) -> Bool {
  timer.ledger.to <= at
    and timer.ledger.counted + working_minutes(calendar, timer.ledger.to, at) == timer.allowed
    and calendar.status_at(at) is :open
}

// The last moment to keep the promise if the clock runs on, provided that's before `limit`.
fn Timer.last_chance(self, calendar: Calendar, limit: Minute) -> Minute? {
  require @miss is none
  claim (result is none) == (working_minutes(calendar, @ledger.to, limit) <= @left())
  claim if result is some(at) { at < limit and runs_over_at(self, at, calendar) }

  if limit < @ledger.to { return none }
  end = try calendar.after_working(@ledger.to, @left() + 1, limit)
  end - 1
}

// Whether the time is all used, but the desk is closed, so that the promise can still be kept.
pub fn Timer.is_owed_by_opening(self, calendar: Calendar) -> Bool {
  @miss is none and @left() == 0 and calendar.status_at(@ledger.to) is not :open
}

// The moment to tell the team, if the clock runs on. A promise that ends at closing time is due
// then, so that nobody plans on the morning. Once the desk has closed, it's due at the next
// opening.
pub fn Timer.due_at(self, calendar: Calendar, limit: Minute) -> Minute? {
  spec is_closed = calendar.status_at(@ledger.to) is not :open
  claim if is_closed and @miss is none and @ledger.counted == @allowed {
    working_minutes(calendar, @ledger.to, result else limit) == 0
      and (if result is some(at) { @ledger.to < at and calendar.status_at(at) is :open })
  } else {
    result == @expiry(calendar, limit)
  }

  if @is_owed_by_opening(calendar) { return @last_chance(calendar, limit) }
  @expiry(calendar, limit)
}

fn reason_while_running(status: Status, column: Column) -> Reason {
  match status {
    :open => :counted(column)
    :closed => :closed
    :holiday(name) => :holiday(name)
  }
}

// Whether each minute from `since` on has the reason that fits a clock running in `column`.
pub spec fn has_run_since(
  ledger: Ledger,
  since: Minute,
  column: Column,
  calendar: Calendar,
) -> Bool {
  every stretch in ledger.stretches {
    every minute in max(since, stretch.from)..stretch.to {
      match stretch.reason {
        :counted(counted_in) => calendar.status_at(minute) == :open and counted_in == column
        :closed => calendar.status_at(minute) == :closed
        :holiday(name) => calendar.status_at(minute) == :holiday(name)
        :paused(_) | :replied => false
      }
    }
  }
}

// Whether a clock that has run gained a miss just if it counted more than its promise. The miss has
// the start of the first minute over, and the promise that it ran under.
pub spec fn is_judged_by_count(before: Timer, after: Timer, calendar: Calendar) -> Bool {
  (from, to) = (before.ledger.to, after.ledger.to)
  if before.miss is not none or to <= from { return after.miss == before.miss }
  if after.miss is some(miss) {
    miss.at < to and runs_over_at(before, miss.at, calendar) and miss.allowed == before.allowed
  } else {
    before.ledger.counted + working_minutes(calendar, from, to) <= before.allowed
  }
}

// A clock gets the same miss however long after its expiry it's looked at.
pub proof fn is_judged_alike(before: Timer, sooner: Timer, later: Timer, calendar: Calendar) {
  require before.ledger.to <= sooner.ledger.to <= later.ledger.to
  require is_judged_by_count(before, sooner, calendar)
  require is_judged_by_count(before, later, calendar)
  require if before.miss is none and later.miss is some(miss) { miss.at < sooner.ledger.to }
  claim sooner.miss == later.miss

  if before.miss is none and sooner.miss is some(first) {
    counts_in_parts(calendar, before.ledger.to, first.at + 1, later.ledger.to)
  }
}

// Lets the clock run until `to`. The promise is missed if it counts more than that allows.
pub fn Timer.run(edit self, to: Minute, column: Column, calendar: Calendar) {
  require @ledger.to < to
  claim @ledger.from == old @ledger.from and @ledger.to == to and @allowed == old @allowed
  claim @ledger.counted == old @ledger.counted + working_minutes(calendar, old @ledger.to, to)
  claim stretches_stay(old @ledger, @ledger)
  claim has_run_since(@ledger, old @ledger.to, column, calendar)

  // Nobody is blamed before they've had every working minute that they were promised.
  claim is_judged_by_count(old self, self, calendar)

  if @miss is none and @last_chance(calendar, to) is some(at) {
    @miss = Miss { at, allowed: @allowed }
  }

  count_working_time(edit @ledger, to, column, calendar)
}

fn count_working_time(edit ledger: Ledger, to: Minute, column: Column, calendar: Calendar) {
  require ledger.to <= to
  claim ledger.from == old ledger.from and ledger.to == to
  claim ledger.counted == old ledger.counted + working_minutes(calendar, old ledger.to, to)
  claim stretches_stay(old ledger, ledger)
  claim has_run_since(ledger, old ledger.to, column, calendar)

  while ledger.to < to {
    until = calendar.steady_until(ledger.to, to)
    proof counts_in_parts(calendar, old ledger.to, ledger.to, until)
    ledger.extend(until, reason_while_running(calendar.status_at(ledger.to), column))
  }
}

// Lets time pass until `to` with the clock stopped.
pub fn Timer.rest(edit self, to: Minute, excuse: Reason) {
  require @ledger.to < to and excuse is not :counted(_)

  @ledger.extend(to, excuse)
}

// Whether a clock has taken on a new promise, and gained a miss just if it was already over that.
// The miss is dated at the change, since nobody was late before it.
pub spec fn is_held_to(allowed: Allowance, before: Timer, after: Timer) -> Bool {
  is_newly_over = before.miss is none and before.ledger.counted > allowed
  after.allowed == allowed
    and after.miss
      == (if is_newly_over { some(Miss { at: before.ledger.to, allowed }) } else { before.miss })
}

// Changes the promise. The minutes that were counted still count, so a shorter promise may be
// missed at once.
pub fn Timer.allow(edit self, allowed: Allowance) {
  claim is_held_to(allowed, old self, self)

  @allowed = allowed
  if @miss is none and @ledger.counted > allowed { @miss = Miss { at: @ledger.to, allowed } }
}
