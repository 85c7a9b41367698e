// A ticket, its two clocks, and what an agent can do to it.
import json { Json }
import ./calendar { Calendar, working_minutes }
import ./columns { Column }
import ./history { Deed, Entry, Happening, Logged, TimedDeed }
import ./ledger { has_reason_since, no_stretch_runs_ahead, stretches_stay }
import ./minutes { Minute }
import ./misses { misses_stand }
import ./promises { Goal, Priority, Promise, Promises }
import ./timer {
  Miss, Standing, Timer, has_run_since, is_held_to, is_judged_alike, is_judged_by_count,
}

part ticket_versions

pub data Details is Json { subject: Text, customer: Text }

pub fn Details.is_complete(self) -> Bool { not @subject.is_blank() and not @customer.is_blank() }

pub fn Details.trimmed(self) -> Details {
  Details { subject: @subject.trim(), customer: @customer.trim() }
}

// history.stet says how this differs from a Deed.
pub type Action = move(Column) | reply | prioritize(Priority) | note(Text) | rename(Details)

// How a ticket stood at the point from which it can be counted again. That's its arrival, unless it
// was saved before there were corrections.
pub data Baseline is Json {
  at: Minute,
  history_size: Size,
  priority: Priority,
  column: Column,
  replied_at: Minute?,
  reply: Standing,
  solution: Standing,
} where column.runs_clocks or replied_at is not none

// A miss that a correction removed or altered, and when and why.
pub data Withdrawal is Json { goal: Goal, miss: Miss, at: Minute, reason: Text }

pub type Ticket {
  pub readonly key id: Int,
  pub readonly details: Details,
  pub readonly priority: Priority,
  pub readonly column: Column,
  pub readonly replied_at: Minute?,
  pub readonly reply: Timer,
  pub readonly solution: Timer,
  pub readonly history: List<Entry>,
  pub readonly baseline: Baseline,
  pub readonly withdrawals: List<Withdrawal> = [],
}
  // Both clocks account for the same span of time.
  claim @reply.ledger.from == @solution.ledger.from and @reply.ledger.to == @solution.ledger.to
  claim @column.runs_clocks or @replied_at is not none
  claim @solution.ledger.from <= @baseline.at <= @solution.ledger.to
  claim @baseline.history_size <= @history.size
  claim every i in @baseline.history_size..@history.size {
    @baseline.at <= @history[i].at <= @solution.ledger.to
  }

pub fn Ticket.new(
  id: Int,
  details: Details,
  priority: Priority,
  promises: Promises,
  at: Minute,
) -> Ticket {
  claim result.id == id and result.details == details and result.priority == priority
  claim result.baseline.at == at and result.withdrawals.is_empty()
  claim result.column == :new and result.replied_at is none
  claim result.history == [Entry { at, what: :received(priority) }]

  // Both clocks start at its arrival, each with its own promise and a clean record.
  claim result.solution.ledger.from == at and result.solution.ledger.to == at
  claim result.reply.allowed == promises.get(priority).reply and result.reply.miss is none
  claim result.solution.allowed == promises.get(priority).solution and result.solution.miss is none

  promise = promises.get(priority)
  Ticket {
    id,
    details,
    priority,
    column: :new,
    replied_at: none,
    reply: Timer(at, promise.reply),
    solution: Timer(at, promise.solution),
    history: [Entry { at, what: :received(priority) }],
    baseline: Baseline {
      at,
      history_size: 1,
      priority,
      column: :new,
      replied_at: none,
      reply: Standing { allowed: promise.reply, miss: none },
      solution: Standing { allowed: promise.solution, miss: none },
    },
  }
}

pub fn Ticket.received_at(self) -> Minute { @solution.ledger.from }

// The minute that the clocks have been brought up to, at which an action takes effect.
pub fn Ticket.as_of(self) -> Minute { @solution.ledger.to }

pub fn Ticket.age(self) -> Int {
  claim every goal: Goal {
    result == @timer(goal).ledger.counted + @timer(goal).ledger.excused
  }

  @as_of() - @received_at()
}

pub fn Ticket.timer(self, goal: Goal) -> read Timer {
  claim identical(result, if goal == :reply { @reply } else { @solution })

  match goal {
    :reply => @reply
    :solution => @solution
  }
}

pub type ClockState = running | paused | finished

pub fn Ticket.state(self, goal: Goal) -> ClockState {
  claim (result == :paused) == (goal == :solution and @column == :customer)
  claim (result == :finished)
    == (if goal == :reply { @replied_at is not none } else { @column == :solved })

  match goal {
    :reply => if @replied_at is none { :running } else { :finished }
    :solution if @column == :solved => :finished
    :solution => if @column.runs_clocks { :running } else { :paused }
  }
}

// Whether a promise is missed, or its clock is running with no time left.
pub fn Ticket.is_out_of_time(self, goal: Goal) -> Bool {
  // The page asks no question if this is false, so the next working minute has to be safe.
  spec clock = @timer(goal)
  claim result
    != (clock.miss is none
      and (if @state(goal) == :running { clock.ledger.counted + 1 <= clock.allowed }))

  @timer(goal).miss is not none or (@state(goal) == :running and @timer(goal).left() == 0)
}

// When the first reply was sent, or when a ticket that's solved was last solved.
pub fn Ticket.finished_at(self, goal: Goal) -> Minute? {
  if goal == :reply { return @replied_at }
  if @column != :solved { return none }
  @history.last_where(entry => entry.what == :moved(:solved))?.at
}

pub fn Ticket.was_reopened(self) -> Bool { @history.any(entry => entry.what is :reopened(_)) }

// A clock's withdrawn misses, in the order in which they were withdrawn.
pub fn Ticket.withdrawn(self, goal: Goal) -> List<Withdrawal> {
  @withdrawals.filter(it => it.goal == goal)
}

pub fn Ticket.has_withdrawn(self, goal: Goal) -> Bool { @withdrawals.any(it => it.goal == goal) }

// Whether either clock has a miss, standing or withdrawn.
pub fn Ticket.has_miss(self) -> Bool {
  @reply.miss is not none or @solution.miss is not none or not @withdrawals.is_empty()
}

// Whether `later` is this same ticket, with each miss just as it's recorded here, and no more
// withdrawn. It may have new misses.
pub fn Ticket.misses_stand_in(self, later: Ticket) -> Bool {
  later.id == @id
    and later.withdrawals == @withdrawals
    and (@reply.miss is none or later.reply.miss == @reply.miss)
    and (@solution.miss is none or later.solution.miss == @solution.miss)
}

pub spec fn differs_only_in_clocks(before: Ticket, after: Ticket) -> Bool {
  (after.id, after.details, after.priority, after.column, after.replied_at)
      == (before.id, before.details, before.priority, before.column, before.replied_at)
    and after.history == before.history
    and after.baseline == before.baseline
    and after.withdrawals == before.withdrawals
}

// Accounts for the time up to `now`. If the device's clock has gone back, this does nothing.
pub fn Ticket.catch_up(edit self, now: Minute, calendar: Calendar) {
  spec worked = working_minutes(calendar, old @as_of(), now)
  spec age = max(now, old @as_of()) - old @received_at()
  claim @reply.ledger.counted + @reply.ledger.excused == age
  claim @solution.ledger.counted + @solution.ledger.excused == age

  // The columns are named here, so that a slip in their table can't go unnoticed.
  claim @solution.ledger.counted - old @solution.ledger.counted
    == (if old @column is :customer | :solved { 0 } else { worked })
  claim @reply.ledger.counted - old @reply.ledger.counted
    == (if old @replied_at is none { worked } else { 0 })

  // The earlier stretches stay, and each new minute is given its true reason.
  claim stretches_stay(old @reply.ledger, @reply.ledger)
  claim stretches_stay(old @solution.ledger, @solution.ledger)
  claim if old @replied_at is none {
    has_run_since(@reply.ledger, old @as_of(), @column, calendar)
  } else {
    has_reason_since(@reply.ledger, old @as_of(), :replied)
  }

  claim if @column is :customer | :solved {
    has_reason_since(@solution.ledger, old @as_of(), :paused(@column))
  } else {
    has_run_since(@solution.ledger, old @as_of(), @column, calendar)
  }

  // A running clock is missed once it's over, and a reply that was in time stays so.
  claim if old @replied_at is none {
    is_judged_by_count(old @reply, @reply, calendar)
  } else {
    @reply.miss == old @reply.miss
  }

  claim @column is :customer | :solved or is_judged_by_count(old @solution, @solution, calendar)

  // Time changes nothing else.
  claim identical(self, Ticket { ..old self, reply: @reply, solution: @solution })
  claim @reply.allowed == old @reply.allowed and @solution.allowed == old @solution.allowed
  claim if now <= old @as_of() { identical(self, old self) }

  // A slow customer can't make the team miss a promise.
  claim if old @column is :customer | :solved {
    @reply.miss == old @reply.miss and @solution.miss == old @solution.miss
  }

  claim misses_stand(old self, self)

  proof no_stretch_runs_ahead(@reply.ledger)
  proof no_stretch_runs_ahead(@solution.ledger)
  if now <= @as_of() { return }

  if @replied_at is none { @reply.run(now, @column, calendar) } else { @reply.rest(now, :replied) }

  if @column.runs_clocks {
    @solution.run(now, @column, calendar)
  } else {
    @solution.rest(now, :paused(@column))
  }
}

// The ticket as it will be at `now`, if nobody touches it before then.
pub fn Ticket.at(self, now: Minute, calendar: Calendar) -> Ticket {
  var later = self
  later.catch_up(now, calendar)
  later
}

// When an unsolved ticket's clocks will move again, if its saved time is later than `now`.
pub fn Ticket.stands_still_until(self, now: Minute) -> Minute? {
  if @column != :solved and now < @as_of() { @as_of() } else { none }
}

// Takes in any miss that has come by `now`, so that it no longer depends on the device's clock.
pub fn Ticket.record_misses(edit self, now: Minute, calendar: Calendar) {
  spec shown = (old self).at(now, calendar)
  claim @reply.miss == shown.reply.miss and @solution.miss == shown.solution.miss
  claim self == (old self).at(@as_of(), calendar)

  // Saved time is never given back, so a clock that's wrongly far ahead mustn't drag a ticket
  // along.
  claim @as_of() == old @as_of() or any goal: Goal { @timer(goal).miss?.at == @as_of() - 1 }

  later = @at(now, calendar)
  var until = @as_of()
  if @reply.miss is none and later.reply.miss is some(miss) { until = max(until, miss.at + 1) }
  if @solution.miss is none and later.solution.miss is some(miss) {
    until = max(until, miss.at + 1)
  }

  @catch_up(until, calendar)

  if @replied_at is none {
    proof is_judged_alike(old @reply, @reply, later.reply, calendar)
  }

  if @column.runs_clocks {
    proof is_judged_alike(old @solution, @solution, later.solution, calendar)
  }
}

pub fn Ticket.act(edit self, action: Action, promises: Promises) {
  // No action rewrites the past.
  claim identical(@reply.ledger, old @reply.ledger)
    and identical(@solution.ledger, old @solution.ledger)

  // A move leaves each clock as it stood, so reopening a ticket resumes it.
  claim if action is :move(to) {
    @column == to and identical(@reply, old @reply) and identical(@solution, old @solution)
  }

  // These three count as a reply, and only the first reply is recorded.
  spec is_reply = action is :reply | :move(:customer) | :move(:solved)
  claim @replied_at
    == (if is_reply and old @replied_at is none { some(@as_of()) } else { old @replied_at })

  // A new priority gives each unfinished clock its own promise. Nothing else touches a clock.
  claim if action is :prioritize(chosen) and chosen != old @priority and old @column != :solved {
    @priority == chosen
      and is_held_to(promises.get(chosen).solution, old @solution, @solution)
      and (@replied_at is not none or is_held_to(promises.get(chosen).reply, old @reply, @reply))
  } else {
    @priority == old @priority
      and identical(@reply, old @reply)
      and identical(@solution, old @solution)
  }

  // Nobody is blamed later for work that was done in time.
  claim if old @replied_at is not none { identical(@reply, old @reply) }
  claim if old @column == :solved { identical(@solution, old @solution) }

  claim action is :move(_) or @column == old @column
  claim @details == (if action is :rename(edited) { edited } else { old @details })

  // The history only grows, and has each note and the time of each solution.
  claim (old @history).is_prefix_of(@history)
  claim if action is :note(note) {
    @history == old @history + [Entry { at: @as_of(), what: :noted(note) }]
  }

  claim if action is :move(:solved) and old @column != :solved {
    @finished_at(:solution) == @as_of()
  }

  claim misses_stand(old self, self)

  deed: Deed = match action {
    :move(to) => :move(to)
    :reply => :reply
    :prioritize(priority) if priority == @priority => return
    :prioritize(priority) => :prioritize(priority, promises.get(priority))
    :note(text) => :note(text)
    :rename(details) => {
      @details = details
      return
    }
  }

  if not @ignores(deed) { @enter(deed, none) }
}

fn Ticket.ignores(self, deed: Deed) -> Bool {
  match deed {
    :move(to) => to == @column
    :reply => @replied_at is not none
    :prioritize(_, _) => @column == :solved
    :note(_) => false
  }
}

pub spec fn is_a_reply(deed: Deed) -> Bool { deed is :reply | :move(:customer) | :move(:solved) }

// Does a deed at the ticket's own time. An action and a recount both come through here.
pub fn Ticket.enter(edit self, deed: Deed, logged: Logged?) {
  claim identical(@reply.ledger, old @reply.ledger)
    and identical(@solution.ledger, old @solution.ledger)
  claim @column == (if deed is :move(to) { to } else { old @column })
  claim @replied_at
    == (if is_a_reply(deed) and old @replied_at is none { some(@as_of()) } else { old @replied_at })

  // A priority gives the promises that came with it, unless it falls in Solved.
  claim if deed is :prioritize(chosen, promise) and old @column != :solved {
    @priority == chosen
      and is_held_to(promise.solution, old @solution, @solution)
      and (if @replied_at is none {
        is_held_to(promise.reply, old @reply, @reply)
      } else {
        identical(@reply, old @reply)
      })
  } else {
    @priority == old @priority
      and identical(@reply, old @reply)
      and identical(@solution, old @solution)
  }

  claim @deeds() == old @deeds() + [TimedDeed { at: @as_of(), deed, logged }]
  claim @details == old @details and @baseline == old @baseline and misses_stand(old self, self)

  if @ignores(deed) { return @log(:idle(deed), logged) }

  match deed {
    :move(to) => @move(to, logged)
    :reply => @mark_replied(:replied, logged)
    :prioritize(priority, promise) => @prioritize(priority, promise, logged)
    :note(text) => @log(:noted(text), logged)
  }
}

fn Ticket.log(edit self, what: Happening, logged: Logged?) {
  @history.push(Entry { at: @as_of(), what, logged })
}

fn Ticket.move(edit self, to: Column, logged: Logged?) {
  if not to.runs_clocks and @replied_at is none { @mark_replied(:replied_by_move, logged) }
  @log(if @column == :solved { :reopened(to) } else { :moved(to) }, logged)
  @column = to
}

fn Ticket.mark_replied(edit self, how: Happening, logged: Logged?) {
  @replied_at = @as_of()
  @log(how, logged)
}

// A clock that has finished is still judged by the promise that it ran under.
fn Ticket.prioritize(edit self, priority: Priority, promise: Promise, logged: Logged?) {
  if @replied_at is none { @reply.allow(promise.reply) }
  @solution.allow(promise.solution)
  @priority = priority
  @log(:promised(priority, promise), logged)
}

// All that has been done since the baseline, in order.
pub fn Ticket.deeds(self) -> List<TimedDeed> {
  claim every done in result { @baseline.at <= done.at <= @as_of() }

  @history[@baseline.history_size..].filter_map(entry => entry.deed())
}

// The ticket as it stood at its baseline.
pub fn Ticket.rewound(self) -> Ticket {
  claim result.as_of() == @baseline.at and result.deeds().is_empty()
  claim stretches_stay(result.reply.ledger, @reply.ledger)
  claim stretches_stay(result.solution.ledger, @solution.ledger)

  Ticket {
    ..self,
    priority: @baseline.priority,
    column: @baseline.column,
    replied_at: @baseline.replied_at,
    reply: Timer.resumed(@reply.ledger.up_to(@baseline.at), @baseline.reply),
    solution: Timer.resumed(@solution.ledger.up_to(@baseline.at), @baseline.solution),
    history: @history[..@baseline.history_size],
  }
}

// What a clock adds to the withdrawn misses, when a recount turns `before` into `after`.
pub spec fn withdrawn_by(before: Ticket, after: Ticket, goal: Goal, reason: Text) -> [Withdrawal] {
  miss = before.timer(goal).miss else return []
  if after.timer(goal).miss == miss {
    []
  } else {
    [Withdrawal { goal, miss, at: after.as_of(), reason }]
  }
}

// Puts on record each miss that stood before a recount, and doesn't stand just so after it.
pub fn Ticket.withdraw_misses_of(edit self, before: Ticket, reason: Text) {
  claim identical(self, Ticket { ..old self, withdrawals: @withdrawals })
  claim @withdrawals
    == old @withdrawals
      + withdrawn_by(before, self, :reply, reason)
      + withdrawn_by(before, self, :solution, reason)

  for goal in Goal.all {
    if before.timer(goal).miss is some(miss) and @timer(goal).miss != miss {
      @withdrawals.push(Withdrawal { goal, miss, at: @as_of(), reason })
    }
  }
}
