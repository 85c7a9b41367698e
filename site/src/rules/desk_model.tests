// Compares a whole desk with a plain one that ticks once a minute. The plain one is written from
// README.md, and calls none of the rules.
import json
import ./calendar { DayHours, Holiday, nine_to_five }
import ./columns { Column }
import ./correction { Correction, LateDeed, LateEntry, miss_changes }
import ./desk { Change, Desk }
import ./helpers { monday, printer, tuesday, utc }
import ./history { Deed, Entry, Happening, Logged }
import ./ledger { Reason }
import ./minutes { Shift, Zone }
import ./promises { Goal, Priority, Promise, Promises }
import ./ticket { Action, Details, Ticket, Withdrawal }
import ./timer { Miss, Timer }

// A zone's offsets before and after Tuesday at 10:00 UTC. Two shift at their own midnight.
table Place     | earlier: Int | later: Int {
  utc           | 0            | 0
  back_at_noon  | 120          | 60
  back_at_night | 840          | 780
  on_at_night   | -600         | -540
  odd_minutes   | 345          | 375
}

const shift_at = utc(tuesday, 10)

// There are few of each thing, so that steps often meet on one ticket, one day or one minute.
table Pause | minutes: Int {
  no_time   | 0
  minute    | 1
  hour      | 60
  morning   | 240
  night     | 959
  day       | 1440
}

table Opening | is_open: Bool | opens: Int | closes: Int {
  all_day     | true          | 0          | 1440
  morning     | true          | 480        | 720
  evening     | true          | 841        | 1440
  shut        | false         | 540        | 1020
}

type Few = Int where 0 <= it <= 2
type NearDay = Int where monday - 1 <= it <= monday + 3

type Late { ago: Pause, deed: LateDeed }

type Step =
  | act(which: Few, action: Action)
  | slip(which: Few, action: Action)  // An action that the next Undo takes back.
  | undo
  | correct(which: Few, first: Late, second: Late?)
  | add(priority: Priority, ago: Pause, entry: Late?)
  | delete(which: Few)
  | set_hours(even_days: Opening, odd_days: Opening, place: Place)
  | add_holiday(NearDay)
  | remove_holiday(NearDay)
  | set_promises(reply: Few, solution: Few)
  | record_misses
  | reload

fn week_of(even_days: Opening, odd_days: Opening) -> List<DayHours> {
  List.filled_by(7, day => {
    opening = if day % 2 == 0 { even_days } else { odd_days }
    DayHours { is_open: opening.is_open, opens: opening.opens, closes: opening.closes }
  })
}

fn promises_of(reply: Few, solution: Few) -> List<Promise> {
  List.filled_by(4, rank => Promise {
    reply: (rank + 1) * [1, 30, 60][reply],
    solution: (rank + 1) * [60, 61, 240][solution],
  })
}

fn entries_of(lates: [Late?], now: Int) -> List<LateEntry> {
  lates.filter_map(it => it).map(it => LateEntry { at: now - it.ago.minutes, deed: it.deed })
}

type PlainClock { allowed: Int, used: Int = 0, miss: Miss? = none, reasons: List<Reason> = [] }

fn PlainClock.run(edit self, minute: Int, reason: Reason) {
  if reason is :counted(_) { @used += 1 }
  if @used > @allowed and @miss is none { @miss = Miss { at: minute, allowed: @allowed } }
  @reasons.push(reason)
}

fn PlainClock.allow(edit self, minute: Int, allowed: Int) {
  @allowed = allowed
  if @used > allowed and @miss is none { @miss = Miss { at: minute, allowed } }
}

type Done { at: Int, action: Action, promises: List<Promise>, logged: Logged? = none }

type PlainTicket {
  priority: Priority,
  reply: PlainClock,
  solution: PlainClock,
  history: List<Entry>,
  details: Details = printer,
  column: Column = :new,
  replied_at: Int? = none,
  arrival: (Int, Priority, Promise),
  // What the hours said of each minute as it passed, even if no clock was running.
  excuses: List<Reason?> = [],
  done: List<Done> = [],
  withdrawals: List<Withdrawal> = [],
}

fn PlainTicket.new(at: Int, priority: Priority, promise: Promise) -> PlainTicket {
  PlainTicket {
    priority,
    reply: PlainClock { allowed: promise.reply },
    solution: PlainClock { allowed: promise.solution },
    history: [Entry { at, what: :received(priority) }],
    arrival: (at, priority, promise),
  }
}

fn PlainTicket.tick(edit self, minute: Int, excuse: Reason?) {
  @excuses.push(excuse)
  running = excuse else Reason.counted(@column)
  if @replied_at is none { @reply.run(minute, running) } else { @reply.reasons.push(:replied) }
  if @column is :customer | :solved {
    @solution.reasons.push(:paused(@column))
  } else {
    @solution.run(minute, running)
  }
}

// Returns false if the action does nothing.
fn PlainTicket.perform(edit self, done: Done) -> Bool {
  (at, action, logged) = (done.at, done.action, done.logged)
  var news = List<Happening>()
  if @replied_at is none and action is :reply | :move(:customer) | :move(:solved) {
    @replied_at = at
    news.push(if action == :reply { :replied } else { :replied_by_move })
  }

  match action {
    :move(to) if to != @column => {
      news.push(if @column == :solved { :reopened(to) } else { :moved(to) })
      @column = to
    }
    :prioritize(chosen) if @column != :solved => {
      promise = done.promises[Int(chosen)]
      news.push(:promised(chosen, promise))
      @priority = chosen
      if @replied_at is none { @reply.allow(at, promise.reply) }
      @solution.allow(at, promise.solution)
    }
    :note(text) => news.push(:noted(text))
    else => {}
  }

  for what in news { @history.push(Entry { at, what, logged }) }
  not news.is_empty()
}

fn PlainTicket.act(edit self, at: Int, action: Action, promises: [Promise]) {
  if action is :rename(details) { @details = details }
  done = Done { at, action, promises }
  if action != :prioritize(@priority) and @perform(done) { @done.push(done) }
}

fn Done.deed(self) -> Deed {
  match @action {
    :reply => :reply
    :move(to) => :move(to)
    :prioritize(chosen) => :prioritize(chosen, @promises[Int(chosen)])
    else => panic("a note always does something, and a new name isn't kept")
  }
}

// Lives the ticket's whole life again, a minute at a time.
fn PlainTicket.relived(self, entries: [LateEntry], logged: Logged) -> PlainTicket {
  (from, priority, promise) = @arrival
  var again = PlainTicket(from, priority, promise)
  (again.details, again.done, again.withdrawals) = (@details, @done, @withdrawals)
  for entry in entries {
    action: Action = if entry.deed is :move(to) { :move(to) } else { :reply }
    again.done.push(Done { at: entry.at, action, promises: [], logged })
  }

  everything = copy again.done
  for minute in from..=logged.at {
    for done in everything {
      if done.at == minute and not again.perform(done) {
        again.history.push(Entry { at: minute, what: :idle(done.deed()), logged: done.logged })
      }
    }

    if minute < logged.at { again.tick(minute, @excuses[minute - from]) }
  }

  again
}

fn PlainTicket.correct(edit self, entries: [LateEntry], now: Int) -> Bool {
  if entries.any(entry => entry.at < @arrival.0) { return false }
  var again = @relived(entries, Logged { at: now, reason: "Phoned" })
  misses = [
    (Goal.reply, @reply.miss, again.reply.miss),
    (Goal.solution, @solution.miss, again.solution.miss),
  ]
  for (goal, before, after) in misses {
    if before is some(miss) and after != before {
      again.withdrawals.push(Withdrawal { goal, miss, at: now, reason: "Phoned" })
    }
  }

  self = again
  true
}

// For Undo, the plain desk counts no minute twice. It keeps a twin of the ticket ticking, to which
// the slip never happened.
type Twin {
  index: Int,
  ticket: PlainTicket,
  slipped_at: Int,
  left_as: (Details, List<Entry>),
  has_new_hours: Bool = false,
}

type PlainDesk {
  now: Int = utc(monday, 9),
  place: Place = :utc,
  week: List<DayHours>,
  promises: List<Promise>,
  holidays: Set<Int> = Set(),
  // A deleted ticket keeps its place here, which gives its number, so later steps can still name
  // it.
  tickets: List<PlainTicket> = [],
  deleted: Set<Int> = Set(),
  twin: Twin? = none,
}

fn PlainDesk.new() -> PlainDesk {
  PlainDesk {
    week: List.filled_by(7, day => DayHours { is_open: day < 5, opens: 540, closes: 1020 }),
    promises: [(1, 4), (2, 8), (4, 16), (8, 40)].map(((reply, solution)) => Promise {
      reply: reply * 60,
      solution: solution * 60,
    }),
  }
}

fn PlainDesk.excuse(self, minute: Int) -> Reason? {
  local = minute + (if minute < shift_at { @place.earlier } else { @place.later })
  day = local / 1440
  if @holidays.has(day) { return :holiday("Day {day}") }
  hours = @week[(day - monday).floor_mod(7)]
  if hours.is_open and hours.opens <= local % 1440 < hours.closes { none } else { :closed }
}

fn PlainDesk.tick(edit self) {
  excuse = @excuse(@now)
  for edit ticket in @tickets { ticket.tick(@now, excuse) }
  if edit @twin is some(twin) { twin.ticket.tick(@now, excuse) }
  @now += 1
}

fn PlainDesk.add(edit self, priority: Priority, at: Int, entries: [LateEntry]) -> Bool {
  if entries.any(entry => entry.at < at) { return false }
  var ticket = PlainTicket(at, priority, @promises[Int(priority)])
  for minute in at..@now { ticket.tick(minute, @excuse(minute)) }
  @tickets.push(ticket.relived(entries, Logged { at: @now, reason: none }))
  true
}

fn PlainDesk.undo(edit self) -> Bool {
  twin = @twin.take() else return false
  if @deleted.has(twin.index) { return false }
  edit ticket = @tickets[twin.index]
  if (ticket.details, ticket.history) != twin.left_as { return false }
  if twin.has_new_hours and twin.slipped_at < @now { return false }
  if ticket.reply.miss is not none and ticket.reply.miss != twin.ticket.reply.miss { return false }
  if ticket.solution.miss is not none and ticket.solution.miss != twin.ticket.solution.miss {
    return false
  }

  ticket = twin.ticket
  true
}

// Returns false if the step is refused.
fn PlainDesk.take_step(edit self, step: Step) -> Bool {
  match step {
    :act(which, action) | :slip(which, action) => {
      index = which % @tickets.size
      if @deleted.has(index) { return false }
      edit ticket = @tickets[index]
      untouched = copy ticket
      ticket.act(@now, action, @promises)
      if step is :slip(_, _) {
        @twin = Twin {
          index,
          ticket: untouched,
          slipped_at: @now,
          left_as: (ticket.details, ticket.history),
        }
      }
    }
    :undo => return @undo()
    :delete(which) | :correct(which, _, _) if @deleted.has(which % @tickets.size) => return false
    :delete(which) => {
      ticket = @tickets[which % @tickets.size]
      if ticket.reply.miss is not none or ticket.solution.miss is not none { return false }
      if not ticket.withdrawals.is_empty() { return false }
      _ = @deleted.add(which % @tickets.size)
    }
    :correct(which, first, second) =>
      return @tickets[which % @tickets.size].correct(entries_of([first, second], @now), @now)
    :add(priority, ago, entry) =>
      return @add(priority, @now - ago.minutes, entries_of([entry], @now))
    :set_hours(even_days, odd_days, place) =>
      (@week, @place) = (week_of(even_days, odd_days), place)
    :add_holiday(day) if @holidays.has(day) => return false
    :add_holiday(day) => _ = @holidays.add(day)
    :remove_holiday(day) => _ = @holidays.swap_remove(day)
    :set_promises(reply, solution) => @promises = promises_of(reply, solution)
    :record_misses | :reload => {}
  }

  if step is :set_hours(_, _, _) | :add_holiday(_) | :remove_holiday(_) {
    if edit @twin is some(twin) { twin.has_new_hours = true }
  }

  true
}

// The real desk, which is used here as state.stet and agent.stet use it.
type Session { desk: Desk, undo: Change? = none }

fn Session.zone(self) -> Zone {
  place = Place.from_name(@desk.zone_name) else panic("the desk has lost its zone")
  Zone { first_offset: place.earlier, shifts: [Shift { at: shift_at, offset: place.later }] }
}

fn Session.shown(self, now: Int) -> List<Ticket> {
  @desk.tickets.map(it => it.at(now, @desk.calendar(@zone())))
}

fn Session.id_of(self, which: Few) -> Int { 101 + which % (@desk.next_id() - 101) }

fn numbered(tickets: [Ticket], id: Int) -> Ticket? { tickets.first_where(it => it.id == id) }

fn Session.take_step(edit self, step: Step, now: Int) -> Bool {
  change: Change = match step {
    :act(which, action) | :slip(which, action) => :act(@id_of(which), action)
    :delete(which) => {
      @desk.delete(@id_of(which), now, @zone()) catch _ { return false }
      return true
    }
    :undo => @undo.take() else return false
    :correct(which, first, second) => {
      ticket = numbered(@shown(now), @id_of(which)) else return false
      correction = Correction { entries: entries_of([first, second], now), reason: "Phoned" }
      if correction.refusal(ticket, now) is not none { return false }
      corrected = correction.applied_to(ticket, @desk.calendars(@zone()))
      :correct(ticket.id, correction, miss_changes(ticket, corrected))
    }
    :add(priority, ago, entry) =>
      :add_ticket(printer, priority, now - ago.minutes, entries_of([entry], now))
    :set_hours(even_days, odd_days, place) => :set_week(week_of(even_days, odd_days), place.name)
    :add_holiday(day) => :add_holiday(Holiday { day, name: "Day {day}" })
    :remove_holiday(day) => :remove_holiday(day)
    :set_promises(reply, solution) =>
      :set_promises(Promises { by_priority: promises_of(reply, solution) })
    :record_misses => {
      @desk.record_misses(now, @zone())
      return true
    }
    :reload => {
      @desk = json.try_decode<Desk>(json.encode(@desk)) else return false
      return true
    }
  }

  before = @shown(now)
  is_made = @desk.apply(change, now, @zone())
  if step is :slip(which, _)
      and numbered(before, @id_of(which)) is some(untouched)
      and numbered(@desk.tickets, @id_of(which)) is some(slipped) {
    @undo = :take_back(untouched, slipped, @desk.hours_version)
  }

  is_made
}

fn expect_same_clock(timer: Timer, plain: PlainClock) {
  expect (Int(timer.allowed), timer.ledger.counted, timer.miss)
    == (plain.allowed, plain.used, plain.miss)
  stretches = timer.ledger.stretches
  expect stretches.flat_map(it => List.filled(it.minutes(), it.reason)) == plain.reasons
  for i in 1..stretches.size { expect stretches[i - 1].reason != stretches[i].reason }
}

// Both desks begin on Monday at nine, with an urgent ticket.
fn expect_agreement(steps: [(Pause, Step)]) {
  var plain = PlainDesk(), session = Session { desk: Desk("utc", nine_to_five()) }
  first: List<(Pause, Step)> = [(:no_time, :add(:urgent, :no_time, none))]
  for (pause, step) in first + steps {
    for _ in 0..pause.minutes { plain.tick() }
    expect session.take_step(step, plain.now) == plain.take_step(step)
    left = List.filled_by(plain.tickets.size, i => i).filter(i => not plain.deleted.has(i))
    expect session.desk.tickets.map(it => it.id) == left.map(i => 101 + i)

    for ticket in session.shown(plain.now) {
      model = plain.tickets[ticket.id - 101]
      expect (ticket.column, ticket.priority) == (model.column, model.priority)
      expect (ticket.details, ticket.history) == (model.details, model.history)
      expect ticket.replied_at.map(at => Int(at)) == model.replied_at
      expect ticket.withdrawals == model.withdrawals
      expect_same_clock(ticket.reply, model.reply)
      expect_same_clock(ticket.solution, model.solution)
    }
  }
}

test "a desk agrees with the plain one through any changes" (steps: [(Pause, Step); 16]) {
  set_time_limit(120s)
  expect_agreement(steps)
}

// Generated steps seldom line up like this, so every combination is tried.
test "Undo agrees with the plain desk, whatever comes between it and the slip" {
  set_time_limit(120s)
  start = each(Column.new, Column.customer, Column.solved)
  slip = each(Action.reply, Action.move(:colleague), Action.move(:customer), Action.move(:solved))
  pause = each(Pause.no_time, Pause.hour, Pause.morning)
  between = each(
    Step.act(0, :note("Rang")),
    Step.act(0, :rename(Details { ..printer, customer: "Bo" })),
    Step.add(:high, :day, none),
    Step.set_hours(:evening, :shut, :odd_minutes),
    Step.add_holiday(monday),
    Step.remove_holiday(monday),
    Step.set_promises(0, 0),
    Step.record_misses,
    Step.reload,
  )
  expect_agreement([
    (:no_time, :add_holiday(each(monday, tuesday))),
    (:minute, :act(0, :move(start))),
    (:minute, :slip(0, slip)),
    (pause, between),
    (pause, :undo),
    (:morning, :reload),
  ])
}

test "corrections agree with the plain desk, whatever changed since the time that they name" {
  set_time_limit(120s)
  since = each(
    Step.act(0, :prioritize(:low)),
    Step.slip(0, :move(:colleague)),
    Step.set_hours(:evening, :shut, :odd_minutes),
    Step.add_holiday(monday),
    Step.remove_holiday(tuesday),
  )
  deed = each(LateDeed.reply, LateDeed.move(:working), LateDeed.move(:solved))
  expect_agreement([
    (:no_time, :add_holiday(tuesday)),
    (:hour, :act(0, :move(each(Column.working, Column.customer)))),
    (:morning, since),
    (:no_time, :add(:high, :morning, Late { ago: :hour, deed })),
    (:hour, :correct(0, Late { ago: each(Pause.hour, Pause.morning), deed }, none)),
    (:no_time, :undo),
    (:minute, :set_promises(0, 0)),
    (:night, :set_hours(:all_day, :morning, :back_at_noon)),
    (
      :morning,
      :correct(each(0, 1), Late { ago: :day, deed: :move(:new) }, Late { ago: :hour, deed }),
    ),
    (:day, :reload),
  ])
}

test "a deletion leaves the other tickets their Undo, their old hours and their numbers" {
  set_time_limit(120s)
  expect_agreement([
    (:no_time, :add(:low, :no_time, none)),
    (:no_time, :act(0, :prioritize(each(Priority.low, Priority.urgent)))),
    (:morning, :set_hours(:evening, :evening, :utc)),
    (:minute, :slip(each(0, 1), :move(:solved))),
    (:minute, :delete(each(0, 1))),
    (:minute, :delete(each(0, 1))),
    (:no_time, each(Step.reload, Step.add_holiday(monday))),
    (:no_time, :add(:low, :morning, none)),
    (:minute, :undo),
    (:hour, :correct(each(0, 1, 2), Late { ago: :morning, deed: :reply }, none)),
    (:morning, :reload),
  ])
}

test "only a ticket that has never missed a promise can be deleted" {
  set_time_limit(120s)
  since = each(
    Step.reload,
    Step.record_misses,
    Step.act(0, :prioritize(:low)),
    Step.act(0, :move(:solved)),
    Step.correct(0, Late { ago: :hour, deed: :move(:solved) }, none),
    Step.correct(0, Late { ago: :morning, deed: :move(:solved) }, none),
  )
  expect_agreement([
    (:no_time, each(Step.reload, Step.act(0, :reply))),
    (each(Pause.hour, Pause.morning), :reload),
    (each(Pause.no_time, Pause.minute), since),
    (each(Pause.no_time, Pause.minute), :delete(0)),
    (:no_time, :reload),
  ])
}
