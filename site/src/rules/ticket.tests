import ./calendar { DayHours, Holiday, Hours }
import ./helpers { monday, office, printer_ticket, tuesday, utc, wednesday }
import ./ledger { Reason }
import ./minutes { Shift, Zone }
import ./promises { usual_promises }
import ./timer { Miss }

// A normal ticket from Monday at nine, which has 4 hours for a reply and 16 for a solution.
fn after(steps: [(Minute, Action)]) -> Ticket {
  var ticket = printer_ticket(:normal)
  for (at, action) in steps {
    ticket.catch_up(at, office())
    ticket.act(action, usual_promises())
  }

  ticket
}

test "waiting on the customer pauses the solution clock, and waiting on a colleague doesn't" {
  on_customer = after([(utc(monday, 10), :move(:customer))]).at(utc(monday, 12), office())
  expect (on_customer.solution.ledger.counted, on_customer.replied_at)
    == (60, some(utc(monday, 10)))

  on_colleague = after([(utc(monday, 10), :move(:colleague))]).at(utc(monday, 12), office())
  expect (on_colleague.solution.ledger.counted, on_colleague.reply.ledger.counted) == (180, 180)
}

test "reopening resumes the solution clock, and owes no second first reply" {
  reopened = after([(utc(monday, 11), :move(:solved)), (utc(wednesday, 9), :move(:new))])
  ticket = reopened.at(utc(wednesday, 10), office())
  expect (ticket.solution.ledger.counted, ticket.reply.ledger.counted) == (180, 120)
  expect ticket.was_reopened() and ticket.finished_at(:solution) is none
}

test "a miss outlasts a lower priority, a solution and a reopening" {
  at = utc(monday, 14)
  ticket = after([(at, :prioritize(:low)), (at, :move(:solved)), (at, :move(:working))])
  expect ticket.reply.miss == Miss { at: utc(monday, 13), allowed: 240 }
}

test "a higher priority doesn't judge a finished clock again" {
  replied = after([(utc(monday, 12), :reply), (utc(monday, 12), :prioritize(:urgent))])
  expect replied.reply.miss is none and replied.solution.left() == 60

  solved = after([(utc(tuesday, 12), :move(:solved)), (utc(tuesday, 13), :prioritize(:urgent))])
  expect solved.solution.miss is none and solved.priority == :normal
}

test "an action that's repeated changes nothing" {
  action = each(Action.reply, Action.move(:solved), Action.prioritize(:high))
  step = (utc(monday, 10), action)
  expect after([step, step]) == after([step])
}

test "a device's clock that goes back takes no time away" {
  ticket = after([(utc(monday, 11), :move(:working)), (utc(monday, 10), :reply)])
  expect ticket.age() == 120 and ticket.replied_at == utc(monday, 11)
}

test "a ticket that's rewound comes back when its deeds are done again" (steps: [(u8, Action); 8]) {
  var ticket = after([])
  for (pause, action) in steps {
    ticket.catch_up(ticket.as_of() + Int(pause) * 3, office())
    ticket.act(action, usual_promises())
  }

  var again = ticket.rewound()
  expect again == Ticket { ..after([]), details: ticket.details }
  for done in ticket.deeds() {
    again.catch_up(done.at, office())
    again.enter(done.deed, done.logged)
  }

  expect again.at(ticket.as_of(), office()) == ticket
}

// A plain clock that ticks once a minute, and shares no code with the real one.
type Ticking { allowed: Int, used: Int = 0, missed_at: Int? = none, reasons: List<Reason> = [] }

fn Ticking.tick(edit self, minute: Int, column: Column, excuse: Reason?) {
  if excuse is some(reason) { return @reasons.push(reason) }

  local = minute + (if minute < utc(tuesday, 10) { 120 } else { 60 })
  if local / 1440 == wednesday { return @reasons.push(:holiday("Fair")) }
  if (local / 1440 - monday) % 7 == 4 or not 500 <= local % 1440 < 1000 {
    return @reasons.push(:closed)
  }

  @reasons.push(:counted(column))
  @used += 1
  if @used > @allowed and @missed_at is none { @missed_at = minute }
}

fn Ticking.allow(edit self, hours: Int, minute: Int) {
  @allowed = hours * 60
  if @used > @allowed and @missed_at is none { @missed_at = minute }
}

fn expect_same(timer: Timer, model: Ticking) {
  expect timer.ledger.stretches.flat_map(it => List.filled(it.minutes(), it.reason))
    == model.reasons
  expect timer.miss.map(miss => Int(miss.at)) == model.missed_at
  expect timer.left() == model.allowed - model.used
}

// The model's calendar. Its clocks go back while the desk is open, and it's closed on Fridays.
fn odd_calendar() -> Calendar {
  week = List.filled_by(7, day => DayHours { is_open: day != 4, opens: 500, closes: 1000 })
  Calendar {
    hours: Hours { week, holidays: [Holiday { day: wednesday, name: "Fair" }] },
    zone: Zone { first_offset: 120, shifts: [Shift { at: utc(tuesday, 10), offset: 60 }] },
  }
}

test "both clocks agree with a model that ticks every minute" (steps: [(u8, Action); 8]) {
  set_time_limit(120s)
  var ticket = after([]), reply = Ticking { allowed: 240 }, solution = Ticking { allowed: 960 }
  var now = utc(monday, 9), column = Column.new, priority = Priority.normal, has_replied = false
  for (pause, action) in steps {
    for _ in 0..Int(pause) * 10 {
      reply.tick(now, column, if has_replied { some(:replied) } else { none })
      solution.tick(
        now,
        column,
        if column is :customer | :solved { some(:paused(column)) } else { none },
      )
      now += 1
    }

    if action is :move(to) { column = to }
    if action is :reply or column is :customer | :solved { has_replied = true }
    if action is :prioritize(chosen) and chosen != priority and column != :solved {
      priority = chosen
      if not has_replied { reply.allow([1, 2, 4, 8][Int(chosen)], now) }
      solution.allow([4, 8, 16, 40][Int(chosen)], now)
    }

    ticket.catch_up(now, odd_calendar())
    ticket.act(action, usual_promises())
  }

  expect_same(ticket.reply, reply)
  expect_same(ticket.solution, solution)
}
