part of recount

spec fn last_column(start: Ticket, deeds: [TimedDeed]) -> Column {
  decreases deeds.size

  last = deeds.last() else return start.column
  if last.deed is :move(to) { to } else { last_column(start, deeds[..deeds.size - 1]) }
}

proof fn later_deeds_wait(start: Ticket, deeds: [TimedDeed], done: Size, minute: Minute) {
  require done <= deeds.size
  require every i, it in deeds { (i < done) == (it.at <= minute) }
  claim column_during(start, deeds, minute) == last_column(start, deeds[..done])
  decreases deeds.size

  if deeds.size > 0 {
    later_deeds_wait(start, deeds[..deeds.size - 1], min(done, deeds.size - 1), minute)
  }
}

// What each clock is due in the gap after the first `done` deeds.
proof fn counts_in_gap(
  start: Ticket,
  deeds: [TimedDeed],
  done: Size,
  calendars: Calendars,
  from: Minute,
  to: Minute,
) {
  require done <= deeds.size and start.as_of() <= from <= to
  require every i, it in deeds {
    if i < done { it.at <= from } else { to <= it.at }
  }

  spec open = open_minutes(calendars, start.id, from, to)
  spec is_unanswered = first_reply(start, deeds[..done]) is none
  spec is_ours = last_column(start, deeds[..done]) is :new | :working | :colleague
  claim minutes_due(start, deeds, :reply, calendars, to)
    == minutes_due(start, deeds, :reply, calendars, from) + (if is_unanswered { open } else { 0 })
  claim minutes_due(start, deeds, :solution, calendars, to)
    == minutes_due(start, deeds, :solution, calendars, from) + (if is_ours { open } else { 0 })

  prove every minute in from..to {
    column_during(start, deeds, minute) == last_column(start, deeds[..done])
  }
}
