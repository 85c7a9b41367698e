// What the claims in desk.stet mean. In each, `before` and `after` are the desk on either side of a
// change, and `is_made` is false if that was refused.
part of desk

// Whether each number that has been given stays used up. So no new ticket can have one, and a
// deleted ticket can't come back.
spec fn reuses_no_number(before: Desk, after: Desk) -> Bool {
  after.next_id() >= before.next_id() and every ticket in after.tickets {
    ticket.id >= before.next_id() or has_ticket(before.tickets, ticket.id)
  }
}

// A change is made just if it passes these tests.
spec fn is_made_just_if_allowed(
  before: Desk,
  change: Change,
  is_made: Bool,
  now: Minute,
  zone: Zone,
) -> Bool {
  calendar = before.calendar(zone)
  match change {
    :add_ticket(_, _, received_at, entries) => is_made == every entry in entries {
      min(received_at, now) <= entry.at <= now and now - entry.at <= 30 * 24 * 60
    }
    :act(id, _) => is_made == has_ticket(before.tickets, id)
    :add_holiday(added) => is_made != is_holiday(before.hours, added.day)
    :correct(id, _, _) if not has_ticket(before.tickets, id) => not is_made
    :correct(id, correction, agreed) => every was in before.tickets {
      current = was.at(now, calendar)
      was.id != id
        or is_made == is_correctable(current, correction, agreed, now, before.calendars(zone))
    }
    :take_back(_, slipped, _) if not has_ticket(before.tickets, slipped.id) => not is_made
    :take_back(unslipped, slipped, version) => every was in before.tickets {
      (current, has_new_hours) = (was.at(now, calendar), version != before.hours_version)
      was.id != slipped.id
        or is_made == is_undoable(current, unslipped, slipped, has_new_hours, calendar)
    }
    else => is_made
  }
}

// Whether `current` is as a slip left it, and can be put back without erasing a miss, or counting
// a minute by hours that came after it.
spec fn is_undoable(
  current: Ticket,
  before: Ticket,
  after: Ticket,
  has_new_hours: Bool,
  calendar: Calendar,
) -> Bool {
  current == after.at(current.as_of(), calendar)
    and misses_stand(current, before.at(current.as_of(), calendar))
    and (if has_new_hours { before.as_of() >= current.as_of() })
}

spec fn is_correctable(
  current: Ticket,
  correction: Correction,
  agreed: [MissChange],
  now: Minute,
  calendars: Calendars,
) -> Bool {
  correction.refusal(current, now) is none
    and miss_changes(current, correction.applied_to(current, calendars)) == agreed
}

spec fn has_ticket(tickets: [Ticket], id: Int) -> Bool {
  any ticket in tickets { ticket.id == id }
}

spec fn is_holiday(hours: Hours, day: Day) -> Bool {
  any holiday in hours.holidays { holiday.day == day }
}

// The time before a change is counted by the hours from before it. After that, just the ticket that
// it names is touched.
spec fn changes_just_its_ticket(
  before: Desk,
  after: Desk,
  change: Change,
  is_made: Bool,
  now: Minute,
  zone: Zone,
) -> Bool {
  calendar = before.calendar(zone)
  every i, was in before.tickets {
    ticket = after.tickets[i]
    match change {
      :act(id, action) if id == was.id =>
        ticket == after_action(was.at(now, calendar), action, before.promises)
      :take_back(unslipped, slipped, _) if is_made and slipped.id == was.id =>
        ticket == unslipped.at(max(now, was.as_of()), calendar)
      :correct(id, correction, _) if is_made and id == was.id =>
        ticket == correction.applied_to(was.at(now, calendar), before.calendars(zone))
      else => ticket == was.at(now, calendar)
    }
  }
}

// A new ticket goes last, and is counted from its arrival. No other change adds one.
spec fn adds_just_its_ticket(
  before: Desk,
  after: Desk,
  change: Change,
  is_made: Bool,
  now: Minute,
  zone: Zone,
) -> Bool {
  calendar = before.calendar(zone)
  if is_made and change is :add_ticket(details, priority, received_at, entries) {
    received = Ticket(before.next_id(), details, priority, before.promises, min(received_at, now))
    after.tickets.size == before.tickets.size + 1
      and after.tickets[before.tickets.size] == backdated(received, entries, now, calendar)
  } else {
    after.tickets.size == before.tickets.size
  }
}

// A change sets what it names, and leaves the other settings alone.
spec fn changes_just_its_setting(before: Desk, after: Desk, change: Change, is_made: Bool) -> Bool {
  after.promises == (if change is :set_promises(promises) { promises } else { before.promises })
    and match change {
      :set_week(week, zone_name) => after.hours.week == week and after.zone_name == zone_name
      else => after.hours.week == before.hours.week and after.zone_name == before.zone_name
    }
    and after.hours.holidays == match change {
      :add_holiday(added) if is_made => before.hours.holidays + [added]
      :remove_holiday(day) => before.hours.holidays.filter(it => it.day != day)
      else => before.hours.holidays
    }
}

// Only a correction withdraws a miss, and only from its own ticket.
spec fn withdraws_only_by_correction(
  before: Desk,
  after: Desk,
  change: Change,
  is_made: Bool,
) -> Bool {
  every i, was in before.tickets {
    (is_made and change is :correct(id, _, _) and id == was.id)
      or misses_stand(was, after.tickets[i])
  }
}

// Undo can tell that the hours have changed, even if they've been changed back.
spec fn marks_new_hours(before: Desk, after: Desk) -> Bool {
  after.hours_version >= before.hours_version
    and (if after.hours_version == before.hours_version {
      after.hours == before.hours and after.zone_name == before.zone_name
    })
}

// Hours that are replaced are kept, for each ticket up to the time that they counted it to.
spec fn keeps_old_hours(before: Desk, after: Desk, zone: Zone) -> Bool {
  if after.hours_version == before.hours_version or after.tickets.is_empty() {
    after.eras == before.eras
  } else {
    after.eras.last() is some(era)
      and after.eras == before.eras + [era]
      and era.calendar == before.calendar(zone)
      and era.end_for(after.next_id()) is none
      and every ticket in after.tickets { era.end_for(ticket.id) == ticket.as_of() }
  }
}

// Every ticket is brought up to now, and time that's saved is never given back.
spec fn only_moves_time_on(before: Desk, after: Desk, now: Minute) -> Bool {
  (every ticket in after.tickets { ticket.as_of() >= now })
    and every i, was in before.tickets { after.tickets[i].as_of() >= was.as_of() }
}

// No minute that was saved has been given another reason.
spec fn keeps_stretches(before: Desk, after: Desk) -> Bool {
  every i, was in before.tickets {
    stretches_stay(was.reply.ledger, after.tickets[i].reply.ledger)
      and stretches_stay(was.solution.ledger, after.tickets[i].solution.ledger)
  }
}
