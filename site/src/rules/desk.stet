// Everything that's saved, and how it changes.
import json { Json }
import ./calendar { Calendar, DayHours, Holiday, Hours }
import ./correction { Correction, LateEntry, MissChange, backdated, bad_entry, miss_changes }
import ./eras { Calendars, Era }
import ./ledger { stretches_stay }
import ./minutes { Day, Minute, Zone }
import ./misses { misses_stand, misses_stay_on_record, never_missed }
import ./promises { Goal, Priority, Promises, usual_promises }
import ./ticket { Action, Details, Ticket }

const first_id = 101

pub type Desk {
  pub readonly zone_name: Text,
  pub readonly hours: Hours,
  pub readonly promises: Promises,
  pub readonly tickets: List<Ticket>,
  // This goes up with each change of the hours, the zone or the holidays.
  pub readonly hours_version: Int = 0,
  pub readonly eras: List<Era> = [],
  // A deleted ticket has still used up its number. This is none until the first, so that a desk
  // from before deletions can be put back as the very text that it was saved as.
  deleted_count: Size? = none,
}
  // No two tickets share a number, so a change can't reach the wrong one.
  claim every i in 1..@tickets.size { @tickets[i - 1].id < @tickets[i].id }
  claim every ticket in @tickets {
    first_id <= ticket.id < first_id + @tickets.size + (@deleted_count else 0)
  }
  // The rest cover any way to change a desk, even one that's added later.
  claim every method { reuses_no_number(old self, self) }
  // No miss ever leaves the record, so a ticket that has one can't go.
  claim every method {
    every was in old @tickets {
      never_missed(was) or any ticket in @tickets { misses_stay_on_record(was, ticket) }
    }
  }
  // Only a deletion removes a ticket, or moves the others up.
  claim every method except [delete] {
    old @tickets.size <= @tickets.size and every i, was in old @tickets { @tickets[i].id == was.id }
  }
  // Only a correction withdraws a miss. `apply` can make one, and has its own claim about that.
  // `delete` moves tickets up, so this can't pair them off, and it claims that they don't change.
  claim every method except [correct, apply, delete] {
    every i, was in old @tickets { misses_stand(was, @tickets[i]) }
  }

pub Desk is Json { is_saved = true }

pub type Change =
  | add_ticket(details: Details, priority: Priority, received_at: Minute, entries: List<LateEntry>)
  | act(id: Int, action: Action)
  | correct(id: Int, correction: Correction, agreed: List<MissChange>)
  | take_back(before: Ticket, after: Ticket, hours_version: Int)
  | set_week(week: List<DayHours>, zone_name: Text)
  | add_holiday(Holiday)
  | remove_holiday(Day)
  | set_promises(Promises)

pub fn Desk.new(zone_name: Text, hours: Hours) -> Desk {
  Desk { zone_name, hours, promises: usual_promises(), tickets: [] }
}

pub fn Desk.next_id(self) -> Int { first_id + @tickets.size + (@deleted_count else 0) }

pub fn Desk.has_deleted(self, id: Int) -> Bool {
  first_id <= id < @next_id() and not @tickets.any(ticket => ticket.id == id)
}

pub fn Desk.calendars(self, zone: Zone) -> Calendars {
  Calendars { past: @eras, present: Calendar { hours: @hours, zone } }
}

// Whether each number that has been given stays used up. So no new ticket can have one, and a
// deleted ticket can't come back.
spec fn reuses_no_number(before: Desk, after: Desk) -> Bool {
  after.next_id() >= before.next_id() and every ticket in after.tickets {
    ticket.id >= before.next_id() or has_ticket(before.tickets, ticket.id)
  }
}

pub proof fn numbers_differ(desk: Desk) {
  claim every i, one in desk.tickets {
    every j, other in desk.tickets { i == j or one.id != other.id }
  }
}

// This is only for claims, which can't call a method that edits.
fn after_action(ticket: Ticket, action: Action, promises: Promises) -> Ticket {
  var changed = ticket
  changed.act(action, promises)
  changed
}

// Whether `current` is as a slip left it, and can be put back without erasing a miss, or counting
// a minute by hours that came after it.
spec fn is_undoable(
  current: Ticket,
  before: Ticket,
  after: Ticket,
  has_new_hours: Bool,
  calendar: Calendar,
) -> Bool {
  current == after.at(current.as_of(), calendar)
    and misses_stand(current, before.at(current.as_of(), calendar))
    and (if has_new_hours { before.as_of() >= current.as_of() })
}

spec fn is_correctable(
  current: Ticket,
  correction: Correction,
  agreed: [MissChange],
  now: Minute,
  calendars: Calendars,
) -> Bool {
  correction.refusal(current, now) is none
    and miss_changes(current, correction.applied_to(current, calendars)) == agreed
}

spec fn has_ticket(tickets: [Ticket], id: Int) -> Bool {
  any ticket in tickets { ticket.id == id }
}

spec fn is_holiday(hours: Hours, day: Day) -> Bool {
  any holiday in hours.holidays { holiday.day == day }
}

// Makes a change at `now`, and returns false if it's refused. The clocks are first brought up to
// that minute, so new hours or holidays only apply from then on.
pub fn Desk.apply(edit self, change: Change, now: Minute, zone: Zone) -> Bool {
  // No change brings back a deleted ticket, though Undo holds a whole copy of one.
  claim every id: Int { @has_deleted(id) == (old self).has_deleted(id) }

  // Only a correction withdraws a miss, and only from its own ticket.
  claim every i, was in old @tickets {
    (result and change is :correct(id, _, _) and id == was.id) or misses_stand(was, @tickets[i])
  }

  // The time before a change is counted by the hours from before it. After that, just the ticket
  // that it names is touched.
  spec earlier = Calendar { hours: old @hours, zone }
  claim every i, was in old @tickets {
    match change {
      :act(id, action) if id == was.id =>
        @tickets[i] == after_action(was.at(now, earlier), action, old @promises)
      :take_back(before, after, _) if result and after.id == was.id =>
        @tickets[i] == before.at(max(now, was.as_of()), earlier)
      :correct(id, correction, _) if result and id == was.id =>
        @tickets[i] == correction.applied_to(was.at(now, earlier), (old self).calendars(zone))
      else => @tickets[i] == was.at(now, earlier)
    }
  }

  claim if result and change is :add_ticket(details, priority, received_at, entries) {
    received = Ticket(old @next_id(), details, priority, old @promises, min(received_at, now))
    @tickets.size == old @tickets.size + 1
      and @tickets[old @tickets.size] == backdated(received, entries, now, earlier)
  } else {
    @tickets.size == old @tickets.size
  }

  // A change sets what it names, and leaves the other settings alone.
  claim @promises == (if change is :set_promises(promises) { promises } else { old @promises })
  claim match change {
    :set_week(week, zone_name) => @hours.week == week and @zone_name == zone_name
    else => @hours.week == old @hours.week and @zone_name == old @zone_name
  }

  claim @hours.holidays == match change {
    :add_holiday(added) if result => old @hours.holidays + [added]
    :remove_holiday(day) => (old @hours.holidays).filter(it => it.day != day)
    else => old @hours.holidays
  }

  // Nothing is refused but these.
  claim match change {
    :add_ticket(_, _, received_at, entries) => result == every entry in entries {
      min(received_at, now) <= entry.at <= now and now - entry.at <= 30 * 24 * 60
    }
    :act(id, _) => result == has_ticket(old @tickets, id)
    :add_holiday(added) => result != is_holiday(old @hours, added.day)
    :correct(id, _, _) if not has_ticket(old @tickets, id) => not result
    :correct(id, correction, agreed) => every was in old @tickets {
      was.id != id
        or result == is_correctable(
          was.at(now, earlier),
          correction,
          agreed,
          now,
          (old self).calendars(zone),
        )
    }
    :take_back(_, after, _) if not has_ticket(old @tickets, after.id) => not result
    :take_back(before, after, version) => every was in old @tickets {
      has_new_hours = version != old @hours_version
      was.id != after.id
        or result == is_undoable(was.at(now, earlier), before, after, has_new_hours, earlier)
    }
    else => result
  }

  // Undo can tell that the hours have changed, even if they've been changed back.
  claim @hours_version >= old @hours_version
  claim if @hours_version == old @hours_version {
    @hours == old @hours and @zone_name == old @zone_name
  }

  // Hours that are replaced are kept, for each ticket up to the time that they counted it to.
  claim if @hours_version == old @hours_version or @tickets.is_empty() {
    @eras == old @eras
  } else {
    @eras.last() is some(era)
      and @eras == old @eras + [era]
      and era.calendar == earlier
      and era.end_for(@next_id()) is none
      and every ticket in @tickets { era.end_for(ticket.id) == ticket.as_of() }
  }

  // Time that's saved is never given back, and only Undo or a correction can give it another
  // reason.
  claim every ticket in @tickets { ticket.as_of() >= now }
  claim every i, was in old @tickets { @tickets[i].as_of() >= was.as_of() }
  claim change is :take_back(_, _, _) | :correct(_, _, _) or every i, was in old @tickets {
    stretches_stay(was.reply.ledger, @tickets[i].reply.ledger)
      and stretches_stay(was.solution.ledger, @tickets[i].solution.ledger)
  }

  calendar = Calendar { hours: @hours, zone }
  proof numbers_differ(self)
  catch_up(edit @tickets, now, calendar)

  match change {
    :add_ticket(details, priority, received_at, entries) => {
      received = Ticket(@next_id(), details, priority, @promises, min(received_at, now))
      if bad_entry(received, entries, now) is not none { return false }
      @tickets.push(backdated(received, entries, now, calendar))
    }
    :act(id, action) => {
      index = @tickets.find_where(ticket => ticket.id == id) else return false
      @tickets[index].act(action, @promises)
    }
    :correct(id, correction, agreed) => return @correct(id, correction, agreed, now, zone)
    :take_back(before, after, version) => return @take_back(before, after, version, calendar)
    :set_week(week, zone_name) => {
      @hours.week = week
      @zone_name = zone_name
      @retire(calendar, now)
    }
    :add_holiday(holiday) => {
      if @hours.holiday_on(holiday.day) is not none { return false }
      @hours.holidays.push(holiday)
      @retire(calendar, now)
    }
    :remove_holiday(day) => {
      @hours.holidays.retain(holiday => holiday.day != day)
      @retire(calendar, now)
    }
    :set_promises(promises) => @promises = promises
  }

  true
}

fn Desk.retire(edit self, calendar: Calendar, now: Minute) {
  proved require every ticket in @tickets { ticket.as_of() >= now }

  @hours_version += 1
  if not @tickets.is_empty() { @eras.push(Era(calendar, now, @tickets, @next_id())) }
}

fn catch_up(edit tickets: List<Ticket>, now: Minute, calendar: Calendar) {
  claim tickets.size == old tickets.size
  claim every i, was in old tickets { misses_stand(was, tickets[i]) }
  claim every i, was in old tickets { tickets[i] == was.at(now, calendar) }
  claim every i, was in old tickets {
    tickets[i].as_of() == max(now, was.as_of())
      and stretches_stay(was.reply.ledger, tickets[i].reply.ledger)
      and stretches_stay(was.solution.ledger, tickets[i].solution.ledger)
  }

  for edit ticket in tickets { ticket.catch_up(now, calendar) }
}

pub type Undeletable = already_gone | has_miss

// A miss that has come by `now` counts, though it may not have been taken in. This isn't a Change,
// since each of those moves every ticket's saved time on.
pub fn Desk.delete(edit self, id: Int, now: Minute, zone: Zone) {
  spec opening = Calendar { hours: old @hours, zone }
  claim succeeds == any was in old @tickets { was.id == id and never_missed(was.at(now, opening)) }
  claim if succeeds { @has_deleted(id) } else { identical(self, old self) }
  claim if succeeds { @tickets == (old @tickets).filter(ticket => ticket.id != id) }
  claim @next_id() == old @next_id()
  claim every other: Int {
    other == id or @has_deleted(other) == (old self).has_deleted(other)
  }

  claim identical(self, Desk { ..old self, tickets: @tickets, deleted_count: @deleted_count })

  index = @tickets.find_where(ticket => ticket.id == id) else fail Undeletable.already_gone
  if @tickets[index].at(now, Calendar { hours: @hours, zone }).has_miss() {
    fail Undeletable.has_miss
  }

  _ = @tickets.remove(index)
  @deleted_count = (@deleted_count else 0) + 1
}

// Takes in the misses that time alone has brought, while nobody was changing the desk.
pub fn Desk.record_misses(edit self, now: Minute, zone: Zone) {
  spec opening = Calendar { hours: old @hours, zone }
  claim identical(self, Desk { ..old self, tickets: @tickets })
  claim @tickets.size == old @tickets.size
  claim every i, was in old @tickets {
    @tickets[i] == was.at(@tickets[i].as_of(), opening)
      and @tickets[i].reply.miss == was.at(now, opening).reply.miss
      and @tickets[i].solution.miss == was.at(now, opening).solution.miss
  }

  calendar = Calendar { hours: @hours, zone }
  for edit ticket in @tickets { ticket.record_misses(now, calendar) }
}

// Time can pass while the agent decides, so this is refused unless it changes just the misses that
// were agreed to.
fn Desk.correct(
  edit self,
  id: Int,
  correction: Correction,
  agreed: [MissChange],
  now: Minute,
  zone: Zone,
) -> Bool {
  spec calendars = (old self).calendars(zone)
  claim if result { has_ticket(old @tickets, id) }
  claim every was in old @tickets {
    was.id != id or result == is_correctable(was, correction, agreed, now, calendars)
  }

  claim identical(self, Desk { ..old self, tickets: @tickets })
  claim @tickets.size == old @tickets.size
  claim every i, was in old @tickets {
    @tickets[i]
      == (if result and was.id == id { correction.applied_to(was, calendars) } else { was })
  }

  claim every i, was in old @tickets { @tickets[i].as_of() >= was.as_of() }

  index = @tickets.find_where(ticket => ticket.id == id) else return false
  if correction.refusal(@tickets[index], now) is not none { return false }

  corrected = correction.applied_to(@tickets[index], @calendars(zone))
  if miss_changes(@tickets[index], corrected) != agreed { return false }
  @tickets[index] = corrected
  true
}

// Undoes a slip, unless the ticket has been changed since or that would erase a miss.
fn Desk.take_back(
  edit self,
  before: Ticket,
  after: Ticket,
  hours_version: Int,
  calendar: Calendar,
) -> Bool {
  claim if result { has_ticket(old @tickets, after.id) }
  claim every was in old @tickets {
    was.id != after.id
      or result == is_undoable(was, before, after, hours_version != @hours_version, calendar)
  }

  claim identical(self, Desk { ..old self, tickets: @tickets })
  claim @tickets.size == old @tickets.size
  claim every i, was in old @tickets {
    @tickets[i]
      == (if result and was.id == after.id { before.at(was.as_of(), calendar) } else { was })
  }

  claim every i, was in old @tickets { @tickets[i].as_of() >= was.as_of() }

  index = @tickets.find_where(ticket => ticket.id == after.id) else return false
  until = @tickets[index].as_of()
  if @tickets[index] != after.at(until, calendar) { return false }

  // The time since the slip has to be counted again, and Undo only does that by the present hours.
  if hours_version != @hours_version and before.as_of() < until { return false }

  restored = before.at(until, calendar)
  if not @tickets[index].misses_stand_in(restored) { return false }
  @tickets[index] = restored
  true
}

// Nothing calls this. It proves that a slip can be undone at any later time, if nothing else is
// changed or missed meanwhile, and that the ticket is then just as if it had been left alone.
pub fn undo_leaves_no_trace(
  take desk: Desk,
  index: Size,
  slip: Action,
  slipped_at: Minute,
  undone_at: Minute,
  zone: Zone,
) -> Bool {
  require index < desk.tickets.size and slipped_at <= undone_at
  claim result

  calendar = Calendar { hours: desk.hours, zone }
  hours_version = desk.hours_version
  before = desk.tickets[index].at(slipped_at, calendar)
  if not desk.apply(:act(before.id, slip), slipped_at, zone) { return false }

  proof numbers_differ(desk)
  after = copy desk.tickets[index]
  has_new_miss = not after.at(undone_at, calendar).misses_stand_in(before)
  is_undone = desk.apply(:take_back(before, after, hours_version), undone_at, zone)
  if is_undone { desk.tickets[index] == before.at(undone_at, calendar) } else { has_new_miss }
}
