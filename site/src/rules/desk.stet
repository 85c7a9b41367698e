// Everything that's saved, and how it changes. The spec functions that its claims name are in
// claims/desk.stet, and what only the proofs need is in proofs/desk.stet.
import json { Json }
import ./calendar { Calendar, DayHours, Holiday, Hours }
import ./correction { Correction, LateEntry, MissChange, backdated, bad_entry, miss_changes }
import ./eras { Calendars, Era }
import ./ledger { stretches_stay }
import ./minutes { Day, Minute, Zone }
import ./misses { misses_stand, misses_stay_on_record, never_missed }
import ./promises { Priority, Promises, usual_promises }
import ./ticket { Action, Details, Ticket }

part claims/desk, proofs/desk

const first_id = 101

pub type Desk {
  pub readonly zone_name: Text,
  pub readonly hours: Hours,
  pub readonly promises: Promises,
  pub readonly tickets: List<Ticket>,
  // This goes up with each change of the hours, the zone or the holidays.
  pub readonly hours_version: Int = 0,
  pub readonly eras: List<Era> = [],
  // A deleted ticket has still used up its number. This is none until the first, so that a desk
  // from before deletions can be put back as the very text that it was saved as.
  deleted_count: Size? = none,
}
  // No two tickets share a number, so a change can't reach the wrong one.
  claim every i in 1..@tickets.size { @tickets[i - 1].id < @tickets[i].id }
  claim every ticket in @tickets {
    first_id <= ticket.id < first_id + @tickets.size + (@deleted_count else 0)
  }
  // The rest cover any way to change a desk, even one that's added later.
  claim every method { reuses_no_number(old self, self) }
  // No miss ever leaves the record, so a ticket that has one can't go.
  claim every method {
    every was in old @tickets {
      never_missed(was) or any ticket in @tickets { misses_stay_on_record(was, ticket) }
    }
  }
  // Only a deletion removes a ticket, or moves the others up.
  claim every method except [delete] {
    old @tickets.size <= @tickets.size and every i, was in old @tickets { @tickets[i].id == was.id }
  }
  // Only a correction withdraws a miss. `apply` can make one, and has its own claim about that.
  // `delete` moves tickets up, so this can't pair them off, and it claims that they don't change.
  claim every method except [correct, apply, delete] {
    every i, was in old @tickets { misses_stand(was, @tickets[i]) }
  }

pub Desk is Json { is_saved = true }

pub type Change =
  | add_ticket(details: Details, priority: Priority, received_at: Minute, entries: List<LateEntry>)
  | act(id: Int, action: Action)
  | correct(id: Int, correction: Correction, agreed: List<MissChange>)
  | take_back(before: Ticket, after: Ticket, hours_version: Int)
  | set_week(week: List<DayHours>, zone_name: Text)
  | add_holiday(Holiday)
  | remove_holiday(Day)
  | set_promises(Promises)

pub fn Desk.new(zone_name: Text, hours: Hours) -> Desk {
  Desk { zone_name, hours, promises: usual_promises(), tickets: [] }
}

pub fn Desk.next_id(self) -> Int { first_id + @tickets.size + (@deleted_count else 0) }

pub fn Desk.has_deleted(self, id: Int) -> Bool {
  first_id <= id < @next_id() and not @tickets.any(ticket => ticket.id == id)
}

// The present hours and holidays. Only the page can look up a zone, so it's passed in.
pub fn Desk.calendar(self, zone: Zone) -> Calendar {
  // Other claims are stated in terms of this.
  claim result.hours == @hours and result.zone == zone

  Calendar { hours: @hours, zone }
}

pub fn Desk.calendars(self, zone: Zone) -> Calendars {
  Calendars { past: @eras, present: @calendar(zone) }
}

// Makes a change at `now`, and returns false if it's refused. The clocks are first brought up to
// that minute, so new hours or holidays only apply from then on.
pub fn Desk.apply(edit self, change: Change, now: Minute, zone: Zone) -> Bool {
  claim is_made_just_if_allowed(old self, change, result, now, zone)
  claim changes_just_its_ticket(old self, self, change, result, now, zone)
  claim adds_just_its_ticket(old self, self, change, result, now, zone)
  claim changes_just_its_setting(old self, self, change, result)
  claim withdraws_only_by_correction(old self, self, change, result)
  claim marks_new_hours(old self, self)
  claim keeps_old_hours(old self, self, zone)
  claim only_moves_time_on(old self, self, now)
  claim change is :take_back(_, _, _) | :correct(_, _, _) or keeps_stretches(old self, self)

  // No change brings back a deleted ticket, though Undo holds a whole copy of one.
  claim every id: Int { @has_deleted(id) == (old self).has_deleted(id) }

  calendar = @calendar(zone)
  proof numbers_differ(self)
  catch_up(edit @tickets, now, calendar)

  match change {
    :add_ticket(details, priority, received_at, entries) => {
      received = Ticket(@next_id(), details, priority, @promises, min(received_at, now))
      if bad_entry(received, entries, now) is not none { return false }
      @tickets.push(backdated(received, entries, now, calendar))
    }
    :act(id, action) => {
      index = @tickets.find_where(ticket => ticket.id == id) else return false
      @tickets[index].act(action, @promises)
    }
    :correct(id, correction, agreed) => return @correct(id, correction, agreed, now, zone)
    :take_back(before, after, version) => return @take_back(before, after, version, calendar)
    :set_week(week, zone_name) => {
      @hours.week = week
      @zone_name = zone_name
      @retire(calendar, now)
    }
    :add_holiday(holiday) => {
      if @hours.holiday_on(holiday.day) is not none { return false }
      @hours.holidays.push(holiday)
      @retire(calendar, now)
    }
    :remove_holiday(day) => {
      @hours.holidays.retain(holiday => holiday.day != day)
      @retire(calendar, now)
    }
    :set_promises(promises) => @promises = promises
  }

  true
}

fn Desk.retire(edit self, calendar: Calendar, now: Minute) {
  proved require every ticket in @tickets { ticket.as_of() >= now }

  @hours_version += 1
  if not @tickets.is_empty() { @eras.push(Era(calendar, now, @tickets, @next_id())) }
}

fn catch_up(edit tickets: List<Ticket>, now: Minute, calendar: Calendar) {
  claim tickets.size == old tickets.size
  claim every i, was in old tickets { misses_stand(was, tickets[i]) }
  claim every i, was in old tickets { tickets[i] == was.at(now, calendar) }
  claim every i, was in old tickets {
    tickets[i].as_of() == max(now, was.as_of())
      and stretches_stay(was.reply.ledger, tickets[i].reply.ledger)
      and stretches_stay(was.solution.ledger, tickets[i].solution.ledger)
  }

  for edit ticket in tickets { ticket.catch_up(now, calendar) }
}

pub type Undeletable = already_gone | has_miss

// A miss that has come by `now` counts, though it may not have been taken in. This isn't a Change,
// since each of those moves every ticket's saved time on.
pub fn Desk.delete(edit self, id: Int, now: Minute, zone: Zone) {
  claim succeeds == any was in old @tickets {
    was.id == id and never_missed(was.at(now, (old self).calendar(zone)))
  }

  claim if succeeds { @has_deleted(id) } else { identical(self, old self) }
  claim if succeeds { @tickets == (old @tickets).filter(ticket => ticket.id != id) }
  claim @next_id() == old @next_id()
  claim every other: Int {
    other == id or @has_deleted(other) == (old self).has_deleted(other)
  }

  claim identical(self, Desk { ..old self, tickets: @tickets, deleted_count: @deleted_count })

  index = @tickets.find_where(ticket => ticket.id == id) else fail Undeletable.already_gone
  if @tickets[index].at(now, @calendar(zone)).has_miss() { fail Undeletable.has_miss }

  _ = @tickets.remove(index)
  @deleted_count = (@deleted_count else 0) + 1
}

// Takes in the misses that time alone has brought, while nobody was changing the desk.
pub fn Desk.record_misses(edit self, now: Minute, zone: Zone) {
  claim identical(self, Desk { ..old self, tickets: @tickets })
  claim @tickets.size == old @tickets.size
  claim every i, was in old @tickets {
    shown = was.at(now, @calendar(zone))
    @tickets[i] == was.at(@tickets[i].as_of(), @calendar(zone))
      and @tickets[i].reply.miss == shown.reply.miss
      and @tickets[i].solution.miss == shown.solution.miss
  }

  calendar = @calendar(zone)
  for edit ticket in @tickets { ticket.record_misses(now, calendar) }
}

// Time can pass while the agent decides, so this is refused unless it changes just the misses that
// were agreed to.
fn Desk.correct(
  edit self,
  id: Int,
  correction: Correction,
  agreed: [MissChange],
  now: Minute,
  zone: Zone,
) -> Bool {
  spec calendars = (old self).calendars(zone)
  claim if result { has_ticket(old @tickets, id) }
  claim every was in old @tickets {
    was.id != id or result == is_correctable(was, correction, agreed, now, calendars)
  }

  claim identical(self, Desk { ..old self, tickets: @tickets })
  claim @tickets.size == old @tickets.size
  claim every i, was in old @tickets {
    @tickets[i]
      == (if result and was.id == id { correction.applied_to(was, calendars) } else { was })
  }

  claim every i, was in old @tickets { @tickets[i].as_of() >= was.as_of() }

  index = @tickets.find_where(ticket => ticket.id == id) else return false
  if correction.refusal(@tickets[index], now) is not none { return false }

  corrected = correction.applied_to(@tickets[index], @calendars(zone))
  if miss_changes(@tickets[index], corrected) != agreed { return false }
  @tickets[index] = corrected
  true
}

// Undoes a slip, unless the ticket has been changed since or that would erase a miss.
fn Desk.take_back(
  edit self,
  before: Ticket,
  after: Ticket,
  hours_version: Int,
  calendar: Calendar,
) -> Bool {
  claim if result { has_ticket(old @tickets, after.id) }
  claim every was in old @tickets {
    was.id != after.id
      or result == is_undoable(was, before, after, hours_version != @hours_version, calendar)
  }

  claim identical(self, Desk { ..old self, tickets: @tickets })
  claim @tickets.size == old @tickets.size
  claim every i, was in old @tickets {
    @tickets[i]
      == (if result and was.id == after.id { before.at(was.as_of(), calendar) } else { was })
  }

  claim every i, was in old @tickets { @tickets[i].as_of() >= was.as_of() }

  index = @tickets.find_where(ticket => ticket.id == after.id) else return false
  until = @tickets[index].as_of()
  if @tickets[index] != after.at(until, calendar) { return false }

  // The time since the slip has to be counted again, and Undo only does that by the present hours.
  if hours_version != @hours_version and before.as_of() < until { return false }

  restored = before.at(until, calendar)
  if not @tickets[index].misses_stand_in(restored) { return false }
  @tickets[index] = restored
  true
}
