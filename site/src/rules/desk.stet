// Everything that's saved, and the one way to change it.
import json { Json }
import ./calendar { Calendar, DayHours, Holiday, Hours }
import ./ledger { stretches_stay }
import ./minutes { Day, Minute, Zone }
import ./promises { Priority, Promises, usual_promises }
import ./ticket { Action, Details, Ticket, misses_stay }

const first_id = 101

pub type Desk {
  pub readonly zone_name: Text,
  pub readonly hours: Hours,
  pub readonly promises: Promises,
  pub readonly tickets: List<Ticket>,
  // This goes up with each change of the hours, the zone or the holidays.
  pub readonly hours_version: Int = 0,
}
  // No two tickets share a number, so a change can't reach the wrong one.
  claim every i, ticket in @tickets { ticket.id == first_id + i }

pub Desk is Json

pub type Change =
  | add_ticket(details: Details, priority: Priority, received_at: Minute)
  | act(id: Int, action: Action)
  | take_back(before: Ticket, after: Ticket, hours_version: Int)
  | set_week(week: List<DayHours>, zone_name: Text)
  | add_holiday(Holiday)
  | remove_holiday(Day)
  | set_promises(Promises)

pub fn Desk.new(zone_name: Text, hours: Hours) -> Desk {
  Desk { zone_name, hours, promises: usual_promises(), tickets: [] }
}

pub fn Desk.next_id(self) -> Int { first_id + @tickets.size }

// Whether every ticket of `earlier` is still here, along with any promise that it missed.
spec fn keeps_records(tickets: [Ticket], earlier: [Ticket]) -> Bool {
  earlier.size <= tickets.size
    and every i in 0..earlier.size { misses_stay(earlier[i], tickets[i]) }
}

// This is only for claims, which can't call a method that edits.
fn after_action(ticket: Ticket, action: Action, promises: Promises) -> Ticket {
  var changed = ticket
  changed.act(action, promises)
  changed
}

// Makes a change at `now`, and returns false if it's refused. The clocks are first brought up to
// that minute, so new hours or holidays only apply from then on.
pub fn Desk.apply(edit self, change: Change, now: Minute, zone: Zone) -> Bool {
  // No change of any kind loses a ticket, or erases or alters a missed promise.
  claim keeps_records(@tickets, old @tickets)

  // The time before a change is counted by the hours from before it. After that, just the ticket
  // that it names is touched.
  spec earlier = Calendar { hours: old @hours, zone }
  claim every i, was in old @tickets {
    match change {
      :act(id, action) if id == was.id =>
        @tickets[i] == after_action(was.at(now, earlier), action, old @promises)
      :take_back(before, after, _) if result and after.id == was.id =>
        @tickets[i] == before.at(max(now, was.as_of()), earlier)
      else => @tickets[i] == was.at(now, earlier)
    }
  }

  claim if change is :add_ticket(details, priority, received_at) {
    received = Ticket(old @next_id(), details, priority, old @promises, min(received_at, now))
    @tickets.size == old @tickets.size + 1
      and @tickets[old @tickets.size] == received.at(now, earlier)
  } else {
    @tickets.size == old @tickets.size
  }

  // Time that's saved is never given back, and only Undo can give it another reason.
  claim every ticket in @tickets { ticket.as_of() >= now }
  claim every i, was in old @tickets { @tickets[i].as_of() >= was.as_of() }
  claim change is :take_back(_, _, _) or every i, was in old @tickets {
    stretches_stay(was.reply.ledger, @tickets[i].reply.ledger)
      and stretches_stay(was.solution.ledger, @tickets[i].solution.ledger)
  }

  calendar = Calendar { hours: @hours, zone }
  catch_up(edit @tickets, now, calendar)

  match change {
    :add_ticket(details, priority, received_at) => {
      received = Ticket(@next_id(), details, priority, @promises, min(received_at, now))
      @tickets.push(received.at(now, calendar))
    }
    :act(id, action) => {
      index = @tickets.find_where(ticket => ticket.id == id) else return false
      @tickets[index].act(action, @promises)
    }
    :take_back(before, after, version) => return @take_back(before, after, version, calendar)
    :set_week(week, zone_name) => {
      @hours.week = week
      @zone_name = zone_name
      @hours_version += 1
    }
    :add_holiday(holiday) => {
      if @hours.holiday_on(holiday.day) is not none { return false }
      @hours.holidays.push(holiday)
      @hours_version += 1
    }
    :remove_holiday(day) => {
      @hours.holidays.retain(holiday => holiday.day != day)
      @hours_version += 1
    }
    :set_promises(promises) => @promises = promises
  }

  true
}

fn catch_up(edit tickets: List<Ticket>, now: Minute, calendar: Calendar) {
  claim keeps_records(tickets, old tickets)
  claim tickets.size == old tickets.size
  claim every i, was in old tickets { tickets[i] == was.at(now, calendar) }
  claim every i, was in old tickets {
    tickets[i].as_of() == max(now, was.as_of())
      and stretches_stay(was.reply.ledger, tickets[i].reply.ledger)
      and stretches_stay(was.solution.ledger, tickets[i].solution.ledger)
  }

  for edit ticket in tickets { ticket.catch_up(now, calendar) }
}

// Undoes a slip, unless the ticket has been changed since or that would erase a miss.
fn Desk.take_back(
  edit self,
  before: Ticket,
  after: Ticket,
  hours_version: Int,
  calendar: Calendar,
) -> Bool {
  claim identical(self, Desk { ..old self, tickets: @tickets })
  claim @tickets.size == old @tickets.size
  claim every i, was in old @tickets {
    @tickets[i]
      == (if result and was.id == after.id { before.at(was.as_of(), calendar) } else { was })
  }

  claim every i, was in old @tickets { @tickets[i].as_of() >= was.as_of() }

  index = @tickets.find_where(ticket => ticket.id == after.id) else return false
  until = @tickets[index].as_of()
  if @tickets[index] != after.at(until, calendar) { return false }

  // The time since the slip has to be counted again, which can't be done if its hours are gone.
  if hours_version != @hours_version and before.as_of() < until { return false }

  restored = before.at(until, calendar)
  if not restored.keeps_record_of(@tickets[index]) { return false }
  @tickets[index] = restored
  true
}
