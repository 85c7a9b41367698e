// The hours, zones and holidays that a desk used to have, so that a minute can be counted again by
// the ones that applied to it.
import json { Json }
import ./calendar { Calendar, working_minutes }
import ./ledger { stretches_stay }
import ./minutes { Minute }
import ./ticket { Ticket, differs_only_in_clocks }

data SavedTime is Json { id: Int, at: Minute }

// A calendar that has been replaced. A ticket that's added afterwards never runs under it, even if
// it's backdated. One whose saved time was ahead of the device's clock keeps it up to that time.
pub type Era {
  pub readonly calendar: Calendar,
  ended_at: Minute,
  next_id: Int,
  ahead: List<SavedTime>,
}

pub Era is Json

pub fn Era.new(calendar: Calendar, now: Minute, tickets: [Ticket], next_id: Int) -> Era {
  proved require every i in 1..tickets.size { tickets[i - 1].id < tickets[i].id }
  proved require every ticket in tickets { ticket.id < next_id and ticket.as_of() >= now }

  claim result.calendar == calendar
  claim every ticket in tickets { result.end_for(ticket.id) == ticket.as_of() }
  claim every id: Int { (result.end_for(id) is none) == (id >= next_id) }

  ahead = tickets.filter(it => it.as_of() > now).map(it => SavedTime { id: it.id, at: it.as_of() })
  Era { calendar, ended_at: now, next_id, ahead }
}

// When this calendar stopped applying to a ticket, if it ever did apply.
pub fn Era.end_for(self, id: Int) -> Minute? {
  if id >= @next_id { return none }
  @ahead.first_where(it => it.id == id)?.at else @ended_at
}

// Every calendar that a desk has had, with the oldest first.
pub data Calendars { past: List<Era>, present: Calendar }

// The calendar that applied to a ticket's minute is the oldest that hadn't yet ended for it.
pub spec fn was_open(calendars: Calendars, id: Int, minute: Minute) -> Bool {
  match calendars.past.find_where(era => minute < (era.end_for(id) else 0)) {
    some(index) => calendars.past[index].calendar.status_at(minute) is :open
    none => calendars.present.status_at(minute) is :open
  }
}

pub spec fn open_minutes(calendars: Calendars, id: Int, from: Minute, to: Minute) -> Int {
  decreases max(0, to - from)

  if to <= from { return 0 }
  open_minutes(calendars, id, from, to - 1) + (if was_open(calendars, id, to - 1) { 1 } else { 0 })
}

// Whether each clock that was running has counted that many more minutes, and any other has none.
pub spec fn has_counted(before: Ticket, after: Ticket, minutes: Int) -> Bool {
  after.reply.ledger.counted
      == before.reply.ledger.counted + (if before.replied_at is none { minutes } else { 0 })
    and after.solution.ledger.counted
      == before.solution.ledger.counted
        + (if before.column is :customer | :solved { 0 } else { minutes })
}

// While one calendar applies, the open minutes are its working minutes.
proof fn counts_by(
  calendar: Calendar,
  calendars: Calendars,
  id: Int,
  from: Minute,
  middle: Minute,
  to: Minute,
) {
  require from <= middle
  require every minute in middle..to {
    was_open(calendars, id, minute) == (calendar.status_at(minute) is :open)
  }

  claim open_minutes(calendars, id, from, max(middle, to))
    == open_minutes(calendars, id, from, middle) + working_minutes(calendar, middle, to)
  decreases max(0, to - middle)

  if middle < to { counts_by(calendar, calendars, id, from, middle, to - 1) }
}

// Accounts for a ticket's time up to `to`, with each minute under the calendar that applied to it.
pub fn Calendars.catch_up(self, edit ticket: Ticket, to: Minute) {
  claim ticket.as_of() == max(to, old ticket.as_of())
  claim if @past.is_empty() { ticket == (old ticket).at(to, @present) }
  claim differs_only_in_clocks(old ticket, ticket)
  claim stretches_stay(old ticket.reply.ledger, ticket.reply.ledger)
  claim stretches_stay(old ticket.solution.ledger, ticket.solution.ledger)

  spec id = old ticket.id
  spec from = old ticket.as_of()
  claim has_counted(old ticket, ticket, open_minutes(self, id, from, ticket.as_of()))

  for index, era in @past {
    invariant has_counted(old ticket, ticket, open_minutes(self, id, from, ticket.as_of()))
    invariant every i in 0..index { min(to, @past[i].end_for(id) else 0) <= ticket.as_of() }

    end = era.end_for(ticket.id) else continue
    proof counts_by(era.calendar, self, id, from, ticket.as_of(), min(to, end))
    ticket.catch_up(min(to, end), era.calendar)
  }

  proof counts_by(@present, self, id, from, ticket.as_of(), to)
  ticket.catch_up(to, @present)
}
