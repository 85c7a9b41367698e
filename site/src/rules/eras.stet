// The hours, zones and holidays that a desk used to have, so that a minute can be counted again by
// the ones that applied to it.
import json { Json }
import ./calendar { Calendar }
import ./ledger { stretches_stay }
import ./minutes { Minute }
import ./ticket { Ticket, differs_only_in_clocks }

data SavedTime is Json { id: Int, at: Minute }

// A calendar that has been replaced. A ticket that's added afterwards never runs under it, even if
// it's backdated. One whose saved time was ahead of the device's clock keeps it up to that time.
pub type Era {
  pub readonly calendar: Calendar,
  ended_at: Minute,
  next_id: Int,
  ahead: List<SavedTime>,
}

pub Era is Json

// The tickets have all been brought up to `now`.
pub fn Era.new(calendar: Calendar, now: Minute, tickets: [Ticket], next_id: Int) -> Era {
  ahead = tickets.filter(it => it.as_of() > now).map(it => SavedTime { id: it.id, at: it.as_of() })
  Era { calendar, ended_at: now, next_id, ahead }
}

// When this calendar stopped applying to a ticket, if it ever did apply.
pub fn Era.end_for(self, id: Int) -> Minute? {
  if id >= @next_id { return none }
  @ahead.first_where(it => it.id == id)?.at else @ended_at
}

// Every calendar that a desk has had, with the oldest first.
pub data Calendars { past: List<Era>, present: Calendar }

// Accounts for a ticket's time up to `to`, with each minute under the calendar that applied to it.
pub fn Calendars.catch_up(self, edit ticket: Ticket, to: Minute) {
  claim ticket.as_of() == max(to, old ticket.as_of())
  claim if @past.is_empty() { ticket == (old ticket).at(to, @present) }
  claim differs_only_in_clocks(old ticket, ticket)
  claim stretches_stay(old ticket.reply.ledger, ticket.reply.ledger)
  claim stretches_stay(old ticket.solution.ledger, ticket.solution.ledger)

  for era in @past {
    if era.end_for(ticket.id) is some(end) { ticket.catch_up(min(to, end), era.calendar) }
  }

  ticket.catch_up(to, @present)
}
