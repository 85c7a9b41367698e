// What a new ticket would be, so that the page can refuse it, or ask first, before it's added.
import ./calendar { Calendar }
import ./correction { LateEntry, Refusal, backdated, bad_entry, max_backdating_days }
import ./desk { Desk }
import ./minutes { Minute, day_length }
import ./promises { Priority }
import ./ticket { Details, Ticket }

// A new ticket as it's entered. If no time is given, it arrives when it's added.
pub data Arrival {
  details: Details,
  priority: Priority,
  received_at: Int?,
  entries: List<LateEntry>,
}

pub type BadArrival = out_of_range | bad_entry(Refusal, received: Ticket)

// The ticket that the desk would have, if this were added now.
pub fn Arrival.trial(self, desk: Desk, now: Minute, calendar: Calendar) -> Ticket {
  at = @received_at else now
  if not 0 <= now - at <= max_backdating_days * day_length { fail BadArrival.out_of_range }

  received = Ticket(desk.next_id(), @details, @priority, desk.promises, at)
  if bad_entry(received, @entries, now) is some(refusal) {
    fail BadArrival.bad_entry(refusal, received)
  }

  backdated(received, @entries, now, calendar)
}
