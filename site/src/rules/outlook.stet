// Where a promise stands. The card, the opened card, the timeline and the week all go by this.
import ./calendar { Calendar }
import ./minutes { Minute }
import ./promises { Goal }
import ./ticket { Ticket }
import ./timer { Timer }

pub type Expiry =
  | passed(Minute)
  | coming(Minute)
  | at_opening(Minute)  // No time is left, but the desk is closed, so the promise is still owed.
  | out_of_sight

// When a clock ran out, or when it will if it runs on, looking as far as `limit`.
pub fn expiry_of(timer: Timer, calendar: Calendar, limit: Minute) -> Expiry {
  if timer.expired_at() is some(at) { return :passed(at) }
  due = timer.due_at(calendar, limit) else return :out_of_sight
  if timer.is_owed_by_opening(calendar) { :at_opening(due) } else { :coming(due) }
}

// A paused clock has no expiry here, since that takes a search, and only an opened card shows it.
pub type Outlook = finished(Minute) | paused | running(Expiry)

pub fn outlook_of(ticket: Ticket, goal: Goal, calendar: Calendar, limit: Minute) -> Outlook {
  if ticket.finished_at(goal) is some(at) { return :finished(at) }
  if ticket.state(goal) == :paused { return :paused }
  :running(expiry_of(ticket.timer(goal), calendar, limit))
}

// When a running clock will run out, unless it already has.
pub fn Outlook.coming_expiry(self) -> Minute? {
  if self is :running(:coming(at) | :at_opening(at)) { at } else { none }
}
