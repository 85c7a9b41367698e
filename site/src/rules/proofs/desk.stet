part of desk

pub proof fn numbers_differ(desk: Desk) {
  claim every i, one in desk.tickets {
    every j, other in desk.tickets { i == j or one.id != other.id }
  }
}

// This is only for claims, which can't call a method that edits.
fn after_action(ticket: Ticket, action: Action, promises: Promises) -> Ticket {
  var changed = ticket
  changed.act(action, promises)
  changed
}

// Nothing calls this. It proves that a slip can be undone at any later time, if nothing else is
// changed or missed meanwhile, and that the ticket is then just as if it had been left alone.
pub fn undo_leaves_no_trace(
  take desk: Desk,
  index: Size,
  slip: Action,
  slipped_at: Minute,
  undone_at: Minute,
  zone: Zone,
) -> Bool {
  require index < desk.tickets.size and slipped_at <= undone_at
  claim result

  calendar = desk.calendar(zone)
  hours_version = desk.hours_version
  before = desk.tickets[index].at(slipped_at, calendar)
  if not desk.apply(:act(before.id, slip), slipped_at, zone) { return false }

  proof numbers_differ(desk)
  after = copy desk.tickets[index]
  has_new_miss = not after.at(undone_at, calendar).misses_stand_in(before)
  is_undone = desk.apply(:take_back(before, after, hours_version), undone_at, zone)
  if is_undone { desk.tickets[index] == before.at(undone_at, calendar) } else { has_new_miss }
}
