// Deleting a ticket from storage.
import json
import page
import ./desks { Practice }
import ./real_time
import ./rules/desk { Desk, Undeletable }
import ./rules/minutes { day_length }
import ./rules/ticket { Ticket }
import ./state
import ./wall_clock { read_zone }

live saved_under: (page.StorageArea, Text) = if desks.is_practice {
  (desks.practice_area, desks.practice_key)
} else {
  (desks.own_area, desks.own_key)
}

// Whether the latest save of this tab's desk failed.
live has_failed = if desks.is_practice { desks.practice.has_failed } else { desks.own.has_failed }

pub type Deletion = done | refused(Undeletable) | not_saved

// Any other change stays in this tab if it can't be saved. A deletion is taken back instead, since
// its ticket would return with the next reload.
pub fn delete(id: Int) -> Deletion {
  state.refresh()
  (at, desk_zone) = (state.now, state.zone)
  before = desks.change((edit desk) => {
    was = copy desk
    desk.delete(id, at, desk_zone)
    was
  }) catch why {
    return :refused(why)
  }

  if not @has_failed { return finish_deleting() }

  // This tab's other changes may be what doesn't fit, so try without them, and then put them back.
  after = copy desks.current
  ticket = before.tickets.first_where(it => it.id == id) else panic("#{id} was just deleted")
  outcome = delete_from_saved(ticket) catch why { Deletion.refused(why) }
  kept = if outcome == :done { after } else { before }
  desks.change((edit desk) => desk = copy kept)
  outcome
}

// Deletes a ticket from the desk as it's saved, which this tab's has run ahead of.
fn delete_from_saved(ticket: Ticket) -> Deletion {
  (area, key) = @saved_under
  text = Storage.get(area, key) else return finish_deleting()
  var saved = decode_saved(text) else return :not_saved

  // If this ticket was never saved, another tab may have given its number to a different one.
  stored = copy saved.desk.tickets.first_where(
    it => it.id == ticket.id and it.received_at() == ticket.received_at()
  ) else return finish_deleting()

  // The time since that save is left out, since this tab has counted it with all that was done.
  var smaller = copy saved.desk
  smaller.delete(ticket.id, stored.as_of(), state.zone)
  desks.change((edit desk) => desk = copy smaller)
  if not @has_failed { return finish_deleting() }

  // The slot also refuses for good once another tab has saved. That tab's ticket is then the real
  // one, so it has to be as the question named it, and have no miss by now. What a later version
  // has saved wouldn't be written back in full.
  if stored.details != ticket.details or encode_saved(saved) != text { return :not_saved }
  at = real_time.minute + saved.minutes_skipped
  saved_zone = read_zone(saved.desk.zone_name, stored.as_of() / day_length, at / day_length)
  saved.desk.delete(ticket.id, at, saved_zone)
  is_saved = Storage.set_if_unchanged(area, key, text, encode_saved(saved))
  if is_saved { finish_deleting() } else { :not_saved }
}

// My desk is read as one that has skipped no time.
fn decode_saved(text: Str) -> Practice? {
  if desks.is_practice { return json.try_decode<Practice>(text) }
  Practice { desk: try json.try_decode<Desk>(text) }
}

fn encode_saved(saved: Practice) -> Text {
  if desks.is_practice { json.encode(saved) } else { json.encode(saved.desk) }
}

// A slot sets aside any text that it can't write back in full, and that would still have the
// ticket.
fn finish_deleting() -> Deletion {
  (area, key) = @saved_under
  _ = Storage.set(area, "{key}.replaced", none)
  :done
}
