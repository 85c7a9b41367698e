// Deletes a ticket from this tab's desk, and from storage.
//
// Any other change stays in the tab if it can't be saved. A deletion is taken back instead, since
// its ticket would return with the next reload. So it has up to three tries at saving:
//
// 1. `save_tab_without` is the usual way.
// 2. `save_stored_without` is for storage that has no room for this tab's unsaved changes.
// 3. `write_around_slot` is for a slot that refuses for good, as one with unsaved changes does once
//    another tab has saved.
import json { Json }
import storage
import ./desks { Place, Saved }
import ./real_time
import ./rules/desk { Desk, Undeletable }
import ./rules/minutes { day_length }
import ./rules/ticket { Ticket }
import ./state
import ./wall_clock { read_zone }

pub type Deletion = done | refused(Undeletable) | not_saved

pub fn delete(id: Int) -> Deletion {
  state.refresh()
  match desks.mode {
    :own => delete_in(desks.own, desks.own_place, id)
    :practice => delete_in(desks.practice, desks.practice_place, id)
  }
}

fn delete_in<T: Saved + Json>(slot: storage.slot<T>, place: Place, id: Int) -> Deletion {
  with_ticket = save_tab_without(id) catch why { return :refused(why) }
  if not slot.has_failed {
    drop_set_aside(place)
    return :done
  }

  // The slot holds this tab's desk without the ticket. The second try puts the stored desk there,
  // so this tab's has to go back afterwards, with the ticket unless that has left storage.
  without_ticket = copy desks.current
  ticket = with_ticket.tickets.first_where(it => it.id == id) else panic("#{id} was just deleted")
  outcome = delete_from_storage(slot, place, ticket) catch why { Deletion.refused(why) }
  if outcome == :done { drop_set_aside(place) }
  put_in_slot(if outcome == :done { without_ticket } else { with_ticket })
  outcome
}

// Deletes a ticket from the desk that's in storage, which this tab's has run ahead of.
fn delete_from_storage<T: Saved + Json>(
  slot: storage.slot<T>,
  place: Place,
  ticket: Ticket,
) -> Deletion {
  text = Storage.get(place.area, place.key) else return :done
  stored = json.try_decode<T>(text) else return :not_saved

  // If this ticket was never saved, another tab may have given its number to a different one.
  stored_ticket = stored.held_desk().tickets
      .first_where(it => it.id == ticket.id and it.received_at() == ticket.received_at())
    else return :done

  save_stored_without(stored.held_desk(), stored_ticket)
  if not slot.has_failed { return :done }

  // Another tab's ticket is the real one, so it has to be as the question named it.
  if stored_ticket.details != ticket.details { return :not_saved }
  if write_around_slot(place, text, stored, stored_ticket) { :done } else { :not_saved }
}

// The first try. Returns this tab's desk as it was.
fn save_tab_without(id: Int) -> Desk {
  (now, zone) = (state.now, state.zone)
  desks.change((edit desk) => {
    before = copy desk
    desk.delete(id, now, zone)
    before
  })
}

// The second try. It doesn't judge the time since the stored desk was saved, since the first try
// has done that, knowing of any reply that's still unsaved.
fn save_stored_without(take stored: Desk, ticket: Ticket) {
  stored.delete(ticket.id, ticket.as_of(), state.zone)
  put_in_slot(stored)
}

// The third try, which leaves the slot as it is. This tab hasn't seen what the other did to the
// ticket, so it's judged up to now, by the stored desk's own time and zone. Returns whether it's
// saved.
fn write_around_slot<T: Saved + Json>(place: Place, text: Str, stored: T, ticket: Ticket) -> Bool {
  // What a later version has saved wouldn't be written back in full.
  if json.encode(stored) != text { return false }

  var desk = copy stored.held_desk()
  now = real_time.minute + stored.time_skipped()
  zone = read_zone(desk.zone_name, ticket.as_of() / day_length, now / day_length)
  desk.delete(ticket.id, now, zone)
  Storage.set_if_unchanged(place.area, place.key, text, json.encode(stored.holding(desk)))
}

fn put_in_slot(desk: Desk) { desks.change((edit held) => held = copy desk) }

// A slot sets aside any text that it can't write back in full, and that would still have the
// ticket.
fn drop_set_aside(place: Place) { _ = Storage.set(place.area, "{place.key}.replaced", none) }
