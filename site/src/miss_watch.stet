// A miss is worked out from the time, so until it's saved, setting the clock back would erase it.
import ./desks
import ./state

// Whether a ticket shows a miss that its saved copy lacks.
live has_unsaved_miss = List
  .filled_by(state.tickets.size, i => state.tickets[i].misses_stand_in(desks.current.tickets[i]))
  .has(false)

task watch_for_misses {
  run while @has_unsaved_miss

  loop {
    // What a crash has taken comes back a moment after the page opens, and mustn't be saved over.
    await sleep(5s)
    save_misses()
  }
}

pub fn save_misses() {
  state.refresh()
  (now, zone) = (state.now, state.zone)
  desks.change((edit desk) => desk.record_misses(now, zone))
}
