// What has happened to a ticket. It has all that a recount needs to do each thing again.
//
// Four types describe what an agent did, since each has to hold something different:
//
// - An `Action`, in ticket.stet, is what an agent asks for now. It can be a new subject or
//   customer, which the history leaves out, and its priority has no promises yet.
// - A `LateDeed`, in correction.stet, is what may be logged after the event: just a reply or a
//   move.
// - A `Deed` is what both of those become, and what a recount does again. Its priority has the
//   promises that it gave at the time, since the desk's may have changed.
// - A `Happening` is what came of a deed, as the history shows it. One move can be a first reply
//   too, or a reopening, or do nothing, and a recount can change which. An arrival is one as well.
import json { Json }
import ./columns { Column }
import ./minutes { Minute }
import ./promises { Priority, Promise }

pub type Deed = move(Column) | reply | prioritize(Priority, Promise) | note(Text)
pub Deed is Json

pub type Happening =
  | received(Priority)
  | moved(Column)
  | reopened(Column)
  | replied
  | replied_by_move
  | promised(Priority, Promise)
  | prioritized(Priority)  // Earlier versions saved a new priority without its promises.
  | noted(Text)
  | idle(Deed)  // It did nothing, but a later correction may change that.

pub Happening is Json

// When something was entered after the event, and why. A new ticket's entries have no reason.
pub data Logged is Json { at: Minute, reason: Text? }

pub data Entry is Json { at: Minute, what: Happening, logged: Logged? = none }

pub data TimedDeed { at: Minute, deed: Deed, logged: Logged? }

// The deed behind an entry, unless a recount has nothing to do for it.
pub fn Entry.deed(self) -> TimedDeed? {
  deed: Deed = match @what {
    :moved(to) | :reopened(to) => :move(to)
    :replied => :reply
    :promised(priority, promise) => :prioritize(priority, promise)
    :noted(text) => :note(text)
    :idle(done) => done
    :received(_) | :replied_by_move | :prioritized(_) => return none
  }

  TimedDeed { at: @at, deed, logged: @logged }
}
