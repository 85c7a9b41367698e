// What has happened to a ticket. It has all that a recount needs to do each thing again.
import json { Json }
import ./columns { Column }
import ./minutes { Minute }
import ./promises { Priority, Promise }

// Something that an agent did. A priority comes with the promises that it gave at the time.
pub type Deed = move(Column) | reply | prioritize(Priority, Promise) | note(Text)
pub Deed is Json

pub type Happening =
  | received(Priority)
  | moved(Column)
  | reopened(Column)
  | replied
  | replied_by_move
  | promised(Priority, Promise)
  | prioritized(Priority)  // Earlier versions saved a new priority without its promises.
  | noted(Text)
  | idle(Deed)  // It did nothing, but a later correction may change that.

pub Happening is Json

// When something was entered after the event, and why. A new ticket's entries have no reason.
pub data Logged is Json { at: Minute, reason: Text? }

pub data Entry is Json { at: Minute, what: Happening, logged: Logged? = none }

pub data TimedDeed { at: Minute, deed: Deed, logged: Logged? }

// The deed behind an entry, unless a recount has nothing to do for it.
pub fn Entry.deed(self) -> TimedDeed? {
  deed: Deed = match @what {
    :moved(to) | :reopened(to) => :move(to)
    :replied => :reply
    :promised(priority, promise) => :prioritize(priority, promise)
    :noted(text) => :note(text)
    :idle(done) => done
    :received(_) | :replied_by_move | :prioritized(_) => return none
  }

  TimedDeed { at: @at, deed, logged: @logged }
}
