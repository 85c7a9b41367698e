// What the page says about a clock.
import ./rules/ledger { Reason }
import ./rules/promises { Goal }
import ./rules/ticket { Ticket }
import ./wall_clock { span }

// A running clock with this many working minutes left, or fewer, is due soon.
pub const soon = 60

pub type Tone = calm | soon | late | paused | kept

pub fn tone(ticket: Ticket, goal: Goal) -> Tone {
  timer = ticket.timer(goal)
  match ticket.state(goal) {
    :finished => if timer.miss is none { :kept } else { :late }
    :paused => :paused
    :running if timer.left() <= 0 => :late
    :running => if timer.left() <= soon { :soon } else { :calm }
  }
}

// As in "35m left", "2h over" or "took 50m".
pub fn reading(ticket: Ticket, goal: Goal) -> Text {
  timer = ticket.timer(goal)
  if ticket.state(goal) == :finished { return "took {span(timer.ledger.counted)}" }
  if timer.left() < 0 { "{span(-timer.left())} over" } else { "{span(timer.left())} left" }
}

pub fn explain(reason: Reason) -> Text {
  match reason {
    :counted(column) | :paused(column) => column.title
    :replied => "Already replied"
    :closed => "Outside opening hours"
    :holiday(name) => "Holiday: {name}"
  }
}

// How a stretch is colored.
pub table Shade | title: Str {
  counted       | "Counted"
  closed        | "Closed"
  holiday       | "Holiday"
  customer      | "With the customer"
  done          | "Replied or solved"
}

pub table shade(reason: Reason) -> Shade {
  :counted(_)        => :counted
  :closed            => :closed
  :holiday(_)        => :holiday
  :paused(:customer) => :customer
  else               => :done
}
