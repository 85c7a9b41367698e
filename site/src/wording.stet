// What the page says about a clock.
import ./rules/promises { Goal }
import ./rules/ticket { Ticket }
import ./wall_clock { span }

// A running clock with this many working minutes left, or fewer, is due soon.
pub const soon = 60

pub type Tone = calm | soon | late | paused | kept

pub fn tone(ticket: Ticket, goal: Goal) -> Tone {
  timer = ticket.timer(goal)
  match ticket.state(goal) {
    :finished => if timer.miss is none { :kept } else { :late }
    :paused => :paused
    :running if timer.left() <= 0 => :late
    :running => if timer.left() <= soon { :soon } else { :calm }
  }
}

// As in "35m left", "2h over" or "took 50m".
pub fn reading(ticket: Ticket, goal: Goal) -> Text {
  timer = ticket.timer(goal)
  if ticket.state(goal) == :finished { return "took {span(timer.ledger.counted)}" }
  if timer.left() < 0 { "{span(-timer.left())} over" } else { "{span(timer.left())} left" }
}
