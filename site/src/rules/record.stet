// How the team has done against its promises.
import ./promises { Goal }
import ./ticket { Ticket }
import ./timer { Allowance }

pub table Outcome | title: Str {
  missed          | "Missed"
  owed            | "Still owed"
  kept            | "Kept"
}

pub fn outcome(ticket: Ticket, goal: Goal) -> Outcome {
  spec timer = ticket.timer(goal)
  claim (result == :missed) == (timer.miss is not none)
  spec is_done = if goal == :reply {
    ticket.replied_at is not none
  } else {
    ticket.column == :solved
  }

  claim (result == :kept) == (is_done and timer.miss is none)

  // A promise that ran over is never reported as kept, or as still in time.
  claim result == :missed or timer.ledger.counted <= timer.allowed

  if ticket.timer(goal).miss is not none { return :missed }
  if ticket.state(goal) == :finished { :kept } else { :owed }
}

// The promise behind an outcome, which may not be that of the ticket's present priority.
pub fn judged_by(ticket: Ticket, goal: Goal) -> Allowance {
  spec clock = ticket.timer(goal)
  claim result == (if clock.miss is some(miss) { miss.allowed } else { clock.allowed })

  // The record never shows more time than was promised, unless it shows a miss.
  claim outcome(ticket, goal) == :missed or clock.ledger.counted <= result

  timer = ticket.timer(goal)
  timer.miss?.allowed else timer.allowed
}

pub data Tally { kept: Int, missed: Int, owed: Int }

pub fn tally(tickets: [Ticket], goal: Goal) -> Tally {
  claim result.kept == tickets.count(ticket => outcome(ticket, goal) == :kept)
  claim result.missed == tickets.count(ticket => ticket.timer(goal).miss is not none)
  claim result.kept + result.missed + result.owed == tickets.size

  add_up(tickets.map(ticket => outcome(ticket, goal)))
}

// The tally if every clock that has a withdrawn miss counted as missed, even one that's still owed.
pub fn strict_tally(tickets: [Ticket], goal: Goal) -> Tally {
  claim result.kept
    == tickets.count(it => outcome(it, goal) == :kept and not it.has_withdrawn(goal))
  claim result.missed
    == tickets.count(it => it.timer(goal).miss is not none or it.has_withdrawn(goal))
  claim result.kept + result.missed + result.owed == tickets.size

  add_up(tickets.map(ticket => if ticket.has_withdrawn(goal) {
    :missed
  } else {
    outcome(ticket, goal)
  }))
}

fn add_up(outcomes: [Outcome]) -> Tally {
  Tally {
    kept: outcomes.count(it => it == :kept),
    missed: outcomes.count(it => it == :missed),
    owed: outcomes.count(it => it == :owed),
  }
}

// This rounds down, so that a single miss is enough to lose 100%.
pub fn Tally.percent_kept(self) -> Int? {
  decided = @kept + @missed
  if decided == 0 { none } else { @kept * 100 / decided }
}

expect Tally { kept: 999, missed: 1, owed: 5 }.percent_kept() == 99
