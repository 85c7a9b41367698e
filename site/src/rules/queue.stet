// The order of the cards.
import ./columns { Column }
import ./promises { Goal }
import ./ticket { Ticket }

// The promise that's still owed and has the least time left.
pub fn pressing_goal(ticket: Ticket) -> Goal {
  is_reply_first = ticket.replied_at is none and ticket.reply.left() <= ticket.solution.left()
  if is_reply_first { :reply } else { :solution }
}

pub fn time_left(ticket: Ticket) -> Int {
  claim result
    == (if ticket.replied_at is none {
      min(ticket.reply.left(), ticket.solution.left())
    } else {
      ticket.solution.left()
    })

  ticket.timer(pressing_goal(ticket)).left()
}

// A column's cards from the top. Ties keep the order in which they were added. Nothing is owed on a
// solved ticket, so there the latest comes first.
pub fn cards_in(column: Column, tickets: [Ticket]) -> List<Ticket> {
  claim is_permutation(result, tickets.filter(ticket => ticket.column == column))
  claim column == :solved
    or every i in 1..result.size { time_left(result[i - 1]) <= time_left(result[i]) }
  claim column != :solved or every i in 1..result.size {
    if result[i - 1].finished_at(:solution) is some(above)
        and result[i].finished_at(:solution) is some(below) {
      above >= below
    }
  }

  var cards = tickets.filter(ticket => ticket.column == column)
  if column == :solved {
    cards.sort_by(
      ticket => (-(ticket.finished_at(:solution) else ticket.received_at()), -ticket.id)
    )
  } else {
    cards.sort_by(time_left)
  }

  cards
}
