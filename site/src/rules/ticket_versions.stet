// How a ticket is saved, and how one from an earlier version is read.
part of ticket

pub Ticket is Json {
  version = 2

  // Its old hours weren't kept, so nothing before its saved time can be counted again.
  fn upgrade(take old: TicketV1) -> Ticket {
    TicketV1 { id, details, priority, column, replied_at, reply, solution, history } = take old
    baseline = Baseline {
      at: solution.ledger.to,
      history_size: history.size,
      priority,
      column,
      replied_at,
      reply: reply.standing(),
      solution: solution.standing(),
    }

    Ticket { id, details, priority, column, replied_at, reply, solution, history, baseline }
  }
}

// A ticket as it was saved before there were corrections.
type TicketV1 {
  id: Int,
  details: Details,
  priority: Priority,
  column: Column,
  replied_at: Minute?,
  reply: Timer,
  solution: Timer,
  history: List<Entry>,
}
  where reply.ledger.from == solution.ledger.from
    and reply.ledger.to == solution.ledger.to
    and (column.runs_clocks or replied_at is not none)

pub TicketV1 is Json
