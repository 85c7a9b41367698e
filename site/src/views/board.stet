import extra/sortable
import widgets/toasts
import ../rules/columns { Column }
import ../rules/queue { cards_in }
import ../state
import ./card { Card }

table effect(column: Column) -> Str {
  :new       => "Both clocks run"
  :working   => "Both run, until each is met"
  :colleague => "No pause: this wait is ours"
  :customer  => "Replied · solution pauses"
  :solved    => "Stopped · resumes if reopened"
}

pub view Board() {
  live lists = Column.all.map(column => cards_in(column, state.tickets))
  live board = sortable.board(@lists, it => it.id, it => it.details.subject, on.move: drop(value))

  <div class="board">
    for index, column in Column.all key column {
      <section class="lane" id="lane-{column.name}">
        <header>
          <h2>{column.title}</h2>
          <span class="count">"{@lists[index].size}"</span>
          <p><span class="lamp" class.lit={column.runs_clocks}></span>{effect(column)}</p>
        </header>
        <sortable.Column board={@board} index={index} label={column.title} class="cards">
          view row(ticket) { <Card ticket={ticket}/> }
        </sortable.Column>
      </section>
    }
  </div>
}

fn drop(move: sortable.Move<Int>) {
  if move.from.list == move.to.list { return toasts.show("Cards sort themselves within a column.") }
  state.apply(:act(move.id, :move(Column.all[move.to.list])))
}
