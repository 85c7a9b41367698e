import text_search
import extra/sortable
import widgets/toasts
import ../agent
import ../rules/columns { Column }
import ../rules/queue { cards_in, pressing_goal }
import ../rules/ticket { Ticket }
import ../state
import ../wording { tone }
import ./card { Card }
import ./dragging { drag_watch }

const solved_shown_at_first = 5

table effect(column: Column) -> Str {
  :new       => "Both clocks run"
  :working   => "Both keep running"
  :colleague => "No pause: this wait is ours"
  :customer  => "Reply stops, solution pauses"
  :solved    => "Stopped, unless it's reopened"
}

pub view Board() {
  var search = ""
  var solved_shown = solved_shown_at_first

  live found = state.tickets.filter(ticket => matches(ticket, @search))
  live lists = Column.all.map(column => {
    var cards = cards_in(column, @found)
    if column == :solved { cards.truncate(@solved_shown) }
    cards
  })

  live board = sortable.board(
    @lists,
    it => it.id,
    it => it.details.subject,
    on.move: drop(value, @drag.is_outside),
  )
  live drag = drag_watch(@board, ".board")

  <div class="above">
    <Summary/>
    <p>
      if state.tickets.is_empty() {
        "Nothing is waiting. Check your hours and promises, then add a ticket."
      } else if @found.is_empty() {
        "No ticket matches."
      } else {
        "Drag a card to change its clocks. Open one to see every minute."
      }
    </p>
    <input
      type="search"
      aria-label="Find a ticket"
      placeholder="Find a ticket"
      value={edit @search}
    />
  </div>
  <div
    class="board"
    class.outside={@drag.is_outside}
    style.height={if @drag.held_height is some(height) { "{height}px" } else { none }}
    on.mount={@drag.listen()}
  >
    for index, column in Column.all key column {
      count = @found.count(ticket => ticket.column == column)
      <section class="lane" id="lane-{column.name}">
        <header>
          <h2>{column.title}</h2>
          <span class="count">"{count}"</span>
          <p><span class="lamp" class.lit={column.runs_clocks}></span>{effect(column)}</p>
        </header>
        <sortable.Column board={@board} index={index} label={column.title} class="cards">
          view row(ticket) { <Card ticket={ticket}/> }
        </sortable.Column>
        if count > @lists[index].size {
          <button class="ghost small" on.click={@solved_shown *= 4}>"Show older"</button>
        }
      </section>
    }
  </div>
}

view Summary() {
  unsolved = state.tickets.filter(ticket => ticket.column != :solved)
  tones = unsolved.map(ticket => tone(ticket, pressing_goal(ticket)))

  <ul class="summary">
    <li class="tone-late"><b>"{tones.count(it => it == :late)}"</b>" out of time"</li>
    <li class="tone-soon"><b>"{tones.count(it => it == :soon)}"</b>" with an hour or less"</li>
    <li class="tone-paused"><b>"{tones.count(it => it == :paused)}"</b>" paused"</li>
  </ul>
}

fn matches(ticket: Ticket, search: Str) -> Bool {
  search.is_blank()
    or text_search.contains(
      "#{ticket.id} {ticket.details.subject} {ticket.details.customer}",
      search.trim(),
    )
}

fn drop(move: sortable.Move<Int>, is_outside: Bool) {
  if is_outside {
    return toasts.show("#{move.id} stays in {Column.all[move.from.list].title}.")
  }

  if move.from.list == move.to.list { return toasts.show("Cards sort themselves within a column.") }
  if state.find(move.id) is some(ticket) { agent.move(ticket, Column.all[move.to.list]) }
}
