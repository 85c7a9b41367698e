import ../desks
import ../rules/history as entries { Happening, Logged }
import ../rules/ticket { Ticket }
import ../state

// Unfinished notes by ticket, which outlast closing the ticket to look at another.
var drafts = Map<(desks.Mode, Int), Text>()
pub live has_drafts = @drafts.any((_, text) => not text.is_blank())

// Nobody could finish or clear these, so the browser would always ask before leaving.
task drop_drafts_of_deleted {
  run while @drafts.any((owner, _) => desks.is_deleted(owner.0, owner.1))

  @drafts.retain((owner, _) => not desks.is_deleted(owner.0, owner.1))
}

fn describe(what: Happening) -> Text {
  match what {
    :received(priority) => "Received with {priority.name} priority"
    :moved(column) => "Moved to {column.title}"
    :reopened(column) => "Reopened in {column.title}"
    :replied | :replied_by_move => "First reply sent"
    :promised(priority, _) | :prioritized(priority) => "Priority changed to {priority.name}"
    :noted(text) | :idle(:note(text)) => "“{text}”"
    :idle(:move(column)) => "Moved to {column.title}, where it already was"
    :idle(:reply) => "Another reply sent"
    :idle(:prioritize(priority, _)) =>
      "Priority changed to {priority.name}, with no effect since it was solved"
  }
}

fn describe_logging(logged: Logged) -> Text {
  why = if logged.reason is some(reason) { ": “{reason}”" } else { ", with the ticket" }
  "Logged on {state.wall.stamp(logged.at)}{why}"
}

pub view History(ticket: Ticket) {
  live draft = @drafts.get((desks.mode, ticket.id)) else ""

  fn set_draft(text: Str) { @drafts[(desks.mode, ticket.id)] = text }

  fn add_note() {
    if state.apply(:act(ticket.id, :note(@draft.trim()))) { set_draft("") }
  }

  <section class="history">
    <h3>"History"</h3>
    <ol>
      for index, entry in ticket.history key index {
        <li>
          <span class="muted">"{state.wall.stamp(entry.at)} "</span>
          <span>{describe(entry.what)}</span>
          if entry.logged is some(logged) {
            <small class="muted">{describe_logging(logged)}</small>
          }
        </li>
      }
    </ol>
    <form on.submit={add_note()}>
      <input
        aria-label="Note"
        placeholder="Leave a note"
        value={@draft}
        on.input={set_draft(value)}
      />
      <button disabled={@draft.is_blank()}>"Add note"</button>
    </form>
  </section>
}
