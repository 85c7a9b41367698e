// The rows in which replies and moves are listed with their times.
import icons { Icon }
import ../rules/columns { Column }
import ../rules/correction { LateDeed, LateEntry, Refusal, max_backdating_days }
import ../rules/minutes { Minute }
import ../rules/ticket { Ticket }
import ../state
import ../wall_clock { minute_of }

// A row as it's typed. One that names no column is a reply.
pub data EntryRow { key id: Int = 0, column: Column? = none, at: Moment? = none }

// Why a form can't be saved, in words for the agent.
pub data Problem { text: Text }

const choose_a_time = "needs a time within the last {max_backdating_days} days"

pub fn read_entries(rows: [EntryRow]) -> List<LateEntry> {
  var entries = List<LateEntry>()
  for index, row in rows {
    typed = row.at else fail Problem { text: "Entry {index + 1} needs a time." }
    at = Minute.of(minute_of(typed))
      else fail Problem { text: "Entry {index + 1} {choose_a_time}." }
    deed: LateDeed = if row.column is some(to) { :move(to) } else { :reply }
    entries.push(LateEntry { at, deed })
  }

  entries
}

pub fn problem_for(refusal: Refusal, ticket: Ticket) -> Problem {
  text: Text = match refusal {
    :saved_ahead => "This ticket's saved time, {state.wall.stamp(ticket.as_of())}, is later than now. Check this device's clock."
    :no_entries => "List at least one reply or move."
    :no_reason => "Give a reason for the correction."
    :bad_time(index, :in_future) => "Entry {index + 1} is later than now."
    :bad_time(index, :too_long_ago) => "Entry {index + 1} {choose_a_time}."
    :bad_time(index, :before_arrival) =>
      "Entry {index + 1} is before the ticket arrived, on {state.wall.stamp(ticket.received_at())}."
    :bad_time(index, :before_baseline) => "Entry {index + 1} is before {state.wall.stamp(ticket.baseline.at)}. This ticket's hours weren't kept until then, so that time can't be counted again."
  }

  Problem { text }
}

pub view EntryRows(edit rows: List<EntryRow>) {
  <div class="entries" tabindex="-1">
    for index, row in @rows {
      <div class="entry">
        <span class="muted">"{index + 1}"</span>
        <select aria-label="Entry {index + 1}" value={edit @rows[index].column}>
          <option value="">"Reply"</option>
          <optgroup label="Move to">
            for column in Column.all { <option value={column.name}>{column.title}</option> }
          </optgroup>
        </select>
        <input
          type="datetime-local"
          aria-label="Time of entry {index + 1}"
          value={edit @rows[index].at}
        />
        <button
          type="button"
          class="ghost icon"
          aria-label="Remove entry {index + 1}"
          on.click={@rows.retain(other => other.id != row.id)}
        >
          <Icon name={icons.x}/>
        </button>
      </div>
    }
    <button
      type="button"
      class="small"
      on.click={@rows.push(EntryRow { id: (@rows.last()?.id else 0) + 1 })}
    >
      <Icon name={icons.plus}/>"Add an entry"
    </button>
  </div>
}
