// One clock's account: where its promise stands, and every stretch that was counted or excused.
import fields { Fields }
import extra/data_table
import ../rules/ledger { Ledger, Stretch }
import ../rules/promises { Goal }
import ../rules/ticket { Ticket }
import ../state
import ../wall_clock { span }
import ../wording { Shade, explain, reading, shade, tone }
import ./card { StateIcon }

pub view Account(ticket: Ticket, goal: Goal) {
  timer = ticket.timer(goal)

  <section class="account tone-{tone(ticket, goal).name}" id="account-{goal.name}">
    <header>
      <h3><StateIcon clock={ticket.state(goal)}/>"{goal.title} within {span(timer.allowed)}"</h3>
      <strong>{reading(ticket, goal)}</strong>
    </header>
    <p class="outlook">{outlook(ticket, goal)}</p>
    if timer.miss is some(miss) {
      <p class="miss">
        "The {span(miss.allowed)} promise was missed on {state.wall.stamp(miss.at)}."
      </p>
    }
    for index, withdrawal in ticket.withdrawn(goal) key index {
      <p class="withdrawn">
        "The {span(withdrawal.miss.allowed)} miss of {state.wall.stamp(withdrawal.miss.at)} "
        "was withdrawn on {state.wall.stamp(withdrawal.at)}: “{withdrawal.reason}”"
      </p>
    }
    <p class="sum">
      <b>{span(timer.ledger.counted)}</b>" counted + "
      <b>{span(timer.ledger.excused)}</b>" excused = "
      <b>{span(ticket.age())}</b>" old"
    </p>
    <Stretches ledger={timer.ledger} label="{goal.title} stretches"/>
  </section>
}

fn outlook(ticket: Ticket, goal: Goal) -> Text {
  timer = ticket.timer(goal)
  if ticket.finished_at(goal) is some(at) {
    deed = if goal == :reply { "Replied" } else { "Solved" }
    return "{deed} on {state.wall.stamp(at)}{if timer.miss is none { ", as promised" } else { "" }}."
  }

  is_paused = ticket.state(goal) == :paused
  if timer.expired_at() is some(at) {
    status = if is_paused { "Paused, with no time left." } else { "Still running." }

    // The miss has its own line, which usually gives this moment.
    if at == timer.miss?.at { return status }
    return "Expired on {state.wall.stamp(at)}. {status}"
  }

  expiry = timer.due_at(state.calendar, state.horizon)
    else return "With these opening hours, it won't expire in the next two years."
  if is_paused {
    return "Paused. If resumed now, it would expire on {state.wall.stamp(expiry)}."
  }

  if timer.is_owed_by_opening(state.calendar) {
    return "Still owed. The last moment to keep it is {state.wall.stamp(expiry)}."
  }

  "Expires on {state.wall.stamp(expiry)}."
}

data Row is Fields {
  from: Int,
  shade: Shade,
  why: Text,
  period: Text,
  counted: Text,
  excused: Text,
}

fn row_for(stretch: Stretch) -> Row {
  Row {
    from: stretch.from,
    shade: shade(stretch.reason),
    why: explain(stretch.reason),
    period: state.wall.period(stretch.from, stretch.to),
    counted: if stretch.counted() > 0 { span(stretch.counted()) } else { "" },
    excused: if stretch.excused() > 0 { span(stretch.excused()) } else { "" },
  }
}

view Stretches(ledger: Ledger, label: Str) {
  live columns = [
    data_table.column("why", "Stretch", sortable: false, cell_class: "wrap"),
    data_table.column("counted", "Counted", sortable: false, width: 80, numeric: true),
    data_table.column("excused", "Excused", sortable: false, width: 88, numeric: true),
  ]
  live rows = ledger.stretches.map(it => row_for(it))
  live table = data_table.table(@rows, row => "{row.from}", @columns, is_paged: false)

  <data_table.Table
    table={@table}
    label={label}
    empty="Its first minute hasn't passed yet."
    cards={false}
    class="stretches"
  >
    view cell(row, field) {
      if field == "why" {
        <span class="swatch shade-{row.shade.name}"></span>"{row.why} "<small>{row.period}</small>
      } else {
        {@table.cell_text(row, field)}
      }
    }
  </data_table.Table>
}
