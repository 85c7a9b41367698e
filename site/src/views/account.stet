// One clock's account: where its promise stands, and every stretch that was counted or excused.
import fields { Fields }
import extra/data_table
import ../rules/ledger { Ledger, Stretch }
import ../rules/minutes { Minute }
import ../rules/outlook { expiry_of }
import ../rules/promises { Goal }
import ../rules/ticket { Ticket }
import ../rules/timer { Timer }
import ../state
import ../wall_clock { span }
import ../wording { Shade, explain, reading, shade, tone }
import ./card { StateIcon }

pub view Account(ticket: Ticket, goal: Goal) {
  timer = ticket.timer(goal)

  <section class="account tone-{tone(ticket, goal).name}" id="account-{goal.name}">
    <header>
      <h3><StateIcon clock={ticket.state(goal)}/>"{goal.title} within {span(timer.allowed)}"</h3>
      <strong>{reading(ticket, goal)}</strong>
    </header>
    <p class="outlook">{describe_outlook(ticket, goal)}</p>
    if timer.miss is some(miss) {
      <p class="miss">
        "The {span(miss.allowed)} promise was missed on {state.wall.stamp(miss.at)}."
      </p>
    }
    for index, withdrawal in ticket.withdrawn(goal) key index {
      <p class="withdrawn">
        "The {span(withdrawal.miss.allowed)} miss of {state.wall.stamp(withdrawal.miss.at)} "
        "was withdrawn on {state.wall.stamp(withdrawal.at)}: “{withdrawal.reason}”"
      </p>
    }
    <p class="sum">
      <b>{span(timer.ledger.counted)}</b>" counted + "
      <b>{span(timer.ledger.excused)}</b>" excused = "
      <b>{span(ticket.age())}</b>" old"
    </p>
    <Stretches ledger={timer.ledger} label="{goal.title} stretches"/>
  </section>
}

const no_expiry = "With these opening hours, it won't expire in the next two years."

fn describe_outlook(ticket: Ticket, goal: Goal) -> Text {
  timer = ticket.timer(goal)
  match state.outlook(ticket, goal) {
    :finished(at) => {
      deed = if goal == :reply { "Replied" } else { "Solved" }
      "{deed} on {state.wall.stamp(at)}{if timer.miss is none { ", as promised" } else { "" }}."
    }
    :paused => describe_pause(timer)
    :running(:passed(at)) => describe_expired(timer, at, "Still running.")
    :running(:coming(at)) => "Expires on {state.wall.stamp(at)}."
    :running(:at_opening(at)) => "Still owed. The last moment to keep it is {state.wall.stamp(at)}."
    :running(:out_of_sight) => no_expiry
  }
}

fn describe_pause(timer: Timer) -> Text {
  match expiry_of(timer, state.calendar, state.horizon) {
    :passed(at) => describe_expired(timer, at, "Paused, with no time left.")
    :coming(at) | :at_opening(at) =>
      "Paused. If resumed now, it would expire on {state.wall.stamp(at)}."
    :out_of_sight => no_expiry
  }
}

// The miss has its own line, which usually gives this moment.
fn describe_expired(timer: Timer, at: Minute, status: Str) -> Text {
  if at == timer.miss?.at { status } else { "Expired on {state.wall.stamp(at)}. {status}" }
}

data Row is Fields {
  from: Int,
  shade: Shade,
  why: Text,
  period: Text,
  counted: Text,
  excused: Text,
}

fn row_for(stretch: Stretch) -> Row {
  Row {
    from: stretch.from,
    shade: shade(stretch.reason),
    why: explain(stretch.reason),
    period: state.wall.period(stretch.from, stretch.to),
    counted: if stretch.counted() > 0 { span(stretch.counted()) } else { "" },
    excused: if stretch.excused() > 0 { span(stretch.excused()) } else { "" },
  }
}

view Stretches(ledger: Ledger, label: Str) {
  live columns = [
    data_table.column("why", "Stretch", sortable: false, cell_class: "wrap"),
    data_table.column("counted", "Counted", sortable: false, width: 80, numeric: true),
    data_table.column("excused", "Excused", sortable: false, width: 88, numeric: true),
  ]
  live rows = ledger.stretches.map(it => row_for(it))
  live table = data_table.table(@rows, row => "{row.from}", @columns, is_paged: false)

  <data_table.Table
    table={@table}
    label={label}
    empty="Its first minute hasn't passed yet."
    cards={false}
    class="stretches"
  >
    view cell(row, field) {
      if field == "why" {
        <span class="swatch shade-{row.shade.name}"></span>"{row.why} "<small>{row.period}</small>
      } else {
        {@table.cell_text(row, field)}
      }
    }
  </data_table.Table>
}
