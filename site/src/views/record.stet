// The record of every promise, whether kept or missed.
import browser
import csv
import fields { Fields }
import icons { Icon }
import extra/data_table { DataTable }
import ../agent
import ../rules/promises { Goal }
import ../rules/record { Outcome, judged_by, outcome, strict_tally, tally }
import ../rules/ticket { Ticket }
import ../state
import ../wall_clock { span }

data Row {
  number: Int,
  subject: Text,
  customer: Text,
  priority: Text,
  column: Text,
  reply: Text,
  reply_minutes: Int,
  reply_promise_minutes: Int,
  solution: Text,
  solution_minutes: Int,
  solution_promise_minutes: Int,
  reply_withdrawn_misses: Int,
  solution_withdrawn_misses: Int,
  withdrawn: Text = "",  // This is only for the filter.
}

Row is Fields
Row is csv.Csv { skip withdrawn }

table which_clocks(reply: Bool, solution: Bool) -> Str {
  false | false => "None"
  true  | false => "First reply only"
  false | true  => "Solution only"
  true  | true  => "Both clocks"
}

fn row_for(ticket: Ticket) -> Row {
  Row {
    number: ticket.id,
    subject: ticket.details.subject,
    customer: ticket.details.customer,
    priority: ticket.priority.title,
    column: ticket.column.title,
    reply: outcome(ticket, :reply).title,
    reply_minutes: ticket.reply.ledger.counted,
    reply_promise_minutes: judged_by(ticket, :reply),
    solution: outcome(ticket, :solution).title,
    solution_minutes: ticket.solution.ledger.counted,
    solution_promise_minutes: judged_by(ticket, :solution),
    reply_withdrawn_misses: ticket.withdrawn(:reply).size,
    solution_withdrawn_misses: ticket.withdrawn(:solution).size,
    withdrawn: which_clocks(ticket.has_withdrawn(:reply), ticket.has_withdrawn(:solution)),
  }
}

fn download(rows: [Row]) {
  var sheet = csv.Writer.for_people(',')
  sheet.write_header<Row>()
  for row in rows { sheet.write_record(row) }

  // Without this byte-order mark, Excel doesn't read the file as UTF-8.
  Files.download(File(["\u{feff}", sheet.take_text()], "promises.csv"))
}

pub view Record() {
  live columns = [
    data_table.column("number", "No."),
    data_table.column("subject", "Ticket", cell_class: "wrap", also_shows: ["customer"]),
    data_table.column("priority", "Priority", sortable: false, filter: true),
    data_table.column("column", "Column", sortable: false),
    data_table.column("reply", "First reply", filter: true),
    data_table.column("reply_minutes", "Reply time", searchable: false),
    data_table.column("solution", "Solution", filter: true),
    data_table.column("solution_minutes", "Solution time", searchable: false),
    data_table.column("withdrawn", "Withdrawn miss", filter: true, hidden: true, searchable: false),
  ]
  live rows = state.tickets.map(row_for)
  live table = data_table.table(@rows, row => "{row.number}", @columns, default_sort: "-number")

  <div class="scores">
    for goal in Goal.all { <Score goal={goal}/> }
  </div>
  <DataTable
    table={@table}
    label="Every ticket"
    empty="Each ticket that you add will be on record here."
  >
    view cell(row, field) {
      match field {
        "number" => "#{row.number}"
        "subject" => {
          <button class="link" on.click={agent.open(row.number)}>{row.subject}</button>
          <small class="muted">" {row.customer}"</small>
        }
        "reply" => <Verdict title={row.reply} withdrawn={row.reply_withdrawn_misses}/>
        "solution" => <Verdict title={row.solution} withdrawn={row.solution_withdrawn_misses}/>
        "reply_minutes" => <Against took={row.reply_minutes} promised={row.reply_promise_minutes}/>
        "solution_minutes" => <Against
          took={row.solution_minutes}
          promised={row.solution_promise_minutes}
        />
        else => "{@table.cell_text(row, field)}"
      }
    }
    view buttons() {
      <button on.click={download(@table.matching_rows())}>
        <Icon name={icons.download}/>"Download CSV"
      </button>
    }
  </DataTable>
}

view Verdict(title: Str, withdrawn: Int) {
  <span
    class="badge"
    class.danger={title == Outcome.missed.title}
    class.success={title == Outcome.kept.title}
  >
    {title}
  </span>
  if withdrawn > 0 {
    " "
    <span class="badge warning">{withdrawn.with_noun("withdrawn miss", "withdrawn misses")}</span>
  }
}

view Against(took: Int, promised: Int) {
  "{span(took)} "<span class="muted">"against {span(promised)}"</span>
}

view Score(goal: Goal) {
  score = tally(state.tickets, goal)
  corrected = state.tickets.count(ticket => ticket.has_withdrawn(goal))

  <section class="score">
    <h2>{goal.title}</h2>
    <strong>
      if score.percent_kept() is some(percent) { "{percent}% kept" } else { "None decided yet" }
    </strong>
    <div class="shares">
      <span class="shade-counted" style.flex-grow="{score.kept}"></span>
      <span class="missed" style.flex-grow="{score.missed}"></span>
    </div>
    <p>"{score.kept} kept · {score.missed} missed · {score.owed} still owed"</p>
    if corrected > 0 and strict_tally(state.tickets, goal).percent_kept() is some(percent) {
      <p>
        "{corrected} with a withdrawn miss · "
        "{percent}% kept if {if corrected == 1 { "that" } else { "those" }} counted as missed"
      </p>
    }
  </section>
}
