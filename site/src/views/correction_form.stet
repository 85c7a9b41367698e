import widgets/dialog
import ../agent
import ../rules/correction { Correction, MissChange, miss_changes }
import ../rules/promises { Goal }
import ../rules/record { outcome }
import ../rules/ticket { Ticket }
import ../state
import ../wall_clock { span }
import ../wording { reading }
import ./late_entries { EntryRow, EntryRows, Problem, problem_for, read_entries }
import ./unsaved { UnsavedWork }

pub view CorrectionForm(id: Int, on.done) {
  var rows: List<EntryRow> = [EntryRow {}]
  var reason = ""
  var problem = ""
  var is_saving = false

  task clear_problem {
    restart on @rows, @reason

    @problem = ""
  }

  // A task stops with its view, so the question goes if another tab deletes the ticket.
  task save {
    run while @is_saving

    @problem = ""
    is_saved = await ask_and_correct(id, @rows, @reason) catch Problem(refused) {
      @problem = refused.text
      false
    }

    @is_saving = false
    if is_saved { on.done() }
  }

  <form class="correction" aria-label="Correction" on.submit={@is_saving = true}>
    <hgroup>
      <h3>"What happened earlier?"</h3>
      <p>"List each reply or move, in this device's time. They're saved together."</p>
    </hgroup>
    <EntryRows rows={edit @rows}/>
    <label>"Reason" <input value={edit @reason}/></label>
    if not @problem.is_empty() { <p class="alert danger" role="alert">{@problem}</p> }
    if @rows.any(row => row.at is not none) or not @reason.is_blank() { <UnsavedWork/> }
    <footer>
      <button type="button" on.click={on.done()}>"Cancel"</button>
      <button class="primary">"Review correction"</button>
    </footer>
  </form>
}

// Returns false if the agent declines. The desk takes a correction only with the misses that were
// named, so if those have changed by the time of the answer, this goes round again.
fn ask_and_correct(id: Int, take rows: List<EntryRow>, take reason: Text) -> Bool {
  correction = Correction { entries: read_entries(rows), reason: reason.trim() }
  var title = "Save this correction?"
  loop {
    state.refresh()
    before = state.find(id) else return false
    if correction.refusal(before, state.now) is some(refusal) { fail problem_for(refusal, before) }

    after = correction.applied_to(before, state.calendars)
    if not await confirm(title, before, after) { return false }
    if agent.correct(id, correction, miss_changes(before, after)) { return true }
    title = "The misses have changed. Still save it?"
  }
}

fn confirm(title: Str, before: Ticket, after: Ticket) -> Bool {
  clocks = Goal.all.map(
    goal => "{goal.title}\nBefore: {summary(before, goal)}\nAfter: {summary(after, goal)}"
  )
  news = miss_changes(before, after).flat_map(change => describe(change))
  misses = if news.is_empty() { "No miss would come or be withdrawn." } else { news.join("\n") }
  ending = "The ticket would be in {after.column.title}, with {after.priority.name} priority. A correction can't be undone."

  await dialog.confirm(
    title,
    detail: "{clocks.join("\n\n")}\n\n{misses}\n\n{ending}",
    accept: "Save correction",
    decline: "Go back",
    is_destructive: true,
  )
}

// As in "Kept, took 20m (20m counted, 7h 50m excused)".
fn summary(ticket: Ticket, goal: Goal) -> Text {
  ledger = ticket.timer(goal).ledger
  "{outcome(ticket, goal).title}, {reading(ticket, goal)} ({span(ledger.counted)} counted, {span(ledger.excused)} excused)"
}

fn describe(change: MissChange) -> List<Text> {
  [(change.withdrawn, "withdrawn"), (change.gained, "recorded")].filter_map(((found, fate)) => {
    miss = try found
    "{change.goal.title}: the {span(miss.allowed)} miss of {state.wall.stamp(miss.at)} would be {fate}."
  })
}
