import widgets/dialog
import ../agent
import ../desks
import ../rules/arrival { Arrival }
import ../rules/correction { max_backdating_days }
import ../rules/promises { Goal, Priority }
import ../rules/ticket { Details, Ticket }
import ../state
import ../wall_clock { minute_of, span }
import ./detail_fields { DetailFields }
import ./late_entries { EntryRow, EntryRows, Problem, problem_for, read_entries }
import ./unsaved { UnsavedWork }

pub view NewTicket(on.close) {
  var details = Details { subject: "", customer: "" }
  var priority = Priority.normal
  var received: Moment? = none
  var rows = List<EntryRow>()
  var problem = ""

  task clear_problem {
    restart on @received, @rows

    @problem = ""
  }

  action add() {
    skip if running

    is_added = await ask_and_add(Arrival {
      details: @details.trimmed(),
      priority: @priority,
      received_at: @received.map(minute_of),
      entries: read_entries(@rows),
    }) catch Problem(refused) {
      @problem = refused.text
      false
    }

    if is_added { await on.close() }
  }

  promise = desks.current.promises.get(@priority)

  // A stray click outside doesn't close this, since that would lose what has been typed.
  <dialog.AlertDialog aria-label="Add a ticket" on.close={on.close()}>
    <h2>"Add a ticket"</h2>
    <form on.submit={add()}>
      <DetailFields details={edit @details}/>
      <label>
        "Priority"
        <select id="new-priority" value={edit @priority}>
          for choice in Priority.all { <option value={choice.name}>{choice.title}</option> }
        </select>
        <small>
          "A first reply in {span(promise.reply)} and a solution in {span(promise.solution)} of working time."
        </small>
      </label>
      <label>
        "Received earlier?"
        <input id="received" type="datetime-local" value={edit @received}/>
        <small>"In this device's time. Leave it blank to start the clocks now."</small>
      </label>
      if @received is not none or not @rows.is_empty() {
        <fieldset>
          <legend>"Replied or moved since?"</legend>
          <EntryRows rows={edit @rows}/>
        </fieldset>
      }
      if not @problem.is_empty() { <p class="alert danger" role="alert">{@problem}</p> }
      if not (@details.subject + @details.customer).is_blank()
          or @rows.any(row => row.at is not none) {
        <UnsavedWork/>
      }
      <footer>
        <button type="button" on.click={on.close()}>"Cancel"</button>
        <button class="primary" disabled={not @details.is_complete()}>"Start the clocks"</button>
      </footer>
    </form>
  </dialog.AlertDialog>
}

// Returns false if the agent declines. Another promise can run out while the question is up, so
// each answer is followed by a new trial.
fn ask_and_add(take arrival: Arrival) -> Bool {
  var agreed = List<Goal>()
  loop {
    trial = fresh_trial(arrival)
    spent = Goal.all.filter(goal => trial.is_out_of_time(goal))
    if spent.any(goal => not agreed.has(goal)) {
      if not await confirm_late(trial, spent) { return false }
      agreed = spent
      continue
    }

    // It's only refused if the minute has just turned, and the next trial then says why.
    if agent.add(trial, arrival.entries) { return true }
  }
}

fn fresh_trial(arrival: Arrival) -> Ticket {
  state.refresh()
  arrival.trial(desks.current, state.now, state.calendar) catch fault {
    fail match fault {
      :out_of_range => Problem {
        text: "Choose a time within the last {max_backdating_days} days, or leave it blank.",
      }
      :bad_entry(refusal, received) => problem_for(refusal, received)
    }
  }
}

fn confirm_late(ticket: Ticket, spent: [Goal]) -> Bool {
  news = spent.map(goal => {
    timer = ticket.timer(goal)
    status = if timer.miss is none { "has no time left" } else { "is already missed" }
    "{goal.title} within {span(timer.allowed)} {status}."
  })

  await dialog.confirm(
    "This ticket would arrive out of time",
    detail: "It was received on {state.wall.stamp(ticket.received_at())}. {news.join(" ")} A miss stays on record, and a ticket that has one can't be deleted.",
    accept: "Add it anyway",
    decline: "Go back",
    is_destructive: true,
  )
}
