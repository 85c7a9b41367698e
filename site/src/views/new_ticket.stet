import widgets/dialog
import widgets/toasts
import ../desks
import ../rules/correction { backdated, bad_entry, max_backdating_days }
import ../rules/minutes { day_length }
import ../rules/promises { Goal, Priority }
import ../rules/ticket { Details, Ticket }
import ../state
import ../wall_clock { minute_of, span }
import ./late_entries { EntryRow, EntryRows, Problem, problem_for, read_entries }
import ./unsaved { UnsavedWork }

pub view NewTicket(on.close) {
  var details = Details { subject: "", customer: "" }
  var priority = Priority.normal
  var received: Moment? = none
  var rows = List<EntryRow>()
  var problem = ""

  task clear_problem {
    restart on @received, @rows

    @problem = ""
  }

  action add() {
    skip if running

    entries = read_entries(@rows) catch Problem(refused) {
      @problem = refused.text
      return
    }

    // Another promise can run out while the question is up, so each answer is followed by a new
    // look.
    var agreed = List<Goal>()
    loop {
      state.refresh()
      received_at = @received.map(minute_of) else state.now
      if not 0 <= state.now - received_at <= max_backdating_days * day_length {
        @problem = "Choose a time within the last {max_backdating_days} days, or leave it blank."
        return
      }

      id = desks.current.next_id()
      arrived = Ticket(id, @details.trimmed(), @priority, desks.current.promises, received_at)
      if bad_entry(arrived, entries, state.now) is some(refusal) {
        @problem = problem_for(refusal, arrived).text
        return
      }

      trial = backdated(arrived, entries, state.now, state.calendar)
      spent = Goal.all.filter(goal => trial.is_out_of_time(goal))
      if spent.all(goal => agreed.has(goal)) {
        // It's only refused if the minute has just turned, and the next look then says why.
        is_added =
          state.apply(:add_ticket(trial.details, trial.priority, received_at, copy entries))
        if not is_added { continue }

        toasts.show("#{id} is in {trial.column.title}.")
        await on.close()
        return
      }

      if not await confirm_late(trial, spent) { return }
      agreed = spent
    }
  }

  promise = desks.current.promises.get(@priority)

  // A stray click outside doesn't close this, since that would lose what has been typed.
  <dialog.AlertDialog aria-label="Add a ticket" on.close={on.close()}>
    <h2>"Add a ticket"</h2>
    <form on.submit={add()}>
      <DetailFields details={edit @details}/>
      <label>
        "Priority"
        <select id="new-priority" value={edit @priority}>
          for choice in Priority.all { <option value={choice.name}>{choice.title}</option> }
        </select>
        <small>
          "A first reply in {span(promise.reply)} and a solution in {span(promise.solution)} of working time."
        </small>
      </label>
      <label>
        "Received earlier?"
        <input id="received" type="datetime-local" value={edit @received}/>
        <small>"In this device's time. Leave it blank to start the clocks now."</small>
      </label>
      if @received is not none or not @rows.is_empty() {
        <fieldset>
          <legend>"Replied or moved since?"</legend>
          <EntryRows rows={edit @rows}/>
        </fieldset>
      }
      if not @problem.is_empty() { <p class="alert danger" role="alert">{@problem}</p> }
      if not (@details.subject + @details.customer).is_blank()
          or @rows.any(row => row.at is not none) {
        <UnsavedWork/>
      }
      <footer>
        <button type="button" on.click={on.close()}>"Cancel"</button>
        <button class="primary" disabled={not @details.is_complete()}>"Start the clocks"</button>
      </footer>
    </form>
  </dialog.AlertDialog>
}

fn confirm_late(ticket: Ticket, spent: [Goal]) -> Bool {
  news = spent.map(goal => {
    timer = ticket.timer(goal)
    status = if timer.miss is none { "has no time left" } else { "is already missed" }
    "{goal.title} within {span(timer.allowed)} {status}."
  })

  await dialog.confirm(
    "This ticket would arrive out of time",
    detail: "It was received on {state.wall.stamp(ticket.received_at())}. {news.join(" ")} A miss stays on record, and a ticket that has one can't be deleted.",
    accept: "Add it anyway",
    decline: "Go back",
    is_destructive: true,
  )
}

pub view DetailFields(edit details: Details) {
  <label>"Subject" <input autofocus required value={edit @details.subject}/></label>
  <label>"Customer" <input required value={edit @details.customer}/></label>
}
