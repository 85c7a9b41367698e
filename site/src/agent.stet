// What an agent does to a ticket from anywhere on the page, and the chance to take it back.
import widgets/dialog
import widgets/toasts
import ./deletion
import ./desks
import ./rules/columns { Column }
import ./rules/correction { Correction, LateEntry, MissChange }
import ./rules/promises { Goal, Priority }
import ./rules/ticket { Action, Details, Ticket }
import ./state

var opened_id: Int? = none
pub live opened = state.tickets.first_where(ticket => ticket.id == @opened_id)

// The ticket for which Undo was last offered.
var undo_id: Int? = none

pub fn open(id: Int) { @opened_id = id }
pub fn close() { @opened_id = none }

// Adds the ticket that a trial showed. Returns false if it's refused.
pub fn add(trial: Ticket, entries: [LateEntry]) -> Bool {
  if not state.apply(:add_ticket(trial.details, trial.priority, trial.received_at(), entries)) {
    return false
  }

  toasts.show("#{trial.id} is in {trial.column.title}.")
  true
}

pub fn move(ticket: Ticket, to: Column) {
  if to != ticket.column {
    act_with_undo(ticket.id, :move(to), describe_move(ticket, to))
  }
}

pub fn log_reply(ticket: Ticket) {
  act_with_undo(ticket.id, :reply, "#{ticket.id} has had its first reply.")
}

pub action prioritize(ticket: Ticket, priority: Priority) {
  skip if running

  state.refresh()
  latest = state.find(ticket.id) else return
  var trial = copy latest
  trial.act(:prioritize(priority), desks.current.promises)

  is_cut_short = Goal.all.any(goal => {
    (before, after) = (latest.timer(goal), trial.timer(goal))
    before.miss is none and after.allowed < before.allowed and trial.is_out_of_time(goal)
  })

  if is_cut_short {
    // A miss that the trial has, and the ticket lacks, would come at once.
    is_missed = not trial.misses_stand_in(latest)
    detail = "#{ticket.id} has already used all the time that {priority.title} allows. A miss will stay on record, even if you change the priority back."
    is_sure = await dialog.confirm(
      if is_missed { "This misses a promise at once" } else { "This leaves a promise no time" },
      detail: detail,
      accept: "Change it anyway",
      is_destructive: true,
    )
    if not is_sure { return }
  }

  act_with_undo.stop()
  state.apply(:act(ticket.id, :prioritize(priority)))
}

// Returns false if it's refused.
pub fn correct(id: Int, correction: Correction, agreed: List<MissChange>) -> Bool {
  if not state.apply(:correct(id, correction, agreed)) { return false }
  if @undo_id == id { act_with_undo.stop() }
  toasts.show("#{id} is corrected.")
  true
}

pub action delete(id: Int) {
  skip if running

  // Another tab can rename the ticket while the question is up, and then it's asked again.
  state.refresh()
  while state.find(id) is some(named) {
    if named.has_miss() { return refuse_deletion(id) }
    if not await confirm_deletion(id, named.details) { return }
    state.refresh()
    if state.find(id)?.details != named.details { continue }

    match deletion.delete(id) {
      :done => {
        close()
        toasts.show("#{id} is deleted.")
      }
      :not_saved => toasts.show(
        "#{id} wasn't deleted, since that couldn't be saved. This browser's storage is full or turned off, or this tab needs reloading.",
        kind: :error,
        duration: 15s,
      )
      :refused(:has_miss) => refuse_deletion(id)
      :refused(:already_gone) => break
    }

    return
  }

  close_missing(id)
}

fn confirm_deletion(id: Int, details: Details) -> Bool {
  await dialog.confirm(
    "Delete #{id}?",
    detail: "“{details.subject}”, from {details.customer}, will leave the board and Record, along with its notes. There's no Undo.",
    accept: "Delete it",
    decline: "Keep it",
    is_destructive: true,
  )
}

fn refuse_deletion(id: Int) {
  toasts.show(
    "#{id} can't be deleted, since it has a miss. A missed promise stays on record, even once it's withdrawn.",
    kind: :warning,
    duration: 15s,
  )
}

// A ticket can also go when another tab resets the practice desk.
fn close_missing(id: Int) {
  close()
  news = if desks.current.has_deleted(id) {
    "was deleted in another tab"
  } else {
    "is no longer on this desk"
  }

  toasts.show("#{id} {news}.", kind: :warning)
}

task close_missing_card {
  run while @opened_id is not none and @opened is none

  prioritize.stop()
  delete.stop()
  if @opened_id is some(id) { close_missing(id) }
}

task end_undo_of_deleted {
  run while @undo_id is some(id) and desks.current.has_deleted(id)

  act_with_undo.stop()
}

fn describe_move(ticket: Ticket, to: Column) -> Text {
  news = match to {
    :solved => "is solved"
    :customer => "is paused"
    _ if ticket.column == :solved => "is reopened, and its clock resumes"
    _ if ticket.column == :customer => "is running again"
    else => "moved to {to.title}, and is still running"
  }

  is_first_reply = ticket.replied_at is none and not to.runs_clocks
  "#{ticket.id} {news}.{if is_first_reply { " That counts as its first reply." } else { "" }}"
}

action act_with_undo(id: Int, deed: Action, message: Text) {
  restart if running

  state.refresh()
  before = state.find(id) else return
  hours_version = desks.current.hours_version
  if not state.apply(:act(id, deed)) { return }
  after = state.find(id) else return
  @undo_id = id
  if not await toasts.show_with_button(message, "Undo") { return }
  if state.apply(:take_back(before, after, hours_version)) { return }
  if desks.current.has_deleted(id) {
    return toasts.show("That can't be undone, since #{id} was deleted.", kind: :warning)
  }

  has_new_hours = desks.current.hours_version != hours_version
  changed = if has_new_hours { "the hours or holidays have" } else { "#{id} has" }
  toasts.show("That can't be undone, since {changed} changed.", kind: :warning)
}

// The two desks share ticket numbers, so nothing that was begun on one may finish on the other.
task leave_desk {
  restart on desks.mode

  act_with_undo.stop()
  prioritize.stop()
  delete.stop()
  close()
}
