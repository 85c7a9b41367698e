// What an agent does to a ticket from anywhere on the page, and the chance to take it back.
import widgets/toasts
import ./rules/columns { Column }
import ./rules/ticket { Action, Ticket }
import ./state

pub fn move(ticket: Ticket, to: Column) {
  if to != ticket.column { act_with_undo(ticket, :move(to), describe_move(ticket, to)) }
}

pub fn log_reply(ticket: Ticket) {
  act_with_undo(ticket, :reply, "#{ticket.id} has had its first reply.")
}

fn describe_move(ticket: Ticket, to: Column) -> Text {
  news = match to {
    :solved => "is solved"
    :customer => "is paused"
    _ if ticket.column == :solved => "is reopened, and its clock resumes"
    _ if ticket.column == :customer => "is running again"
    else => "moved to {to.title}, and is still running"
  }

  is_first_reply = ticket.replied_at is none and not to.runs_clocks
  "#{ticket.id} {news}.{if is_first_reply { " That counts as its first reply." } else { "" }}"
}

action act_with_undo(before: Ticket, deed: Action, message: Text) {
  restart if running

  if not state.apply(:act(before.id, deed)) { return }
  after = state.find(before.id) else return
  if await toasts.show_with_button(message, "Undo") and not state.apply(:take_back(before, after)) {
    toasts.show("That can't be undone, since #{before.id} has changed.", kind: :warning)
  }
}

// An offer to undo belongs to the desk that it was made on.
task withdraw_undo {
  restart on state.mode

  act_with_undo.stop()
}
