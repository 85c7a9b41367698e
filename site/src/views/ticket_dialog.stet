import icons { Icon }
import widgets/dialog
import ../agent
import ../rules/columns { Column }
import ../rules/edits { merged }
import ../rules/promises { Goal, Priority }
import ../rules/ticket { Details, Ticket }
import ../state
import ./account { Account }
import ./card { Marks, Standstill }
import ./correction_form { CorrectionForm }
import ./detail_fields { DetailFields }
import ./history { History }
import ./timeline { Timeline }
import ./unsaved { UnsavedWork }

pub view TicketDialog(ticket: Ticket) {
  var is_editing = false

  <dialog.Sheet
    side={:right}
    class="ticket-dialog"
    aria-label="Ticket {ticket.id}"
    on.close={agent.close()}
  >
    if @is_editing {
      <DetailsForm ticket={ticket} on.done={@is_editing = false}/>
    } else {
      <Heading ticket={ticket} on.edit_details={@is_editing = true}/>
    }
    <Controls ticket={ticket}/>
    <Standstill ticket={ticket}/>
    <Timeline ticket={ticket}/>
    <div class="accounts">
      for goal in Goal.all { <Account ticket={ticket} goal={goal}/> }
    </div>
    <History ticket={ticket}/>
  </dialog.Sheet>
}

view Heading(ticket: Ticket, on.edit_details) {
  <header class="heading">
    <hgroup>
      <h2>{ticket.details.subject}</h2>
      <p>
        <span>
          "#{ticket.id} · {ticket.details.customer} · received {state.wall.stamp(ticket.received_at())}"
        </span>
        <Marks ticket={ticket}/>
      </p>
    </hgroup>
    <button
      class="ghost icon"
      aria-label="Edit details"
      data-tip="Edit details"
      on.click={on.edit_details()}
    >
      <Icon name={icons.pencil}/>
    </button>
    <button class="ghost icon" aria-label="Close" autofocus on.click={agent.close()}>
      <Icon name={icons.x}/>
    </button>
  </header>
}

view DetailsForm(ticket: Ticket, on.done) {
  var original = ticket.details
  var details = ticket.details

  fn save() {
    state.refresh()
    latest = state.find(ticket.id)?.details else return
    typed = @details.trimmed()
    edited = Details {
      subject: merged(@original.subject, typed.subject, latest.subject),
      customer: merged(@original.customer, typed.customer, latest.customer),
    }

    state.apply(:act(ticket.id, :rename(edited)))
    on.done()
  }

  <form on.submit={save()}>
    <DetailFields details={edit @details}/>
    if @details != @original { <UnsavedWork/> }
    <footer>
      <button type="button" on.click={on.done()}>"Cancel"</button>
      <button class="primary" disabled={not @details.is_complete()}>"Save"</button>
    </footer>
  </form>
}

view Controls(ticket: Ticket) {
  var is_correcting = false

  <div class="choices">
    <div class="segmented" role="group" aria-label="Column">
      for column in Column.all {
        <button aria-pressed={ticket.column == column} on.click={agent.move(ticket, column)}>
          {column.title}
        </button>
      }
    </div>
    <div class="segmented" role="group" aria-label="Priority">
      for priority in Priority.all {
        <button
          aria-pressed={ticket.priority == priority}
          disabled={ticket.column == :solved}
          on.click={agent.prioritize(ticket, priority)}
        >
          {priority.title}
        </button>
      }
    </div>
    if ticket.replied_at is none {
      <button class="primary" on.click={agent.log_reply(ticket)}>"Log reply"</button>
    }
    <button id="happened-earlier" aria-expanded={@is_correcting} on.click={@is_correcting = true}>
      "Happened earlier?"
    </button>
    <button class="ghost danger end" on.click={agent.delete(ticket.id)}>
      <Icon name={icons.trash_2}/>"Delete ticket"
    </button>
  </div>
  if @is_correcting {
    <CorrectionForm
      id={ticket.id}
      on.done={
        @is_correcting = false
        Window.focus("happened-earlier")
      }
    />
  }
}
