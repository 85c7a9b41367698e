import icons { Icon }
import widgets/dialog
import widgets/toasts
import widgets/tooltips
import ./agent
import ./state { Mode }
import ./views/board { Board }
import ./views/clock_bar { ClockBar }
import ./views/new_ticket { NewTicket }
import ./views/ticket_dialog { TicketDialog }

view Page() {
  var is_adding = false

  <div class="app">
    <header class="masthead">
      <h1><Icon name={icons.hourglass}/>"In Good Time"</h1>
      <div class="segmented" role="group" aria-label="Desk">
        for mode in Mode.all {
          <button aria-pressed={state.mode == mode} on.click={state.switch_to(mode)}>
            {mode.title}
          </button>
        }
      </div>
      <button class="primary" on.click={@is_adding = true}>
        <Icon name={icons.plus}/>"New ticket"
      </button>
    </header>
    <main key={state.mode}><ClockBar/><Board/></main>
    if @is_adding { <NewTicket on.close={@is_adding = false}/> }
    if agent.opened is some(ticket) { <TicketDialog key={ticket.id} ticket={ticket}/> }
    <dialog.ConfirmDialog/>
    <toasts.ToastList/>
    <tooltips.Tooltips/>
  </div>
}
