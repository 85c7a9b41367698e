import icons { Icon }
import widgets/dialog
import widgets/tabs
import widgets/toasts
import widgets/tooltips
import ./agent
import ./deletion
import ./desks { Mode }
import ./device { Device, RealDevice }
import ./miss_watch
import ./state
import ./views/board { Board }
import ./views/clock_bar { ClockBar }
import ./views/history
import ./views/new_ticket { NewTicket }
import ./views/record { Record }
import ./views/settings { Settings }
import ./views/ticket_dialog { TicketDialog }
import ./views/unsaved { UnsavedWork }
import ./views/week { Week }

with Device = RealDevice {}

// No handler can go around the desk's rules, by saving a desk in some way of its own.
claim never uses Storage.set except [
  state.apply,
  deletion.delete,
  miss_watch.save_misses,
  desks.skip,
  desks.switch_to,
  desks.reset_practice,
]

// No handler can go around the question that's asked before a deletion.
claim before deletion.delete(_) { dialog.confirm returned true }
claim never uses deletion.delete except [agent.delete]

table Screen | title: Str {
  board      | "Board"
  record     | "Record"
  settings   | "Hours & promises"
}

var screen = Screen.board
var is_adding = false

view Page() {
  <div class="app">
    <Masthead/>
    <main key={desks.mode}>
      if desks.is_own_unreadable {
        <p class="alert danger" role="alert">
          "Your saved desk couldn't be read, so this one is empty. If you use it, the old one is set "
          "aside in this browser's storage as “desk.unread”."
        </p>
      }
      if desks.is_own_unsaved {
        <p class="alert danger" role="alert">
          "The latest changes to My desk couldn't be saved, and will be lost if you close this tab. "
          "This browser's storage is full or turned off. Each change tries again."
        </p>
      }
      if state.has_still_clocks {
        <p class="alert warning" role="alert">
          "Check this device's clock. Some tickets were saved at a later time than it now shows, and "
          "their clocks stand still until then."
        </p>
      }
      if desks.is_own_unsaved or history.has_drafts { <UnsavedWork/> }
      <ClockBar/>
      <tabs.Panel id="screens">
        if @screen == :board {
          <Week/>
          <Board/>
        }
        if @screen == :record { <Record/> }
        // This is only hidden, so that a glance at the board doesn't lose a half-filled form.
        <div hidden={@screen != :settings}><Settings/></div>
      </tabs.Panel>
    </main>
    if @is_adding { <NewTicket on.close={@is_adding = false}/> }
    if agent.opened is some(ticket) { <TicketDialog key={ticket.id} ticket={ticket}/> }
    <dialog.ConfirmDialog/>
    <toasts.ToastList/>
    <tooltips.Tooltips/>
  </div>
}

view Masthead() {
  <header class="masthead">
    <h1><Icon name={icons.hourglass}/>"In Good Time"</h1>
    <tabs.Tabs
      id="screens"
      aria-label="Screens"
      items={Screen.all}
      selected={@screen}
      on.select={@screen = value}
    >
      view label(choice) { {choice.title} }
    </tabs.Tabs>
    <div class="segmented" role="group" aria-label="Desk">
      for mode in Mode.all {
        <button aria-pressed={desks.mode == mode} on.click={desks.switch_to(mode)}>
          {mode.title}
        </button>
      }
    </div>
    <button class="primary" on.click={@is_adding = true}>
      <Icon name={icons.plus}/>"New ticket"
    </button>
  </header>
}
