import icons { Icon }
import ../agent
import ../rules/promises { Goal, Priority }
import ../rules/queue { pressing_goal }
import ../rules/ticket { ClockState, Ticket }
import ../state
import ../wording { reading, tone }

pub view Card(ticket: Ticket) {
  goal = pressing_goal(ticket)
  other: Goal = if goal == :reply { :solution } else { :reply }
  timer = ticket.timer(goal)

  <article
    class="ticket tone-{tone(ticket, goal).name}"
    id="ticket-{ticket.id}"
    on.click={agent.open(ticket.id)}
  >
    // The whole card opens on a click, and this button lets the keyboard do the same.
    <h3>
      <button class="plain" on.click={agent.open(ticket.id)}>
        <span>{ticket.details.subject}</span>
      </button>
    </h3>
    <p class="who">"#{ticket.id} · {ticket.details.customer}"</p>
    <p class="pressing">
      <span><StateIcon clock={ticket.state(goal)}/>"{goal.title} "</span>
      <strong>{reading(ticket, goal)}</strong>
    </p>
    <div class="meter">
      <div style.width="{min(100, timer.ledger.counted * 100 / timer.allowed)}%"></div>
    </div>
    <p class="due">{due(ticket, goal)}</p>
    <p class="other">
      <span><StateIcon clock={ticket.state(other)}/>"{other.title} "</span>
      <span>{reading(ticket, other)}</span>
    </p>
    if ticket.state(other) == :running and ticket.timer(other).is_owed_by_opening(state.calendar) {
      <p class="due">{due(ticket, other)}</p>
    }
    <Standstill ticket={ticket}/>
    <p class="badges">
      <PriorityBadge priority={ticket.priority}/>
      <Marks ticket={ticket}/>
      if ticket.replied_at is none { <ReplyButton ticket={ticket}/> }
    </p>
  </article>
}

view ReplyButton(ticket: Ticket) {
  <button
    class="link reply"
    aria-label="Log reply to #{ticket.id}"
    on.click={
      event.stop_propagation()
      agent.log_reply(ticket)
    }
  >
    "Log reply"
  </button>
}

fn due(ticket: Ticket, goal: Goal) -> Text {
  match state.outlook(ticket, goal) {
    :finished(at) => "Solved {state.wall.brief(at)}"
    :paused => "Paused until they answer"
    :running(:passed(at)) => "Expired {state.wall.brief(at)}"
    :running(:coming(at)) => "Expires {state.wall.brief(at)}"
    :running(:at_opening(at)) => "Still owed, by {state.wall.brief(at)}"
    :running(:out_of_sight) => "No expiry in sight"
  }
}

pub view Standstill(ticket: Ticket) {
  if ticket.stands_still_until(state.now) is some(at) {
    <p class="still">"Its clocks stand still until {state.wall.stamp(at)}."</p>
  }
}

pub view StateIcon(clock: ClockState) {
  match clock {
    :running => <Icon name={icons.timer}/>
    :paused => <Icon name={icons.pause}/>
    :finished => <Icon name={icons.check}/>
  }
}

pub view PriorityBadge(priority: Priority) {
  <span class="badge priority-{priority.name}">{priority.title}</span>
}

// What stays on a ticket's record.
pub view Marks(ticket: Ticket) {
  if ticket.was_reopened() { <span class="badge">"Reopened"</span> }
  for goal in Goal.all {
    if ticket.timer(goal).miss is not none {
      <span class="badge danger">"Missed {goal.name}"</span>
    }
    if ticket.has_withdrawn(goal) {
      <span class="badge warning">"Withdrawn {goal.name} miss"</span>
    }
  }
}
