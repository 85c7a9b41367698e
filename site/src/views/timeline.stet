// Both clocks drawn against real time, from when the ticket came in until its promises expire.
import locale
import ../rules/minutes { Minute }
import ../rules/promises { Goal }
import ../rules/ticket { Ticket }
import ../state
import ../wall_clock { date_of, day_name, span }
import ../wording { Shade, explain, shade }

const max_day_labels = 8

type Axis { from: Minute, to: Minute } where from < to

fn Axis.percent(self, at: Minute) -> F64 {
  F64(at.clamp(@from, @to) - @from) * 100.0 / F64(@to - @from)
}

fn axis_for(ticket: Ticket) -> Axis {
  from = ticket.received_at()
  var to = Goal.all.filter_map(goal => state.outlook(ticket, goal).coming_expiry()).max()
    else ticket.as_of()

  // The weeks since a ticket was solved would crowd out its story.
  if ticket.finished_at(:solution) is some(solved) { to = min(to, solved + (solved - from) / 4) }
  Axis { from, to: max(to, from + 1) }
}

pub view Timeline(ticket: Ticket) {
  axis = axis_for(ticket)

  <figure class="timeline">
    <div class="plot" role="img" aria-label="A timeline of the stretches that are listed below">
      <Days axis={axis}/>
      for goal in Goal.all { <Track ticket={ticket} goal={goal} axis={axis}/> }
      if ticket.as_of() <= axis.to {
        <div class="future" style.left="{axis.percent(ticket.as_of())}%"><span>"Now"</span></div>
      }
    </div>
    <figcaption>
      for kind in Shade.all {
        <span><span class="swatch shade-{kind.name}"></span>{kind.title}</span>
      }
      <span><span class="flag"></span>"Expires"</span>
      <span><span class="flag missed"></span>"Missed"</span>
    </figcaption>
  </figure>
}

view Days(axis: Axis) {
  (first, last) = (state.wall.zone.day_at(axis.from), state.wall.zone.day_at(axis.to))
  step = (last - first) / max_day_labels + 1

  <div class="days">
    for index in 0..=(last - first) / step {
      day = first + index * step
      left = axis.percent(state.wall.start_of(day))
      width = axis.percent(state.wall.start_of(day + step)) - left
      <div style.left="{left}%" style.width="{width}%">
        <span class="long">{day_name(day)}</span>
        <span class="short">{locale.date(date_of(day), :short_weekday)}</span>
      </div>
    }
  </div>
}

view Track(ticket: Ticket, goal: Goal, axis: Axis) {
  expiry = state.outlook(ticket, goal).coming_expiry()
  forecast = ticket.at(expiry else ticket.as_of(), state.calendar)

  <div class="track" id="track-{goal.name}">
    <b>{goal.title}</b>
    for stretch in forecast.timer(goal).ledger.stretches {
      <div
        class="shade-{shade(stretch.reason).name}"
        style.left="{axis.percent(stretch.from)}%"
        style.width="{axis.percent(stretch.to) - axis.percent(stretch.from)}%"
        data-tip="{explain(stretch.reason)}, {span(stretch.minutes())}: {state.wall.period(stretch.from, stretch.to)}"
      ></div>
    }
    if expiry is some(at) { <span class="flag" style.left="{axis.percent(at)}%"></span> }
    if ticket.timer(goal).miss is some(miss) {
      <span class="flag missed" style.left="{axis.percent(miss.at)}%"></span>
    }
  </div>
}
