// The desk's time, and on the practice desk the buttons that move it on.
import icons { Icon }
import widgets/dialog
import ../desks
import ../rules/minutes { day_length, hour }
import ../state

live status = state.calendar.status_at(state.now)
live next_change = state.calendar.next_change(state.now, state.horizon)

fn describe_status() -> Text {
  until = @next_change.map(at => " until {state.wall.brief(at)}") else ""
  match @status {
    :open => "Open{until}"
    :closed => "Closed{until}, so no minutes count"
    :holiday(name) => "Closed for {name}{until}"
  }
}

pub view ClockBar() {
  <div class="clock-bar">
    <p class="now">{state.wall.stamp(state.now)}</p>
    <p class="desk-status">
      <span class="lamp" class.lit={@status is :open}></span>{describe_status()}
    </p>
    if desks.is_practice { <TimeControls/> }
  </div>
}

view TimeControls() {
  var is_playing = false

  task play {
    run while @is_playing

    loop {
      await sleep(250ms)

      // Closed hours go by faster, since no clock moves in them.
      until_change = (@next_change else state.horizon) - state.now
      desks.skip(min(until_change, if @status is :open { 5 } else { 2 * hour }))
    }
  }

  action start_over() {
    skip if running

    @is_playing = false
    detail = "Its tickets, hours and clock go back to the sample. My desk isn't touched."
    if await dialog.confirm(
      "Reset the practice desk?",
      detail: detail,
      accept: "Reset it",
      is_destructive: true,
    ) {
      desks.reset_practice()
    }
  }

  <div class="controls" role="group" aria-label="Practice time">
    <span class="wide-only">"Skip ahead"</span>
    <button class="small" on.click={desks.skip(15)}>"+15m"</button>
    <button class="small" on.click={desks.skip(hour)}>"+1h"</button>
    <button class="small" on.click={desks.skip(day_length)}>"+1 day"</button>
    <button class="small" aria-pressed={@is_playing} on.click={@is_playing = not @is_playing}>
      <Icon name={if @is_playing { icons.pause } else { icons.fast_forward }}/>"Time-lapse"
    </button>
    <button class="small ghost" on.click={start_over()}>
      <Icon name={icons.rotate_ccw}/>"Reset"
    </button>
  </div>
}
