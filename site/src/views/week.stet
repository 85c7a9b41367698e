// The next seven days' opening hours, with a pin wherever a running promise expires.
import locale
import widgets/menus
import ../agent
import ../desks
import ../rules/calendar { DayHours }
import ../rules/crowding { pin_rows, spots_for }
import ../rules/minutes { Day, Minute, weekday }
import ../rules/promises { Goal }
import ../state
import ../wall_clock { date_of, time_of_day }
import ../wording { Tone, tone }

// Widths are in hundredths of a rem. This is the least that week.css gives a day's hours, so pins
// that are apart there are apart on any screen.
const narrowest_hours = 820

data Pin { id: Int, subject: Text, goal: Goal, at: Minute, tone: Tone }

// A promise that expires at midnight belongs to the day that used it up, and one that's still owed
// at an opening belongs to the day that opens.
fn Pin.last_minute(self) -> Minute {
  if state.now < @at and state.calendar.status_at(@at - 1) is :open { @at - 1 } else { @at }
}

fn Pin.news(self) -> Text { "{@goal.title} for #{@id} expires {state.wall.brief(@at)}" }

// This fits the longest number or count that a day could show.
fn pin_width(pins: [Pin]) -> Int {
  longest = max("{pins.map(pin => pin.id).max() else 0}".size, "+{pins.size}".size)
  70 + 38 * longest
}

fn all_pins() -> List<Pin> {
  var pins = List<Pin>()
  for ticket in state.tickets {
    for goal in Goal.all {
      at = state.outlook(ticket, goal).coming_expiry() else continue
      pins.push(Pin {
        id: ticket.id,
        subject: ticket.details.subject,
        goal,
        at,
        tone: tone(ticket, goal),
      })
    }
  }

  pins.sorted_by(pin => pin.at)
}

pub view Week() {
  live pins = all_pins()

  <section class="week" aria-label="What expires in the next seven days">
    <div class="key">
      <h2>"Expiring next"</h2>
      <span><span class="sample reply"></span>"First reply"</span>
      <span><span class="sample solution"></span>"Solution"</span>
    </div>
    for day in state.wall.today..state.wall.today + 7 {
      <DayCell
        day={day}
        pins={@pins.filter(pin => state.wall.zone.day_at(pin.last_minute()) == day)}
      />
    }
  </section>
}

// How many minutes along a day's hours a moment is drawn.
fn place(hours: DayHours, at: Minute) -> Int {
  state.wall.zone.time_at(at).clamp(hours.opens, hours.closes) - hours.opens
}

fn percent(hours: DayHours, at: Minute) -> F64 {
  F64(place(hours, at)) * 100.0 / F64(hours.closes - hours.opens)
}

view DayCell(day: Day, pins: List<Pin>) {
  hours = desks.current.hours.week[weekday(day)]
  holiday = desks.current.hours.holiday_on(day)
  is_open = hours.is_open and holiday is none
  is_today = day == state.wall.today

  <div class="day" class.closed={not is_open} class.holiday={holiday is not none}>
    <p>
      <b>
        if is_today {
          "Today "
        } else {
          "{locale.date(date_of(day), :short_weekday)} {date_of(day).day} "
        }
      </b>
      <span>
        if is_open {
          "{locale.time(time_of_day(hours.opens))} – {locale.time(time_of_day(hours.closes))}"
        } else {
          "{holiday else "Closed"}"
        }
      </span>
    </p>
    <div class="hours">
      if is_today and is_open {
        <div class="gone" style.width="{percent(hours, state.now)}%"></div>
      }
      <Pins pins={pins} hours={hours}/>
    </div>
  </div>
}

view Pins(pins: List<Pin>, hours: DayHours) {
  width = pin_width(pins)
  minutes_covered = (width * (hours.closes - hours.opens)).ceil_div(narrowest_hours)
  spots = spots_for(pins, minutes_covered, pin => place(hours, pin.last_minute()))

  for index, spot in spots key (spot.pins[0].id, spot.pins[0].goal) {
    pin = spot.pins[0]
    <div
      class="spot tone-{pin.tone.name}"
      style.left="{percent(hours, pin.last_minute())}%"
      style.top="{index % pin_rows * 100 / pin_rows}%"
      style.width="{F64(width) / 100.0}rem"
    >
      if spot.pins.size == 1 {
        <button
          class="plain pin {pin.goal.name}"
          aria-label={pin.news()}
          data-tip="{pin.news()}: {pin.subject}"
          on.click={agent.open(pin.id)}
        >
          "{pin.id}"
        </button>
      } else {
        <Crowd pins={spot.pins}/>
      }
    </div>
  }
}

view Crowd(pins: List<Pin>) {
  <menus.Menu
    class="plain pin crowd"
    popup_class="crowd-list"
    aria-label="{pins.size} more expire from {state.wall.brief(pins[0].at)}"
  >
    view label() { "+{pins.size}" }
    for pin in pins key (pin.id, pin.goal) {
      <menus.MenuItem on.click={agent.open(pin.id)}>
        <span class="listed">"{pin.subject} "<small class="muted">{pin.news()}</small></span>
      </menus.MenuItem>
    }
  </menus.Menu>
}
