// The next seven days' opening hours, with a pin wherever a running promise expires.
import locale
import ../agent
import ../rules/calendar { DayHours }
import ../rules/minutes { Day, Minute, weekday }
import ../rules/promises { Goal }
import ../state
import ../wall_clock { date_of, time_of_day }
import ../wording { Tone, tone }

// Neighboring pins take turns among these rows, so that they seldom cover each other.
const pin_rows = 3

data Pin { id: Int, subject: Text, goal: Goal, at: Minute, tone: Tone }

// A promise that expires at midnight belongs to the day that used it up, and one that's still owed
// at an opening belongs to the day that opens.
fn Pin.last_minute(self) -> Minute {
  if state.now < @at and state.opening.status_at(@at - 1) is :open { @at - 1 } else { @at }
}

fn all_pins() -> List<Pin> {
  var pins = List<Pin>()
  for ticket in state.tickets {
    for goal in Goal.all {
      at = state.coming_expiry(ticket, goal) else continue
      pins.push(Pin {
        id: ticket.id,
        subject: ticket.details.subject,
        goal,
        at,
        tone: tone(ticket, goal),
      })
    }
  }

  pins.sorted_by(pin => pin.at)
}

pub view Week() {
  live pins = all_pins()

  <section class="week" aria-label="What expires in the next seven days">
    <div class="key">
      <h2>"Expiring next"</h2>
      <span><span class="sample reply"></span>"First reply"</span>
      <span><span class="sample solution"></span>"Solution"</span>
    </div>
    for day in state.wall.today..state.wall.today + 7 {
      <DayCell
        day={day}
        pins={@pins.filter(pin => state.wall.zone.day_at(pin.last_minute()) == day)}
      />
    }
  </section>
}

fn percent(hours: DayHours, at: Minute) -> F64 {
  time = state.wall.zone.time_at(at).clamp(hours.opens, hours.closes)
  F64(time - hours.opens) * 100.0 / F64(hours.closes - hours.opens)
}

view DayCell(day: Day, pins: List<Pin>) {
  hours = state.current.hours.week[weekday(day)]
  holiday = state.current.hours.holiday_on(day)
  is_open = hours.is_open and holiday is none
  is_today = day == state.wall.today

  <div class="day" class.closed={not is_open} class.holiday={holiday is not none}>
    <p>
      <b>
        if is_today {
          "Today "
        } else {
          "{locale.date(date_of(day), :short_weekday)} {date_of(day).day} "
        }
      </b>
      <span>
        if is_open {
          "{locale.time(time_of_day(hours.opens))} – {locale.time(time_of_day(hours.closes))}"
        } else {
          "{holiday else "Closed"}"
        }
      </span>
    </p>
    <div class="hours">
      if is_today and is_open {
        <div class="gone" style.width="{percent(hours, state.now)}%"></div>
      }
      for index, pin in pins key (pin.id, pin.goal) {
        news = "{pin.goal.title} for #{pin.id} expires {state.wall.brief(pin.at)}"
        <button
          class="plain pin {pin.goal.name} tone-{pin.tone.name}"
          style.left="{percent(hours, pin.last_minute())}%"
          style.top="{index % pin_rows * 100 / pin_rows}%"
          aria-label={news}
          data-tip="{news}: {pin.subject}"
          on.click={agent.open(pin.id)}
        >
          "{pin.id}"
        </button>
      }
    </div>
  </div>
}
