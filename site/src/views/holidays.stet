import icons { Icon }
import locale
import time { Date }
import ../desks
import ../rules/calendar { Holiday }
import ../rules/correction { max_backdating_days }
import ../state
import ../wall_clock { date_of }
import ./unsaved { UnsavedWork }

pub view Holidays() {
  var date: Date? = none
  var name = ""

  // One that has passed is listed for as long as a new ticket can be backdated over it.
  live listed = desks.current.hours.holidays
    .filter(it => it.day >= state.wall.today - max_backdating_days)
    .sorted_by(it => it.day)
  live problem = if @date is some(chosen) { problem_with(chosen) } else { none }

  fn add() {
    chosen = @date else return
    state.apply(:add_holiday(Holiday { day: chosen.day_number(), name: @name.trim() }))
    @date = none
    @name = ""
  }

  <div class="stack">
    if @listed.all(it => it.day < state.wall.today) {
      <p class="empty">"No holidays are coming up."</p>
    }
    <ul class="list" tabindex="-1">
      for holiday in @listed {
        <li>
          <div>"{holiday.name} "<small>{locale.date(date_of(holiday.day), :full)}</small></div>
          if holiday.day < state.wall.today { <span class="badge">"Passed"</span> }
          <button
            class="ghost icon"
            aria-label="Remove {holiday.name}"
            on.click={state.apply(:remove_holiday(holiday.day))}
          >
            <Icon name={icons.x}/>
          </button>
        </li>
      }
    </ul>
    <form on.submit={add()}>
      <label>"Date" <input type="date" value={edit @date}/></label>
      <label>"Name" <input value={edit @name}/></label>
      if @problem is some(text) { <p class="alert danger" role="alert">{text}</p> }
      if @date is not none or not @name.is_blank() { <UnsavedWork/> }
      <footer>
        <button disabled={@date is none or @name.is_blank() or @problem is not none}>
          "Add holiday"
        </button>
      </footer>
    </form>
  </div>
}

fn problem_with(date: Date) -> Text? {
  if date.day_number() < state.wall.today { return "That day has passed, and its minutes stand." }
  "That day is already {try desks.current.hours.holiday_on(date.day_number())}."
}
