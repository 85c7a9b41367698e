import locale
import text_search
import time { TimeOfDay }
import widgets/combobox
import widgets/toasts
import ../desks
import ../rules/calendar { DayHours }
import ../rules/edits { merged, merged_rows }
import ../rules/minutes { day_length }
import ../state
import ../wall_clock { is_plain_zone, minutes_of, time_of_day }
import ./save_button { SaveButton }

// These are only suggestions. Any place that the browser knows can be typed.
const common_zones: List<Text> = [
  "UTC", "Africa/Johannesburg", "Africa/Lagos", "America/Chicago", "America/Denver",
  "America/Los_Angeles", "America/New_York", "America/Sao_Paulo", "Asia/Dubai", "Asia/Kolkata",
  "Asia/Singapore", "Asia/Tokyo", "Australia/Sydney", "Europe/Berlin", "Europe/London",
  "Europe/Paris", "Pacific/Auckland",
]

data DayEntry { is_open: Bool, opens: TimeOfDay?, closes: TimeOfDay? }

fn entry_for(day: DayHours) -> DayEntry {
  DayEntry { is_open: day.is_open, opens: time_of_day(day.opens), closes: time_of_day(day.closes) }
}

fn DayEntry.hours(self) -> DayHours? {
  opens = minutes_of(try @opens)
  typed = minutes_of(try @closes)
  closes = if typed == 0 { day_length } else { typed }
  if opens < closes { DayHours { is_open: @is_open, opens, closes } } else { none }
}

pub view HoursForm() {
  var entries = desks.current.hours.week.map(entry_for)
  var zone_name = desks.current.zone_name

  // A closed day's times can't be edited, so a mistake in them doesn't stand in the way.
  live week: List<DayHours?> = List.filled_by(7, day => {
    if @entries[day].is_open {
      @entries[day].hours()
    } else {
      some(DayHours { ..desks.current.hours.week[day], is_open: false })
    }
  })

  live is_zone_edited = @zone_name.trim() != desks.current.zone_name

  live problem: Text? = if @week.find_where(day => day is none) is some(day) {
    "{locale.weekday_name(day + 1)} has to close after it opens, and by midnight."
  } else if @is_zone_edited and not is_plain_zone(@zone_name.trim()) {
    "Choose a time zone such as Europe/London."
  } else {
    none
  }

  live is_changed = @week != desks.current.hours.week.map(day => some(day)) or @is_zone_edited

  fn save() {
    if @problem is not none { return }
    (original, typed) = (desks.current, @week.filter_map(day => day))
    state.refresh()
    days = merged_rows(original.hours.week, typed, desks.current.hours.week)
    zone = merged(original.zone_name, Text(@zone_name.trim()), desks.current.zone_name)
    state.apply(:set_week(days, zone))
    toasts.show("The new hours apply from now on.")
  }

  <form on.submit={save()}>
    <div class="field-grid">
      for day in 0..7 { <DayFields day={day} entry={edit @entries[day]}/> }
    </div>
    <small class="muted">"For a whole day, open and close at midnight."</small>
    <label>
      "Time zone"
      <combobox.Combobox
        aria-label="Time zone"
        text={@zone_name}
        options={common_zones.filter(
          name => text_search.contains(name, @zone_name.replace(" ", "_"))
        )}
        on.input={@zone_name = value}
        on.pick={@zone_name = value}
      >
        view row(name) { {name} }
      </combobox.Combobox>
    </label>
    <SaveButton label="Save hours" problem={@problem} is_changed={@is_changed}/>
  </form>
}

view DayFields(day: Int, edit entry: DayEntry) {
  name = locale.weekday_name(day + 1)

  <label>
    <input type="checkbox" role="switch" aria-label="Open on {name}" checked={edit @entry.is_open}/>
    {locale.weekday_name(day + 1, short: true)}
  </label>
  <input
    type="time"
    aria-label="{name} opens"
    disabled={not @entry.is_open}
    value={edit @entry.opens}
  />
  <input
    type="time"
    aria-label="{name} closes"
    disabled={not @entry.is_open}
    value={edit @entry.closes}
  />
}
