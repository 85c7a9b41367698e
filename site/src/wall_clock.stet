// Turns the rules' minutes into the dates and times that people read, and back. This is where the
// browser is asked about time zones.
import locale
import time { Date, TimeOfDay }
import ./rules/minutes { Day, Minute, Offset, Shift, Zone, day_length, hour }

const minute_ms = 60_000
const week = 7 * day_length

pub fn minute_of(moment: Moment) -> Int { moment.ms().floor_div(minute_ms) }

pub fn date_of(day: Day) -> Date { Date.from_day_number(day) }

// The end of a day is midnight, as its start is.
pub fn time_of_day(minutes: Int) -> TimeOfDay {
  TimeOfDay.of(minutes / hour % 24, minutes % hour, 0) else panic("{minutes} isn't a time of day")
}

pub fn minutes_of(time_of_day: TimeOfDay) -> Int { time_of_day.ms_since_midnight() / minute_ms }

pub fn is_zone(name: Str) -> Bool {
  not name.is_blank() and locale.utc_offset(Moment.epoch(), zone: name) is not none
}

const regions: List<Text> = [
  "Africa", "America", "Antarctica", "Arctic", "Asia", "Atlantic", "Australia", "Europe", "Indian",
  "Pacific",
]

// Whether a zone is UTC or a place, and so means what it seems to. A browser takes "BST" for
// Bangladesh, and "Etc/GMT+2" for two hours behind. It ignores the case of a name.
pub fn is_plain_zone(name: Str) -> Bool {
  (region, _) = name.cut('/')
  is_zone(name)
    and (name.equals_no_case_ascii("UTC") or regions.any(it => it.equals_no_case_ascii(region)))
}

fn offset_in(name: Str, at: Minute) -> Offset {
  moment = Moment.epoch() + 1m * at
  offset = locale.utc_offset(moment, zone: name) else panic("this browser doesn't know {name}")
  offset.ms() / minute_ms
}

// Finds a zone's shifts between two days, by looking at each week and then homing in.
pub fn read_zone(name: Str, first: Day, last: Day) -> Zone {
  start = max(first, 0) * day_length
  var zone = Zone { first_offset: offset_in(name, start) }
  for at in start..=last * day_length by week {
    offset = offset_in(name, at + week)
    if offset != zone.offset_at(at) { zone.shifts.push(find_shift(name, at, at + week, offset)) }
  }

  zone
}

fn find_shift(name: Str, from: Minute, to: Minute, offset: Offset) -> Shift {
  var before = from, after = to
  while after - before > 1 {
    middle = (before + after) / 2
    if offset_in(name, middle) == offset { after = middle } else { before = middle }
  }

  Shift { at: after, offset }
}

// As in "Tue, Mar 2".
pub fn day_name(day: Day) -> Text {
  "{locale.date(date_of(day), :short_weekday)}, {locale.date(date_of(day), :month_and_day)}"
}

// As in "2h 5m". There are no days, since a working day and a whole one would look alike.
pub fn span(minutes: Int) -> Text {
  (hours, rest) = (minutes / hour, minutes % hour)
  if hours == 0 { "{rest}m" } else if rest == 0 { "{hours}h" } else { "{hours}h {rest}m" }
}

// The clock on the desk's wall.
pub data WallClock { zone: Zone, today: Day }

pub fn WallClock.time(self, at: Minute) -> Text { locale.time(time_of_day(@zone.time_at(at))) }

pub fn WallClock.date(self, day: Day) -> Text {
  if date_of(day).year == date_of(@today).year { day_name(day) } else { locale.date(date_of(day)) }
}

// As in "Tue, Mar 2, 9:30 AM".
pub fn WallClock.stamp(self, at: Minute) -> Text { "{@date(@zone.day_at(at))}, {@time(at)}" }

// As in "tomorrow 9:30 AM". A weekday alone is always one that's still to come.
pub fn WallClock.brief(self, at: Minute) -> Text {
  day = @zone.day_at(at)
  match day - @today {
    -1 => "yesterday {@time(at)}"
    0 => "today {@time(at)}"
    1 => "tomorrow {@time(at)}"
    2..=6 => "{locale.date(date_of(day), :short_weekday)} {@time(at)}"
    else => @stamp(at)
  }
}

// As in "Tue, Mar 2, 9:30 AM – 5:00 PM".
pub fn WallClock.period(self, from: Minute, to: Minute) -> Text {
  end = if @zone.day_at(from) == @zone.day_at(to) { @time(to) } else { @stamp(to) }
  "{@stamp(from)} – {end}"
}

// This is only for drawing, since it can be an hour out where the clocks change at midnight.
pub fn WallClock.start_of(self, day: Day) -> Minute {
  midnight = day * day_length
  midnight - @zone.offset_at(midnight - @zone.offset_at(midnight))
}
