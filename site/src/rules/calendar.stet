// Which minutes are working minutes.
import json { Json }
import ./minutes { Day, Minute, Zone, day_length, hour, weekday }

// One weekday's hours, in minutes since midnight. A closed day keeps them for when it opens again.
pub data DayHours is Json { is_open: Bool, opens: Int, closes: Int }
  where 0 <= opens < closes <= day_length

pub data Holiday is Json { key day: Day, name: Text }

// The week begins on Monday.
pub data Hours is Json { week: List<DayHours>, holidays: List<Holiday> } where week.size == 7

pub data Calendar is Json { hours: Hours, zone: Zone }

pub type Status = open | closed | holiday(name: Text)

pub fn nine_to_five(holidays: List<Holiday> = []) -> Hours {
  week = List.filled_by(7, day => DayHours { is_open: day < 5, opens: 9 * hour, closes: 17 * hour })
  Hours { week, holidays }
}

pub fn Hours.holiday_on(self, day: Day) -> Text? {
  @holidays.first_where(holiday => holiday.day == day)?.name
}

fn Hours.status(self, day: Day, time: Int) -> Status {
  if @holiday_on(day) is some(name) { return :holiday(name) }
  today = @week[weekday(day)]
  if today.is_open and today.opens <= time < today.closes { :open } else { :closed }
}

// The next time of day at which the desk opens or closes, or else midnight.
fn Hours.next_edge(self, day: Day, time: Int) -> Int {
  today = @week[weekday(day)]
  if time < today.opens {
    today.opens
  } else if time < today.closes {
    today.closes
  } else {
    day_length
  }
}

pub fn Calendar.status_at(self, minute: Minute) -> Status {
  // These work the date out afresh, so that a slip in a helper can't be in the claims too. Day 4
  // was Monday, January 5, 1970.
  spec local = minute + @zone.offset_at(minute)
  spec day = local.floor_div(24 * 60)
  spec midnight = day * 24 * 60
  spec today = @hours.week[(day - 4).floor_mod(7)]
  spec is_holiday = any holiday in @hours.holidays { holiday.day == day }

  claim (result is :open)
    == (today.is_open
      and not is_holiday
      and midnight + today.opens <= local < midnight + today.closes)
  claim (result is :holiday(_)) == is_holiday
  claim if result is :holiday(name) {
    any holiday in @hours.holidays { holiday.day == day and holiday.name == name }
  }

  @hours.status(@zone.day_at(minute), @zone.time_at(minute))
}

// What working time means: look at every minute, and count the open ones. The code takes hours at
// a stride, and is proved to agree with this.
pub spec fn working_minutes(calendar: Calendar, from: Minute, to: Minute) -> Int {
  claim 0 <= result <= max(0, to - from)
  decreases max(0, to - from)

  if to <= from { return 0 }
  working_minutes(calendar, from, to - 1)
    + (if calendar.status_at(to - 1) is :open { 1 } else { 0 })
}

// Working minutes can be counted in two parts.
pub proof fn counts_in_parts(calendar: Calendar, from: Minute, middle: Minute, to: Minute) {
  require from <= middle <= to
  claim working_minutes(calendar, from, to)
    == working_minutes(calendar, from, middle) + working_minutes(calendar, middle, to)
  decreases to - middle

  if middle < to { counts_in_parts(calendar, from, middle, to - 1) }
}

// While the status stays the same, either every minute is a working minute or none is.
proof fn counts_steadily(calendar: Calendar, from: Minute, to: Minute) {
  require from <= to
  require every minute in from..to { calendar.status_at(minute) == calendar.status_at(from) }
  claim working_minutes(calendar, from, to)
    == (if calendar.status_at(from) is :open { to - from } else { 0 })
  decreases to - from

  if from < to { counts_steadily(calendar, from, to - 1) }
}

// Returns a later minute, up to `limit`, before which the status doesn't change.
pub fn Calendar.steady_until(self, from: Minute, limit: Minute) -> Minute {
  require from < limit
  claim from < result <= limit
  claim every minute in from..result { @status_at(minute) == @status_at(from) }
  claim working_minutes(self, from, result)
    == (if @status_at(from) is :open { result - from } else { 0 })

  time = @zone.time_at(from)
  edge = @hours.next_edge(@zone.day_at(from), time)
  until = @zone.steady_until(from, min(limit, from + (edge - time)))
  proof counts_steadily(self, from, until)
  until
}

// Returns the first moment by which `amount` working minutes have passed, if that's by `limit`.
pub fn Calendar.after_working(self, from: Minute, amount: Int, limit: Minute) -> Minute? {
  require from <= limit and amount >= 0
  claim (result is none) == (working_minutes(self, from, limit) < amount)
  claim if result is some(end) {
    from <= end <= limit
      and working_minutes(self, from, end) == amount
      and (end == from or working_minutes(self, from, end - 1) < amount)
  }

  var at = from, left = amount
  while left > 0 {
    invariant from <= at <= limit and left >= 0
    invariant working_minutes(self, from, at) == amount - left
    invariant at == from or working_minutes(self, from, at - 1) < amount

    if at == limit { return none }
    is_open = @status_at(at) is :open
    until = @steady_until(at, if is_open { min(limit, at + left) } else { limit })
    proof counts_in_parts(self, from, at, until)
    if is_open { left -= until - at }
    at = until
  }

  at
}

// Returns when an open desk next closes or a closed one next opens, if that's before `limit`.
pub fn Calendar.next_change(self, from: Minute, limit: Minute) -> Minute? {
  spec was_open = @status_at(from) is :open
  claim every minute in from..(result else limit) { (@status_at(minute) is :open) == was_open }
  claim if result is some(change) {
    from < change < limit and (@status_at(change) is :open) != was_open
  }

  is_open = @status_at(from) is :open
  var at = from
  while at < limit {
    if (@status_at(at) is :open) != is_open { return at }
    at = @steady_until(at, limit)
  }

  none
}
