import json { Json }

// A moment, as the whole minutes since 1970 began in UTC. Local time can jump, and this can't.
pub type Minute = Int where 0 <= it <= end_of_year_9999

// How many minutes a zone's clocks are ahead of UTC.
pub type Offset = Int where -day_length <= it <= day_length

// A date, as the days since January 1, 1970.
pub type Day = Int

pub const hour = 60
pub const day_length = 1440
const end_of_year_9999 = 2_932_897 * day_length

// A change of a zone's clocks, as for summer time.
pub data Shift is Json { at: Minute, offset: Offset }

// A time zone as a plain value, so that the rules needn't ask the browser. Its shifts are in order.
pub data Zone is Json { first_offset: Offset = 0, shifts: List<Shift> = [] }

pub fn Zone.offset_at(self, minute: Minute) -> Int {
  // A shift holds from its own minute until a later one takes over.
  claim if every shift in @shifts { minute < shift.at } { result == @first_offset }
  claim every i, shift in @shifts {
    if shift.at <= minute and every later in i + 1..@shifts.size { minute < @shifts[later].at } {
      result == shift.offset
    }
  }

  @shifts.last_where(shift => shift.at <= minute)?.offset else @first_offset
}

pub fn Zone.day_at(self, minute: Minute) -> Day {
  (minute + @offset_at(minute)).floor_div(day_length)
}

// The minutes since midnight that the zone's clocks show.
pub fn Zone.time_at(self, minute: Minute) -> Int {
  (minute + @offset_at(minute)).floor_mod(day_length)
}

// Returns when the zone's clocks next shift, or `limit` if that comes first.
pub fn Zone.steady_until(self, from: Minute, limit: Minute) -> Minute {
  require from < limit
  claim from < result <= limit
  claim every minute in from..result { @offset_at(minute) == @offset_at(from) }

  var until = limit
  for shift in @shifts {
    if from < shift.at < until { until = shift.at }
  }

  until
}

// Monday is 0, and January 1, 1970 was a Thursday.
pub fn weekday(day: Day) -> Int { (day + 3).floor_mod(7) }
