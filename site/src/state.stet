// The desk that this tab is on, as it stands at the present minute.
import ./desks
import ./device { Device }
import ./real_time
import ./rules/correction { max_backdating_days }
import ./rules/desk { Change }
import ./rules/minutes { Minute, day_length }
import ./rules/outlook { Outlook, outlook_of }
import ./rules/promises { Goal }
import ./rules/ticket { Ticket }
import ./wall_clock { WallClock, minute_of, read_zone }

// How far ahead the page looks for an expiry or an opening.
const horizon_days = 2 * 365

pub live now: Minute = real_time.minute + desks.minutes_skipped
pub live horizon: Minute = @now + horizon_days * day_length

// These are whole days, so that the zone is read once a day and not once a minute.
live first_day =
  min(@now, desks.current.tickets.map(it => it.received_at()).min() else @now) / day_length

// The zone is saved with old hours, so it has to reach any ticket that's ahead of the clock.
live last_day =
  max(@horizon, desks.current.tickets.map(it => it.as_of()).max() else @now) / day_length

pub live zone = read_zone(desks.current.zone_name, @first_day - max_backdating_days - 1, @last_day)

pub live calendar = desks.current.calendar(@zone)
pub live calendars = desks.current.calendars(@zone)
pub live wall = WallClock { zone: @zone, today: @zone.day_at(@now) }
pub live tickets = desks.current.tickets.map(it => it.at(@now, @calendar))

pub live has_still_clocks = @tickets.any(it => it.stands_still_until(@now) is not none)

// Another tab can save before this one has ticked, which is no fault of the device's clock.
task rule_out_a_late_tick {
  run while @has_still_clocks

  real_time.read_again()
}

// A device that has just woken may not have ticked yet, and a tab that was frozen may not have
// heard what another one saved. So call this before deciding anything from the desk or the time.
pub fn refresh() {
  claim any Device.now returned moment { real_time.minute == minute_of(moment) }

  desks.read_again()
  real_time.read_again()
}

pub fn find(id: Int) -> Ticket? { @tickets.first_where(it => it.id == id) }

pub fn outlook(ticket: Ticket, goal: Goal) -> Outlook {
  outlook_of(ticket, goal, @calendar, @horizon)
}

// Returns false if the change is refused.
pub fn apply(change: Change) -> ignorable Bool {
  refresh()
  (at, desk_zone) = (@now, @zone)
  desks.change((edit desk) => desk.apply(change, at, desk_zone))
}
