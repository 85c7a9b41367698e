// The two desks that the browser keeps, and the time.
import json { Json }
import locale
import page
import storage
import ./device { Device }
import ./rules/calendar { Calendar, nine_to_five }
import ./rules/correction { max_backdating_days }
import ./rules/desk { Change, Desk, Undeletable }
import ./rules/minutes { Minute, day_length }
import ./rules/promises { Goal }
import ./rules/sample { sample_desk }
import ./rules/ticket { Ticket }
import ./wall_clock { WallClock, is_zone, minute_of, read_zone }

// How far ahead the page looks for an expiry or an opening.
const horizon_days = 2 * 365

pub table Mode | title: Str {
  practice     | "Practice desk"
  own          | "My desk"
}

pub Mode is Json

pub data Practice { desk: Desk, minutes_skipped: Size = 0 }
Practice is Json { is_saved = true }

fn empty_desk() -> Desk {
  zone_name = if locale.zone_name() is some(name) and is_zone(name) { name } else { "UTC" }
  Desk(zone_name, nine_to_five())
}

live saved_mode = storage.slot("mode", Mode.practice)
live own = storage.slot("desk", empty_desk(), area: :unsent)
live practice = storage.slot("practice", Practice { desk: empty_desk() })

var real_minute = minute_of(Device.now())

// Each tab stays on its own desk, and a new one opens on the desk that was chosen last.
pub var mode = @saved_mode.value

pub live is_practice = @mode == :practice
pub live is_unreadable = not @is_practice and @own.is_unreadable

// The browser refused to save My desk, whose latest changes are then in this tab alone.
pub live is_unsaved = @own.has_failed

pub live current = if @is_practice { @practice.value.desk } else { @own.value }

pub live now: Minute =
  @real_minute + (if @is_practice { @practice.value.minutes_skipped } else { 0 })

pub live horizon: Minute = @now + horizon_days * day_length

// These are whole days, so that the zone is read once a day and not once a minute.
live first_day =
  min(@now, @current.tickets.map(it => it.received_at()).min() else @now) / day_length

// The zone is saved with old hours, so it has to reach any ticket that's ahead of the clock.
live last_day = max(@horizon, @current.tickets.map(it => it.as_of()).max() else @now) / day_length

live zone = read_zone(@current.zone_name, @first_day - max_backdating_days - 1, @last_day)

pub live opening = Calendar { hours: @current.hours, zone: @zone }
pub live calendars = @current.calendars(@zone)
pub live wall = WallClock { zone: @zone, today: @zone.day_at(@now) }
pub live tickets = @current.tickets.map(it => it.at(@now, @opening))

task keep_time {
  if @practice.found is none { reset_practice() }
  loop {
    await sleep(1m - Duration.from_ms(Device.now().ms() % 60_000))
    read_the_time()
  }
}

pub live has_still_clocks = @tickets.any(it => it.stands_still_until(@now) is not none)

// Another tab can save before this one has ticked, which is no fault of the device's clock.
task rule_out_a_late_tick {
  run while @has_still_clocks

  read_the_time()
}

fn read_the_time() { @real_minute = minute_of(Device.now()) }

// A device that has just woken may not have ticked yet, and a tab that was frozen may not have
// heard what another one saved. So call this before deciding anything from the desk or the time.
pub fn refresh() {
  claim any Device.now returned moment { @real_minute == minute_of(moment) }

  if @is_practice { @practice.read_again() } else { @own.read_again() }
  read_the_time()
}

pub fn find(id: Int) -> Ticket? { @tickets.first_where(it => it.id == id) }

// When a running clock will run out, unless it already has.
pub fn coming_expiry(ticket: Ticket, goal: Goal) -> Minute? {
  timer = ticket.timer(goal)
  if ticket.state(goal) != :running or timer.has_run_out() { return none }
  timer.due_at(@opening, @horizon)
}

live saved_under: (page.StorageArea, Text) = if @is_practice {
  (:local, "practice")
} else {
  (:unsent, "desk")
}

// Whether the latest save of this tab's desk failed.
live has_failed = if @is_practice { @practice.has_failed } else { @own.has_failed }

// Changes the desk that this tab is on, and tries to save it.
fn change_desk<R: Owned, E>(make_change: pure fn(edit Desk) -> R fails E) -> R fails E {
  if @is_practice {
    @practice.change(it => make_change(edit it.desk))
  } else {
    @own.change(make_change)
  }
}

// Returns false if the change is refused.
pub fn apply(change: Change) -> ignorable Bool {
  refresh()
  (at, desk_zone) = (@now, @zone)
  change_desk((edit desk) => desk.apply(change, at, desk_zone))
}

pub fn is_deleted(desk: Mode, id: Int) -> Bool {
  if desk == :practice { @practice.value.desk.has_deleted(id) } else { @own.value.has_deleted(id) }
}

pub type Deletion = done | refused(Undeletable) | not_saved

// Any other change stays in this tab if it can't be saved. A deletion is taken back instead, since
// its ticket would return with the next reload.
pub fn delete(id: Int) -> Deletion {
  refresh()
  (at, desk_zone) = (@now, @zone)
  before = change_desk((edit desk) => {
    was = copy desk
    desk.delete(id, at, desk_zone)
    was
  }) catch why {
    return :refused(why)
  }

  if not @has_failed { return finish_deleting() }

  // This tab's other changes may be what doesn't fit, so try without them, and then put them back.
  after = copy @current
  ticket = before.tickets.first_where(it => it.id == id) else panic("#{id} was just deleted")
  outcome = delete_from_saved(ticket) catch why { Deletion.refused(why) }
  kept = if outcome == :done { after } else { before }
  change_desk((edit desk) => desk = copy kept)
  outcome
}

// Deletes a ticket from the desk as it's saved, which this tab's has run ahead of.
fn delete_from_saved(ticket: Ticket) -> Deletion {
  (area, key) = @saved_under
  text = Storage.get(area, key) else return finish_deleting()
  var saved = decode_saved(text) else return :not_saved

  // If this ticket was never saved, another tab may have given its number to a different one.
  stored = copy saved.desk.tickets.first_where(
    it => it.id == ticket.id and it.received_at() == ticket.received_at()
  ) else return finish_deleting()

  // The time since that save is left out, since this tab has counted it with all that was done.
  var smaller = copy saved.desk
  smaller.delete(ticket.id, stored.as_of(), @zone)
  change_desk((edit desk) => desk = copy smaller)
  if not @has_failed { return finish_deleting() }

  // The slot also refuses for good once another tab has saved. That tab's ticket is then the real
  // one, so it has to be as the question named it, and have no miss by now. What a later version
  // has saved wouldn't be written back in full.
  if stored.details != ticket.details or encode_saved(saved) != text { return :not_saved }
  at = @real_minute + saved.minutes_skipped
  saved_zone = read_zone(saved.desk.zone_name, stored.as_of() / day_length, at / day_length)
  saved.desk.delete(ticket.id, at, saved_zone)
  is_saved = Storage.set_if_unchanged(area, key, text, encode_saved(saved))
  if is_saved { finish_deleting() } else { :not_saved }
}

// My desk is read as one that has skipped no time.
fn decode_saved(text: Str) -> Practice? {
  if @is_practice { return json.try_decode<Practice>(text) }
  Practice { desk: try json.try_decode<Desk>(text) }
}

fn encode_saved(saved: Practice) -> Text {
  if @is_practice { json.encode(saved) } else { json.encode(saved.desk) }
}

// A slot sets aside any text that it can't write back in full, and that would still have the
// ticket.
fn finish_deleting() -> Deletion {
  (area, key) = @saved_under
  _ = Storage.set(area, "{key}.replaced", none)
  :done
}

live has_unsaved_miss =
  List.filled_by(@tickets.size, i => @current.tickets[i].keeps_record_of(@tickets[i])).has(false)

// A miss is worked out from the time, so until it's saved, setting the clock back would erase it.
task watch_for_misses {
  run while @has_unsaved_miss

  loop {
    // What a crash has taken comes back a moment after the page opens, and mustn't be saved over.
    await sleep(5s)
    save_misses()
  }
}

pub fn save_misses() {
  refresh()
  (at, desk_zone) = (@now, @zone)
  change_desk((edit desk) => desk.record_misses(at, desk_zone))
}

pub fn switch_to(chosen: Mode) {
  @mode = chosen
  @saved_mode.set(chosen)
}

pub fn skip(amount: Size) { @practice.change(it => it.minutes_skipped += amount) }

pub fn reset_practice() {
  read_the_time()
  name = empty_desk().zone_name
  today = @real_minute / day_length
  recent = read_zone(name, today - max_backdating_days, today + 1)
  @practice.set(Practice { desk: sample_desk(name, recent, @real_minute) })
}
