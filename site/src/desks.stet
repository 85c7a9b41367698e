// The two desks that the browser keeps, and which of them this tab is on.
import json { Json }
import locale
import page
import storage
import ./real_time
import ./rules/calendar { nine_to_five }
import ./rules/correction { max_backdating_days }
import ./rules/desk { Desk }
import ./rules/minutes { day_length }
import ./rules/sample { sample_desk }
import ./wall_clock { is_zone, read_zone }

pub table Mode | title: Str {
  practice     | "Practice desk"
  own          | "My desk"
}

pub Mode is Json

pub data Practice { desk: Desk, minutes_skipped: Size = 0 }
pub Practice is Json { is_saved = true }

// What's saved for either desk. That's a bare Desk for My desk, which never skips ahead.
pub trait Saved: Copy + Owned {
  held_desk(self) -> read Desk
  time_skipped(self) -> Size
  holding(self, take desk: Desk) -> Self
}

pub Desk is Saved {
  fn held_desk(self) -> read Desk { self }
  fn time_skipped(self) -> Size { 0 }
  fn holding(self, take desk: Desk) -> Desk { desk }
}

pub Practice is Saved {
  fn held_desk(self) -> read Desk { @desk }
  fn time_skipped(self) -> Size { @minutes_skipped }
  fn holding(self, take desk: Desk) -> Practice {
    Practice { desk, minutes_skipped: @minutes_skipped }
  }
}

// A slot's key has to be a plain constant, for the compiler to check that later versions keep it.
const own_key = "desk"
const practice_key = "practice"

pub data Place { area: page.StorageArea, key: Text }

// What's in :unsent outlasts a browser that's killed.
pub const own_place = Place { area: :unsent, key: own_key }
pub const practice_place = Place { area: :local, key: practice_key }

fn empty_desk() -> Desk {
  zone_name = if locale.zone_name() is some(name) and is_zone(name) { name } else { "UTC" }
  Desk(zone_name, nine_to_five())
}

live saved_mode = storage.slot("mode", Mode.practice)

// The slots are only shared for deletion.stet. A claim in app.stet says who may save to them.
pub live own = storage.slot(own_key, empty_desk(), area: own_place.area)

pub live practice =
  storage.slot(practice_key, Practice { desk: empty_desk() }, area: practice_place.area)

// Each tab stays on its own desk, and a new one opens on the desk that was chosen last.
pub var mode = @saved_mode.value

pub live is_practice = @mode == :practice
pub live current = if @is_practice { @practice.value.desk } else { @own.value }
pub live minutes_skipped = if @is_practice { @practice.value.minutes_skipped } else { 0 }

// Whether this tab is on My desk, and its saved text couldn't be read.
pub live is_own_unreadable = not @is_practice and @own.is_unreadable

// Whether the browser refused to save My desk, whose latest changes are then in this tab alone.
// That matters whichever desk the tab is on.
pub live is_own_unsaved = @own.has_failed

pub fn is_deleted(desk: Mode, id: Int) -> Bool {
  if desk == :practice { @practice.value.desk.has_deleted(id) } else { @own.value.has_deleted(id) }
}

pub fn read_again() {
  if @is_practice { @practice.read_again() } else { @own.read_again() }
}

// Changes the desk that this tab is on, and tries to save it.
pub fn change<R: Owned, E>(make_change: pure fn(edit Desk) -> R fails E) -> R fails E {
  if @is_practice {
    @practice.change(it => make_change(edit it.desk))
  } else {
    @own.change(make_change)
  }
}

pub fn switch_to(chosen: Mode) {
  @mode = chosen
  @saved_mode.set(chosen)
}

pub fn skip(amount: Size) { @practice.change(it => it.minutes_skipped += amount) }

pub fn reset_practice() {
  real_time.read_again()
  name = empty_desk().zone_name
  today = real_time.minute / day_length
  recent = read_zone(name, today - max_backdating_days, today + 1)
  @practice.set(Practice { desk: sample_desk(name, recent, real_time.minute) })
}

task start_with_the_sample {
  if @practice.found is none { reset_practice() }
}
