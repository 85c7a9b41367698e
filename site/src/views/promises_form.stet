import widgets/toasts
import ../desks
import ../rules/edits { merged_rows }
import ../rules/minutes { hour }
import ../rules/promises { Priority, Promise, Promises }
import ../rules/timer { Allowance, longest_promise }
import ../state
import ./save_button { SaveButton }

// The hours as they're typed, where 0.25 is a quarter of an hour.
data PromiseEntry { reply: F64?, solution: F64? }

// Two decimals are enough to read back as the same minute.
fn in_hours(allowed: Allowance) -> F64 { (F64(allowed) * 100.0 / F64(hour)).round() / 100.0 }

fn in_minutes(hours: F64) -> Allowance? { Allowance.of(try (hours * F64(hour)).round().to_int()) }

test "saving a promise untouched doesn't change it" (allowed: Allowance) {
  expect in_minutes(in_hours(allowed)) == allowed
}

fn entry_for(promise: Promise) -> PromiseEntry {
  PromiseEntry { reply: in_hours(promise.reply), solution: in_hours(promise.solution) }
}

fn PromiseEntry.promise(self) -> Promise? {
  Promise { reply: try in_minutes(try @reply), solution: try in_minutes(try @solution) }
}

pub view PromisesForm() {
  var entries = desks.current.promises.by_priority.map(entry_for)

  live valid = @entries.filter_map(entry => entry.promise())
  live problem: Text? = if @valid.size < @entries.size {
    "Each promise has to be between a minute and {longest_promise / hour} hours."
  } else if @valid.any(promise => promise.solution < promise.reply) {
    "A solution can't be due before the first reply."
  } else {
    none
  }

  fn save() {
    if @problem is not none { return }
    original = desks.current.promises.by_priority
    state.refresh()
    by_priority = merged_rows(original, @valid, desks.current.promises.by_priority)
    state.apply(:set_promises(Promises { by_priority }))
    toasts.show("New tickets will get these promises.")
  }

  <form on.submit={save()}>
    <div class="field-grid">
      <span></span>
      <small class="muted">"First reply"</small>
      <small class="muted">"Solution"</small>
      for index, priority in Priority.all key priority {
        <span>{priority.title}</span>
        <input
          inputmode="decimal"
          aria-label="{priority.title} first reply"
          value={edit @entries[index].reply}
        />
        <input
          inputmode="decimal"
          aria-label="{priority.title} solution"
          value={edit @entries[index].solution}
        />
      }
    </div>
    <SaveButton
      label="Save promises"
      problem={@problem}
      is_changed={@valid != desks.current.promises.by_priority}
    />
  </form>
}
