import ./helpers { monday, office, printer, printer_desk, utc }
import ./minutes { Zone }

const now = utc(monday, 12)

fn answered_at_noon(received_at: Int?) -> Arrival {
  entries: List<LateEntry> = [LateEntry { at: now, deed: :reply }]
  Arrival { details: printer, priority: :high, received_at, entries }
}

test "a trial is the very ticket that the desk then adds" {
  arrival = answered_at_noon(each(none, some(now - 1), some(now - 30 * 1440)))
  var desk = printer_desk(:low, [])
  trial = arrival.trial(desk, now, office())
  expect desk.apply(
    :add_ticket(printer, :high, arrival.received_at else now, arrival.entries),
    now,
    Zone {},
  )
  expect desk.tickets.last() == trial
}

test "an arrival has to be within the last 30 days, and its entries can't be later than now" {
  desk = printer_desk(:low, [])
  for at in [now + 1, now - 30 * 1440 - 1, -1] {
    expect answered_at_noon(at).trial(desk, now, office()) fails :out_of_range
  }

  expect answered_at_noon(none).trial(desk, now - 1, office()) fails :bad_entry(
    :bad_time(0, :in_future),
    _,
  )
}
