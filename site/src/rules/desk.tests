import ../old_desks/old_desks
import ./calendar { nine_to_five }
import ./helpers { add_printer, monday, printer_desk, utc }
import ./promises { Promise }

fn Desk.at_hour(edit self, hours: Int, change: Change) -> ignorable Bool {
  @apply(change, utc(monday, hours), Zone {})
}

test "a holiday that's declared at noon and dropped at two excuses just those hours" {
  var desk = printer_desk(:normal, [])
  expect desk.at_hour(12, :add_holiday(Holiday { day: monday, name: "Snow" }))
  expect not desk.at_hour(13, :add_holiday(Holiday { day: monday, name: "More snow" }))
  desk.at_hour(14, :remove_holiday(monday))
  desk.at_hour(15, :act(101, :reply))
  ledger = desk.tickets[0].solution.ledger
  expect (ledger.counted, ledger.excused) == (240, 120)
}

test "new promises apply to new tickets, and not to those already made" {
  var desk = printer_desk(:normal, [])
  brisk = Promises { by_priority: List.filled(4, Promise { reply: 5, solution: 10 }) }
  desk.at_hour(10, :set_promises(brisk))
  desk.at_hour(10, add_printer(:normal, hours: 10))
  expect desk.tickets.map(it => (it.id, Int(it.reply.allowed))) == [(101, 240), (102, 5)]
}

test "a backdated ticket is saved with its time and its miss, so the clock can't go back on them" {
  var desk = Desk("UTC", nine_to_five())
  desk.at_hour(14, add_printer(:normal))
  desk.at_hour(10, :act(101, :reply))
  expect desk.tickets[0].replied_at == utc(monday, 14)
  expect desk.tickets[0].reply.miss?.at == utc(monday, 13)
}

test "a move that's taken back excuses no time" {
  var desk = printer_desk(:normal, [])
  before = copy desk.tickets[0]
  desk.at_hour(10, :act(101, :move(:solved)))
  expect desk.at_hour(11, :take_back(before, copy desk.tickets[0], 0))
  expect desk.tickets[0].replied_at is none and desk.tickets[0].reply.ledger.counted == 120
}

test "taking back is refused if it would erase a miss" {
  var desk = printer_desk(:normal, [])
  before = copy desk.tickets[0]
  desk.at_hour(11, :act(101, :prioritize(:urgent)))
  expect not desk.at_hour(11, :take_back(before, copy desk.tickets[0], 0))
}

test "taking back is refused if it would lose later work" {
  var desk = printer_desk(:normal, [])
  before = copy desk.tickets[0]
  desk.at_hour(10, :act(101, :move(:working)))
  after = copy desk.tickets[0]
  desk.at_hour(10, :act(101, :note("Ordered toner")))
  expect not desk.at_hour(10, :take_back(before, after, 0))
}

test "taking back is refused if it would count the past by new hours" {
  var desk = printer_desk(:normal, [])
  before = copy desk.tickets[0]
  desk.at_hour(9, :act(101, :move(:solved)))
  after = copy desk.tickets[0]
  desk.at_hour(14, :add_holiday(Holiday { day: monday, name: "Snow" }))
  expect not desk.at_hour(14, :take_back(before, after, 0))

  // The hours are now as they were, but one hour since the slip was a holiday.
  desk.at_hour(15, :remove_holiday(monday))
  expect not desk.at_hour(15, :take_back(before, after, 0))
}

test "new hours don't stop a slip from being taken back in the same minute" {
  var desk = printer_desk(:normal, [])
  before = copy desk.tickets[0]
  desk.at_hour(9, :act(101, :move(:solved)))
  desk.at_hour(9, :add_holiday(Holiday { day: monday, name: "Snow" }))
  expect desk.at_hour(9, :take_back(before, copy desk.tickets[0], 0))
  expect desk.tickets == [before]
}

test "taking back loses no saved time when the device's clock has gone back" {
  var desk = printer_desk(:normal, [])
  before = copy desk.tickets[0]
  desk.at_hour(12, :act(101, :move(:working)))
  expect desk.at_hour(10, :take_back(before, copy desk.tickets[0], 0))
  expect desk.tickets[0].column == :new and desk.tickets[0].age() == 180
}

test "a desk reads back as it was saved, unless its minutes don't add up" {
  var desk = printer_desk(:normal, [])
  desk.at_hour(18, :act(101, :move(:customer)))
  saved = json.encode(desk)
  expect json.try_decode<Desk>(saved) == desk
  expect json.try_decode<Desk>(saved.replace(`"excused":60`, `"excused":61`)) is none
}

test "a saved desk is refused if two tickets share a number" {
  var desk = printer_desk(:normal, [])
  desk.at_hour(10, add_printer(:normal, hours: 10))
  expect json.try_decode<Desk>(json.encode(desk).replace(`"id":102`, `"id":101`)) is none
}

test "a saved desk is refused if it would give a ticket's number again" {
  var desk = printer_desk(:normal, [])
  desk.at_hour(10, add_printer(:normal, hours: 10))
  desk.delete(101, utc(monday, 10), Zone {})
  saved = json.encode(desk)
  expect json.try_decode<Desk>(saved) == desk
  expect json.try_decode<Desk>(saved.replace(`"deleted_count":1`, `"deleted_count":0`)) is none
}

test "nothing can be done to a deleted ticket, even once there's a new one" {
  var desk = printer_desk(:normal, [])
  before = copy desk.tickets[0]
  desk.delete(101, utc(monday, 9), Zone {})
  desk.at_hour(9, add_printer(:normal))
  phoned = Correction {
    entries: [LateEntry { at: utc(monday, 9), deed: :reply }],
    reason: "Phoned",
  }

  expect not desk.at_hour(9, :act(101, :note("Rang")))
  expect not desk.at_hour(9, :correct(101, phoned, []))
  expect not desk.at_hour(9, :take_back(before, before, 0))
  expect desk.delete(101, utc(monday, 9), Zone {}) fails :already_gone
  expect desk.tickets.map(it => (it.id, it.history)) == [(102, before.history)]
  expect [100, 101, 102, 103].filter(id => desk.has_deleted(id)) == [101]
}

test "a ticket from before corrections rewinds only to the saved time that it had then" {
  original = json.decode<Desk>(old_desks.before_owed_overnight)
  var desk = copy original
  desk.at_hour(20, :act(102, :prioritize(:urgent)))
  desk.at_hour(21, :act(102, :move(:solved)))
  reloaded = json.decode<Desk>(json.encode(desk))
  expect reloaded.tickets.map(it => it.rewound()) == original.tickets
  expect reloaded.tickets[1].baseline.at == utc(monday, 17, 5)
}

test "a desk from any earlier version takes a deletion, and keeps the rest as it was" {
  original = json.decode<Desk>(each(old_desks.before_corrections, old_desks.before_deletions))
  var desk = copy original
  id = each(101, 102)
  desk.delete(id, utc(monday, 10), Zone {})
  reloaded = json.decode<Desk>(json.encode(desk))
  expect reloaded.tickets == original.tickets.filter(it => it.id != id)
  expect reloaded.next_id() == 101 + original.tickets.size
}

test "a miss that an earlier version saved keeps its ticket, even if the clock is set back" {
  var desk = json.decode<Desk>(old_desks.before_owed_overnight)
  expect desk.delete(each(101, 102), utc(monday, each(9, 18)), Zone {}) fails :has_miss
  expect desk == json.decode<Desk>(old_desks.before_owed_overnight)
}
