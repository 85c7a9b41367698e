import ./helpers { monday, office, tuesday, utc }
import ./ledger { Stretch }

test "a night is one excused stretch between two counted ones" {
  var timer = Timer(utc(monday, 16), 240)
  timer.run(utc(tuesday, 9, 30), :working, office())
  expect timer.ledger.stretches == [
    Stretch { from: utc(monday, 16), to: utc(monday, 17), reason: :counted(:working) },
    Stretch { from: utc(monday, 17), to: utc(tuesday, 9), reason: :closed },
    Stretch { from: utc(tuesday, 9), to: utc(tuesday, 9, 30), reason: :counted(:working) },
  ]
  expect (timer.ledger.counted, timer.ledger.excused, timer.left()) == (90, 960, 150)
  expect timer.expiry(office(), utc(tuesday, 23)) == utc(tuesday, 12)
}

test "a promise holds at its expiry, and is missed a working minute later" {
  var timer = Timer(utc(monday, 16), 60)
  timer.run(utc(monday, 17), :new, office())
  expect timer.miss is none and timer.left() == 0
  timer.run(utc(tuesday, 9), :new, office())
  expect timer.miss is none and timer.left() == 0
  timer.run(utc(tuesday, 9, 1), :new, office())
  expect timer.miss == Miss { at: utc(tuesday, 9), allowed: 60 }
}

test "a resting clock misses nothing" {
  var timer = Timer(utc(monday, 9), 60)
  timer.rest(utc(tuesday, 9), :paused(:customer))
  expect timer.miss is none and timer.left() == 60 and timer.ledger.excused == 1440
}

test "a shorter promise can be missed at once, and a longer one doesn't undo that" {
  var timer = Timer(utc(monday, 9), 240)
  timer.run(utc(monday, 11), :new, office())
  timer.allow(120)
  expect timer.miss is none
  timer.allow(119)
  timer.allow(480)
  expect timer.miss == Miss { at: utc(monday, 11), allowed: 119 } and timer.left() == 360
}

test "a promise that's shortened expires at the change, and one that's lengthened expires later" {
  var timer = Timer(utc(monday, 9), 240)
  timer.run(utc(monday, 11), :new, office())
  timer.allow(60)
  expect timer.expired_at() == utc(monday, 11)
  timer.allow(480)
  expect timer.expired_at() is none
  timer.run(utc(tuesday, 10), :new, office())
  expect timer.expired_at() == utc(monday, 17)
}
