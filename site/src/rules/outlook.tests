import ./helpers { friday, monday, office, printer_ticket, tuesday, utc }
import ./promises { usual_promises }

// A Low ticket from Monday at nine, whose first reply has all of that day.
fn reply_outlook(now: Minute, limit: Minute = utc(friday, 0)) -> Outlook {
  outlook_of(printer_ticket(:low).at(now, office()), :reply, office(), limit)
}

test "a promise is due at closing time, is then owed by the opening, and has then expired" {
  outlooks = [utc(monday, 16), utc(monday, 17), utc(tuesday, 9, 1)].map(it => reply_outlook(it))
  expect outlooks == [
    :running(:coming(utc(monday, 17))),
    :running(:at_opening(utc(tuesday, 9))),
    :running(:passed(utc(tuesday, 9))),
  ]
  expect outlooks.map(it => it.coming_expiry()) == [utc(monday, 17), utc(tuesday, 9), none]
  expect reply_outlook(utc(monday, 9), limit: utc(monday, 16, 59)) == :running(:out_of_sight)
}

test "a clock that's finished or paused has no coming expiry" {
  var ticket = printer_ticket(:low).at(utc(monday, 10), office())
  ticket.act(:move(:customer), usual_promises())
  outlooks = Goal.all.map(goal => outlook_of(ticket, goal, office(), utc(friday + 7, 0)))
  expect outlooks == [:finished(utc(monday, 10)), :paused]
  expect outlooks.all(it => it.coming_expiry() is none)
}
