// The practice desk. Its stories are played through the real rules, and are timed in working
// minutes ago, so the board looks the same whatever day it's first opened.
import ./calendar { Calendar, Holiday, nine_to_five }
import ./desk { Change, Desk }
import ./minutes { Day, Minute, Zone, day_length, weekday }
import ./promises { Priority }
import ./ticket { Action, Details }

type Story { ago: Int, priority: Priority, details: Details, steps: List<(Int, Action)> }

fn story(
  ago: Int,
  priority: Priority,
  customer: Str,
  subject: Str,
  steps: List<(Int, Action)>,
) -> Story {
  Story { ago, priority, details: Details { subject, customer }, steps }
}

// The oldest is first, which is the order in which they get their ids.
const stories: List<Story> = [
  story(1500, :low, "Fernhill Library", "Export last year's loans", [
    (1300, :reply), (1290, :move(:working)), (700, :move(:customer)),
  ]),
  story(1260, :normal, "Okafor & Sons", "Invoices show the old address", [
    (1200, :move(:working)),
    (1150, :reply),
    (800, :move(:solved)),
    (330, :move(:working)),
    (330, :note("Credit notes still have the old one.")),
  ]),
  story(1100, :high, "Brightwater Clinic", "Reminders are sent twice", [
    (1060, :reply), (1000, :move(:colleague)), (560, :move(:solved)),
  ]),
  story(760, :normal, "Tern Line Ferries", "Add a second administrator", [
    (700, :move(:customer)), (420, :move(:working)), (380, :move(:solved)),
  ]),
  story(520, :high, "Juniper Bakery", "Refund hasn't reached the card", [
    (480, :move(:working)),
    (455, :reply),
    (400, :move(:colleague)),
    (400, :note("Asked Priya in billing to trace it.")),
  ]),
  story(430, :high, "Atlas Climbing", "Single sign-on keeps looping", [
    (390, :move(:working)),
    (350, :reply),
    (95, :move(:customer)),
    (95, :note("Asked for their provider's log.")),
  ]),
  story(300, :normal, "Marlowe Studio", "Calendar sync drops events", [
    (250, :move(:customer)), (130, :move(:working)), (60, :move(:colleague)),
  ]),
  story(205, :normal, "Kestrel Cycles", "Discount code is refused", []),
  story(150, :low, "Hollis Primary", "Logo is blurry on receipts", [(40, :move(:working))]),
  story(110, :urgent, "Nordlys Hotel", "Bookings page won't load", [
    (100, :move(:working)), (92, :reply),
  ]),
  story(35, :low, "Pemberton Farms", "How do we rename a project?", []),
  story(12, :urgent, "Saffron Kitchen", "Card payments are failing", []),
]

fn weekday_from(day: Day) -> Day {
  if weekday(day) < 5 { day } else { day + 7 - weekday(day) }
}

// The working minutes of the last two weeks, with the latest first.
fn recent_working_minutes(calendar: Calendar, now: Minute) -> List<Minute> {
  var found = List<Minute>()
  for minute in reverse now - 14 * day_length..now {
    if calendar.status_at(minute) is :open { found.push(minute) }
  }

  found
}

pub fn sample_desk(zone_name: Text, zone: Zone, now: Minute) -> Desk {
  hours = nine_to_five([Holiday { day: weekday_from(zone.day_at(now) + 3), name: "Team day" }])
  working = recent_working_minutes(Calendar { hours, zone }, now)
  var desk = Desk(zone_name, hours), changes = List<(Minute, Change)>()
  for index, told in stories {
    received_at = working[told.ago - 1]
    changes.push((received_at, :add_ticket(told.details, told.priority, received_at, [])))
    for (ago, action) in told.steps {
      changes.push((working[ago - 1], :act(desk.next_id() + index, action)))
    }
  }

  for (at, change) in changes.sorted_by(it => it.0) { _ = desk.apply(change, at, zone) }

  desk
}
