import test_tabs { css, open_tab, wait }
import ./helpers { add_ticket, open_own_desk }

with test_tabs

test "logging a reply stops that clock, and the card sinks" {
  tab = open_tab("/")
  tab.click("Log reply to #108")
  wait(5m)
  expect tab.texts(css("#lane-new strong")) == ["43m left", "7h 20m left", "12h 30m left"]
  expect tab.texts(css("#ticket-108 .other")) == ["First reply took 3h 25m"]
}

test "a search finds a subject, a customer or a number" {
  tab = open_tab("/")
  for typed in ["DISCOUNT", " kestrel ", "#108"] {
    tab.type("Find a ticket", typed)
    expect tab.texts(css(".ticket h3")) == ["Discount code is refused"]
  }
}

test "the summary counts running tickets that are late or nearly so" {
  tab = open_tab("/")
  expect tab.texts(css(".summary li")) == ["1 out of time", "2 with an hour or less", "2 paused"]
  tab.click("+1h")
  tab.click("+15m")
  expect tab.texts(css(".summary li")) == ["3 out of time", "1 with an hour or less", "2 paused"]
}

test "older solved tickets are folded away" {
  tab = open_own_desk()
  tab.resize(1280, 1600)
  for id in 101..=106 {
    add_ticket(tab, "Case {id}")
    tab.drag(css("#ticket-{id}"), css("#lane-solved .cards"))
  }

  expect tab.count(css(".ticket")) == 5 and tab.texts(css("#lane-solved .count")) == ["6"]
  expect tab.texts(css(".ticket h3"))[0] == "Case 106"
  tab.click("Show older")
  expect tab.count(css(".ticket")) == 6
}

test "a double click doesn't log a reply for the card that rises under the pointer" {
  tab = open_tab("/")
  tab.resize(1600, 900)
  tab.double_click("Log reply to #108")
  expect tab.is_visible("Log reply to #112") and not tab.is_visible("Log reply to #108")
  expect tab.count(css("dialog")) == 0
}

test "a card's meter shows the share of its promise that's used" {
  tab = open_tab("/")
  for (id, share) in [(112, 0.2), (101, 0.33), (105, 1.0)] {
    [whole, used] =
      tab.bounding_boxes(css("#ticket-{id} :is(.meter, .meter div)")) else panic("no meter")
    expect (used.width / whole.width - share).abs() < 0.01
  }
}

test "a ticket is due soon from exactly an hour" {
  tab = open_own_desk()
  add_ticket(tab, "Printer", "High")
  wait(59m)
  expect tab.texts(css(".summary b")) == ["0", "0", "0"]
  wait(1m)
  expect tab.texts(css(".summary b")) == ["0", "1", "0"]
}

test "a long subject is cut to three lines on its card, and is whole once that's opened" {
  set_time_limit(120s)
  subject = "{each("Printer jams ", "W").repeat(100)}again"
  tab = open_own_desk()
  for text in ["Printer", subject] { add_ticket(tab, text) }
  heights = tab.bounding_boxes(css(".ticket h3 span")).map(it => it.height)
  expect 2.9 < heights[1] / heights[0] < 3.1
  tab.click(subject)
  expect tab.texts(css("dialog h2")) == [subject]
}
