import test_tabs { css, open_tab, role }
import ./helpers { add_ticket, open_own_desk }

with test_tabs

test "the week pins each running promise to its day" {
  tab = open_tab("/")
  expect tab.texts(css(".week .day")) == [
    "Today 9:00 AM – 5:00 PM 108 112 110 102 112 109 111",
    "Tue 2 9:00 AM – 5:00 PM 108 107",
    "Wed 3 9:00 AM – 5:00 PM",
    "Thu 4 Team day",
    "Fri 5 9:00 AM – 5:00 PM",
    "Sat 6 Closed",
    "Sun 7 Closed",
  ]
}

test "a pin stands at its time of day, and opens its ticket" {
  tab = open_tab("/")
  label = "First reply for #109 expires today 2:30 PM"
  (day, pin) = (tab.bounding_boxes(css(".hours"))[0], tab.bounding_box(label))
  hours_in = (pin.x + pin.width / 2.0 - day.x) / day.width * 8.0
  expect 5.45 < hours_in < 5.55
  tab.click(label)
  expect tab.is_visible(role(:dialog, "Ticket 109"))
}

test "today is shaded as far as the present" {
  tab = open_tab("/")
  tab.click("+1h")
  share = tab.bounding_box(css(".gone")).width / tab.bounding_boxes(css(".hours"))[0].width
  expect 0.12 < share < 0.13
}

test "a promise that expires at midnight is pinned to the day that's ending" {
  tab = open_own_desk()
  tab.click("Hours & promises")
  tab.type("Monday opens", "20:00")
  tab.type("Monday closes", "00:00")
  tab.click("Save hours")
  add_ticket(tab, "Printer")
  tab.click("Board")
  expect tab.texts(css(".week .day"))[0] == "Today 8:00 PM – 12:00 AM 101"
}

test "pins that would hide each other become a count, which leads to their tickets" {
  set_time_limit(120s)
  tab = open_own_desk()
  tab.resize(each(1280, 360), 800)
  for subject in ["Printer", "Scanner", "Toner", "Cable"] { add_ticket(tab, subject, "Urgent") }
  add_ticket(tab, "Mouse", "High")
  expect tab.texts(css(".pin")) == ["101", "102", "+3", "101", "102", "+2", "105"]
  boxes = tab.bounding_boxes(css(".pin"))
  for index, box in boxes { expect not boxes[..index].any(other => other.overlaps(box)) }

  tab.click("3 more expire from today 10:00 AM")
  expect tab.texts(css("[role=menuitem]")) == [
    "Toner First reply for #103 expires today 10:00 AM",
    "Cable First reply for #104 expires today 10:00 AM",
    "Mouse First reply for #105 expires today 11:00 AM",
  ]
  tab.click("Cable First reply for #104 expires today 10:00 AM")
  expect tab.is_visible(role(:dialog, "Ticket 104"))
}
