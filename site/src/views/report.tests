import test_tabs { css, open_tab, role }
import ./helpers { add_ticket, open_own_desk }

with test_tabs

test "the record counts what was kept and missed" {
  tab = open_tab("/")
  tab.click("Record")
  expect tab.texts(css(".score")) == [
    "First reply 100% kept 8 kept · 0 missed · 4 still owed",
    "Solution 33% kept 1 kept · 2 missed · 9 still owed",
  ]
  expect tab.texts(css("tbody tr", showing: "#103"))
    == ["#103 Reminders are sent twice Brightwater Clinic High Solved Kept 40m Missed 9h"]
}

test "reopening a missed ticket and solving it at a lower priority doesn't clear it" {
  tab = open_tab("/")
  tab.click("Record")
  for button in ["Reminders are sent twice", "Working", "Low", "Solved", "Close"] {
    tab.click(role(:button, button))
  }

  expect tab.texts(css("tbody tr", showing: "#103"))
    == ["#103 Reminders are sent twice Brightwater Clinic Low Solved Kept 40m Missed 9h"]
}

test "an empty record has no percentages" {
  tab = open_own_desk()
  tab.click("Record")
  expect tab.texts(css(".score strong")) == ["None decided yet", "None decided yet"]
}

test "the record can be downloaded, and a subject can't become a formula" {
  tab = open_tab("/")
  add_ticket(tab, "=1+1")
  tab.click("Record")
  tab.click("Download CSV")
  text = tab.downloads()[0].text()
  expect text.lines().size == 14 and text.contains("'=1+1")
  expect text.contains(
    "103,Reminders are sent twice,Brightwater Clinic,High,Solved,Kept,40,Missed,540"
  )
}

test "the bar is split between kept and missed" {
  tab = open_tab("/")
  tab.click("Record")
  parts = tab.bounding_boxes(css(".score:last-child .shares span"))
  expect 1.99 < parts[1].width / parts[0].width < 2.01
}
