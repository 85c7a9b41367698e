import test_tabs { BrowserTab, css, open_tab, role }
import ../device { Device }
import ../rules/helpers as days { monday, office, printer_ticket, utc }
import ../rules/promises { Priority, usual_promises }
import ../rules/ticket { Action }
import ./helpers { FakeDevice, add_ticket, correct, fill_ticket, open_own_desk, press, set_clock }

with test_tabs

test "the record counts what was kept and missed" {
  tab = open_tab("/")
  tab.click("Record")
  expect tab.texts(css(".score")) == [
    "First reply 100% kept 8 kept · 0 missed · 4 still owed",
    "Solution 33% kept 1 kept · 2 missed · 9 still owed",
  ]
  expect tab.texts(css("tbody tr", showing: "#103")) == [
    "#103 Reminders are sent twice Brightwater Clinic High Solved Kept 40m against 2h Missed 9h against 8h",
  ]
}

test "reopening a missed ticket and solving it at a lower priority doesn't clear it" {
  tab = open_tab("/")
  tab.click("Record")
  press(tab, ["Reminders are sent twice", "Working", "Low", "Solved", "Close"])

  expect tab.texts(css("tbody tr", showing: "#103")) == [
    "#103 Reminders are sent twice Brightwater Clinic Low Solved Kept 40m against 2h Missed 9h against 8h",
  ]
}

test "an empty record has no percentages" {
  tab = open_own_desk()
  tab.click("Record")
  expect tab.texts(css(".score strong")) == ["None decided yet", "None decided yet"]
}

test "the record can be downloaded, and a subject can't become a formula" {
  tab = open_tab("/")
  add_ticket(tab, "=1+1")
  tab.click("Record")
  tab.click("Download CSV")
  text = tab.downloads()[0].text()
  expect text.lines().size == 14 and text.contains("'=1+1")
  expect text.contains(
    "103,Reminders are sent twice,Brightwater Clinic,High,Solved,Kept,40,120,Missed,540,480"
  )
}

test "the bar is split between kept and missed" {
  tab = open_tab("/")
  tab.click("Record")
  parts = tab.bounding_boxes(css(".score:last-child .shares span"))
  expect 1.99 < parts[1].width / parts[0].width < 2.01
}

// Closes the only ticket, and returns what the record says of its clocks, and the lines of the CSV.
fn read_record(tab: BrowserTab) -> (List<Text>, List<Text>) {
  press(tab, ["Close", "Record", "Download CSV"])
  (tab.texts(css("tbody td:nth-child(n + 5)")), tab.downloads()[0].text().lines().map(it => "{it}"))
}

test "the record gives the promise that a reply kept" with Device = FakeDevice {} {
  tab = open_own_desk()
  add_ticket(tab, "Printer", "Urgent")
  set_clock(utc(monday, 9, 59))
  press(tab, ["Printer", "Low"])
  set_clock(utc(monday, 11, 59))
  press(tab, ["Log reply", "Urgent"])

  (cells, lines) = read_record(tab)
  expect cells == ["Kept", "2h 59m against 8h", "Still owed", "2h 59m against 4h"]
  expect lines[0].ends_with(
    ",reply,reply_minutes,reply_promise_minutes,solution,solution_minutes,solution_promise_minutes,reply_withdrawn_misses,solution_withdrawn_misses"
  )
  expect lines[1] == "101,Printer,Ann,Urgent,New,Kept,179,480,Still owed,179,240,0,0"
}

test "the record gives the promise that a reply missed" with Device = FakeDevice {} {
  tab = open_own_desk()
  add_ticket(tab, "Printer", "Urgent")
  set_clock(utc(monday, 10, 10))
  press(tab, ["Printer", "Normal"])
  set_clock(utc(monday, 10, 30))
  tab.click(role(:button, "Log reply"))

  (cells, lines) = read_record(tab)
  expect cells == ["Missed", "1h 30m against 1h", "Still owed", "1h 30m against 16h"]
  expect lines[1] == "101,Printer,Ann,Normal,New,Missed,90,60,Still owed,90,960,0,0"
}

test "each outcome follows from the figures beside it" (first: Priority, steps: [(u8, Action); 6]) {
  var ticket = printer_ticket(first)
  for (pause, action) in steps {
    ticket.catch_up(ticket.as_of() + Int(pause) * 3, office())
    ticket.act(action, usual_promises())
    var sheet = csv.Writer.for_people(',')
    sheet.write_header<Row>()
    sheet.write_record(row_for(ticket))
    row = csv.decode<Row>(sheet.take_text(), ',')[0]
    expect (row.reply == "Missed") == (row.reply_minutes > row.reply_promise_minutes)
    expect (row.solution == "Missed") == (row.solution_minutes > row.solution_promise_minutes)
  }
}

test "a reply whose miss was withdrawn is kept, and marked" with Device = FakeDevice {} {
  set_time_limit(120s)
  tab = open_own_desk()
  add_ticket(tab, "Printer", "High")
  set_clock(utc(monday, 17, 10))
  tab.click("Printer")
  correct(tab, [("Reply", utc(monday, 9, 20))])
  tab.reload()
  tab.click("Printer")

  (cells, lines) = read_record(tab)
  expect cells == ["Kept 1 withdrawn miss", "20m against 2h", "Still owed", "8h against 8h"]
  expect lines[1] == "101,Printer,Ann,High,New,Kept,20,120,Still owed,480,480,1,0"
  expect tab.texts(css(".score")) == [
    "First reply 100% kept 1 kept · 0 missed · 0 still owed 1 with a withdrawn miss · 0% kept if that counted as missed",
    "Solution None decided yet 0 kept · 0 missed · 1 still owed",
  ]
}

test "a total counts each corrected clock once, and the filter finds them"
    with Device = FakeDevice {} {
  set_time_limit(120s)
  tab = open_own_desk()
  for subject in ["Printer", "Scanner", "Toner"] {
    add_ticket(tab, subject, "Urgent")
    press(tab, [subject, "Log reply", "Close"])
  }

  press(tab, ["Toner", "Solved", "Close"])
  set_clock(utc(monday, 14))
  press(tab, ["Printer", "Working"])
  correct(tab, [("Waiting on the customer", utc(monday, 12))])
  set_clock(utc(monday, 16))
  correct(tab, [("Waiting on the customer", utc(monday, 11, 30))])
  press(tab, ["Close", "Scanner"])
  correct(tab, [("Waiting on the customer", utc(monday, 10))])

  press(tab, ["Close", "Record"])
  expect tab.texts(css(".score:last-child :is(strong, p)")) == [
    "50% kept",
    "1 kept · 1 missed · 1 still owed",
    "2 with a withdrawn miss · 33% kept if those counted as missed",
  ]

  tab.click("Filter by Withdrawn miss")
  tab.click("Solution only")
  tab.press("escape")
  expect tab.texts(css("tbody td:nth-child(7)"))
    == ["Still owed 1 withdrawn miss", "Missed 2 withdrawn misses"]
  tab.click("Download CSV")
  expect tab.downloads()[0].text().lines()[1..] == [
    "102,Scanner,Ann,Urgent,Waiting on the customer,Kept,0,60,Still owed,60,240,0,1",
    "101,Printer,Ann,Urgent,Working,Kept,0,60,Missed,270,240,0,2",
  ]
}

test "the CSV begins with the mark that Excel needs to read a name like Müller" {
  tab = open_own_desk()
  fill_ticket(tab, "Printer")
  tab.type("Customer", "Müller")
  press(tab, ["Start the clocks", "Record", "Download CSV"])
  body = tab.downloads()[0].body
  expect body[..3] == [0xEF, 0xBB, 0xBF]
  expect body[3..].utf8()
    == "number,subject,customer,priority,column,reply,reply_minutes,reply_promise_minutes,solution,solution_minutes,solution_promise_minutes,reply_withdrawn_misses,solution_withdrawn_misses\r\n101,Printer,Müller,Normal,New,Still owed,0,240,Still owed,0,960,0,0\r\n"
}
