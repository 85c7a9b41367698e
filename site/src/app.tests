import test_tabs { css, open_tab }

with test_tabs

test "the first visit shows the practice desk, with the least time on top" {
  tab = open_tab("/")
  expect tab.texts(css("#lane-new .pressing"))
    == ["First reply 35m left", "First reply 48m left", "First reply 7h 25m left"]
  expect tab.texts(css("#lane-working .due"))
    == ["Expires today 11:10 AM", "Expires today 11:50 AM", "Expires today 2:30 PM"]
  expect tab.texts(css("#lane-colleague .due"))
    == ["Expired Fri, Feb 26, 4:20 PM", "Expires tomorrow 2:00 PM"]
  expect tab.texts(css(".lane .count")) == ["3", "3", "2", "2", "2"]
}

test "every screen fits a phone" {
  tab = open_tab("/")
  tab.resize(360, 740)
  for name in ["Record", "Hours & promises", "Board"] {
    tab.click(name)
    expect not tab.overflows_horizontally(css("html"))
  }

  tab.tap("Discount code is refused")
  expect not tab.overflows_horizontally(css("dialog"))
}

test "clicking and typing at random breaks nothing" {
  set_time_limit(120s)
  open_tab("/").run_random_steps(80)
}
