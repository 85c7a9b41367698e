import test_tabs { BrowserTab, css, open_tab }

with test_tabs

// Where each match begins and ends on a timeline that's `length` minutes long, to the nearest ten.
fn drawn(tab: BrowserTab, selector: Str, length: F64) -> List<(Int, Int)> {
  track = tab.bounding_box(css("#track-solution"))
  scale = length / 10.0 / track.width
  tab.bounding_boxes(css(selector))
    .map(box => (tens((box.x - track.x) * scale), tens((box.x + box.width - track.x) * scale)))
}

fn tens(count: F64) -> Int { count.round().to_int_clamped(-1000, 1000) * 10 }

test "the timeline draws the past and the way to the expiry to scale" {
  tab = open_tab("/")

  // It came in on Friday at 15:10, left New after 10 minutes, and was answered after 18.
  // It expires on Monday at 11:10.
  tab.click("Bookings page won't load")
  expect drawn(tab, "#track-solution .shade-counted", 4080.0) == [(0, 10), (10, 110), (3950, 4080)]
  expect drawn(tab, "#track-solution .shade-closed", 4080.0) == [(110, 3950)]
  expect drawn(tab, "#track-reply .shade-done", 4080.0) == [(20, 3950)]
  expect drawn(tab, ".future", 4080.0) == [(3950, 4080)]
  expect drawn(tab, ".track .flag", 4080.0).map(it => (it.0 + it.1) / 2) == [4080]
}

test "a miss is flagged where it happened" {
  tab = open_tab("/")

  // It came in on Thursday at 16:20, and was missed a day later.
  tab.click("Refund hasn't reached the card")
  expect drawn(tab, ".track .flag.missed", 5320.0).map(it => (it.0 + it.1) / 2) == [1440]
}

test "the days and a wait on the customer are drawn where they fall" {
  tab = open_tab("/")

  // It came in on Friday at noon, and expires on Tuesday at 14:00.
  tab.click("Calendar sync drops events")
  expect drawn(tab, ".track .shade-customer", 5880.0) == [(50, 170)]
  expect drawn(tab, ".days div", 5880.0).map(it => it.0) == [0, 720, 2160, 3600, 5040]
  expect tab.texts(css(".days .long"))
    == ["Fri, Feb 26", "Sat, Feb 27", "Sun, Feb 28", "Mon, Mar 1", "Tue, Mar 2"]
}
