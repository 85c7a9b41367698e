// The question before a new priority leaves a promise out of time.
import test_tabs { css, open_tab, role, wait }
import ./rules/promises { Goal }
import ./views/helpers { add_ticket, open_own_desk, press, unheard_by }

with test_tabs

test "a priority that would miss a promise asks first, and the miss then stays" {
  tab = open_tab("/")
  tab.click("Discount code is refused")
  tab.click("Urgent")
  tab.click("Cancel")
  expect tab.count(css(".miss")) == 0
  tab.click("Urgent")
  tab.click("Change it anyway")
  tab.click("Low")
  expect tab.texts(css(".miss")) == ["The 1h promise was missed on Mon, Mar 1, 9:00 AM."]
  expect tab.texts(css(".account strong")) == ["4h 35m left", "36h 35m left"]
  tab.click(role(:button, "Solved"))
  tab.reload()
  expect tab.texts(css("#lane-solved #ticket-108 .badge")) == ["Low", "Missed reply"]
}

test "a priority that would miss a promise asks first, even if the time on screen is behind" {
  tab = open_tab("/")
  tab.click("How do we rename a project?")
  unheard_by(tab, other => other.click("+1h"))
  expect tab.texts(css(".now")) == ["Mon, Mar 1, 9:00 AM"]
  tab.click("Urgent")
  expect tab.is_visible("Change it anyway")
}

test "a priority that leaves no time at all asks first" {
  set_time_limit(120s)
  tab = open_own_desk()
  add_ticket(tab, "Printer", "Low")
  tab.click("Log reply to #101")

  // It's evening, and the ticket has used the whole eight hours that High allows.
  wait(9h)
  press(tab, ["Printer", "High"])
  expect tab.is_visible("Change it anyway") and tab.is_visible("This leaves a promise no time")
  tab.click("Change it anyway")
  expect tab.texts(css("#account-solution :is(.outlook, .miss)"))
    == ["Still owed. The last moment to keep it is Tue, Mar 2, 9:00 AM."]
  tab.click("Urgent")
  expect tab.is_visible("This misses a promise at once")
}

test "a new priority asks first just if it brings a miss by the next minute" {
  set_time_limit(120s)
  (goal, allowed) = each((Goal.reply, 1h), (Goal.solution, 4h))
  tab = open_own_desk()
  add_ticket(tab, "Printer", "Low")
  if goal == :solution { tab.click("Log reply to #101") }
  wait(allowed + 1m * each(-1, 0, 1))
  press(tab, ["Printer", "Urgent"])
  has_asked = tab.is_visible("Change it anyway")
  if has_asked { tab.click("Change it anyway") }
  wait(1m)
  expect has_asked == tab.is_visible(css(".miss"))
}
