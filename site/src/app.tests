import test_tabs { open_tab, wait }
import ./helpers { slide_to, text_of, time_shown }

with test_tabs

test "the clock plays at the chosen speed, pauses and steps" {
  tab = open_tab("/")
  wait(1s)
  expect time_shown(tab) == "Monday 11:00"
  tab.click("Play")
  wait(1050ms)
  tab.click("Pause")
  wait(1s)
  expect time_shown(tab) == "Monday 12:00"
  tab.type("Speed", "10 min/s")
  tab.click("Play")
  wait(1050ms)
  tab.click("Pause")
  tab.click("+1 h")
  tab.click("+1 min")
  expect time_shown(tab) == "Monday 13:11"
}

test "the clock stops at the end of the week, and can be turned back" {
  tab = open_tab("/")
  slide_to(tab, :sunday, 23, 50)
  tab.click("Play")
  wait(1s)
  expect time_shown(tab) == "Sunday 23:59" and tab.is_disabled("Play") and tab.is_disabled("+1 h")
  slide_to(tab, :thursday, 0, 0)
  wait(1s)
  expect time_shown(tab) == "Thursday 00:00" and text_of(tab, ".today span") == "Gale"
}
