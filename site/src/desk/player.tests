import test_tabs { css, open_tab, wait }
import ../helpers { chosen_bay, next_pause, slide_to, start_override, text_of, time_shown }

with test_tabs

test "the clock plays at the chosen speed, pauses and steps" {
  tab = open_tab("/")
  wait(1s)
  expect time_shown(tab) == "Monday 11:00"
  tab.click("+1 h")
  tab.click("Play")
  wait(1050ms)
  tab.click("Pause")
  wait(1s)
  expect time_shown(tab) == "Monday 13:00"
  tab.type("Speed", "10 min/s")
  tab.click("Play")
  wait(1050ms)
  tab.click("Pause")
  tab.click("+1 h")
  tab.click("+1 min")
  expect time_shown(tab) == "Monday 14:11"
}

test "the clock stops at the end of the week, and can be turned back" {
  tab = open_tab("/")
  slide_to(tab, :sunday, 23, 50)
  tab.click("Play")
  wait(1s)
  expect time_shown(tab) == "Sunday 23:59" and tab.is_disabled("Play") and tab.is_disabled("+1 h")
  slide_to(tab, :thursday, 0, 0)
  wait(1s)
  expect time_shown(tab) == "Thursday 00:00" and text_of(tab, ".today span") == "Gale"
}

test "at the fastest speed, an override still ends on its minute, in the middle of a tick" {
  tab = open_tab("/")
  start_override(tab, "shade", 20, 7)
  tab.type("Speed", "4 h/s")
  tab.click("Play")
  wait(150ms)
  tab.click("Pause")
  expect time_shown(tab) == "Monday 11:24"
  tab.type(css(".journal input[type=search]"), "reached its end")
  wait(1s)
  expect text_of(tab, ".journal td")
    == "Mon 11:07 | Tomatoes | All clear | The shade override reached its end."
}

test "left alone, Play pauses for the lettuce's alarm, and then goes on" {
  tab = open_tab("/")
  tab.type("Speed", "4 h/s")
  slide_to(tab, :thursday, 11, 0)
  tab.click("Play")
  expect next_pause(tab) == "Thursday 13:11, Lettuce"
  expect tab.is_visible("Too hot, at 25.3 °C against a limit of 25 °C.")
  tab.click("Play")
  wait(150ms)
  expect time_shown(tab) == "Thursday 13:35"
}

test "Play pauses at any speed, and again after going back" {
  set_time_limit(120s)
  tab = open_tab("/")
  tab.type("Speed", each("10 min/s", "1 h/s", "4 h/s"))
  tab.click("Fool the vote")
  expect next_pause(tab) == "Monday 14:55, Cucumbers"
  tab.click("Play")
  wait(150ms)
  slide_to(tab, :monday, 14, 54)
  expect next_pause(tab) == "Monday 14:55, Cucumbers"
}

test "in a tie, Play chooses the westmost bay" {
  tab = open_tab("/")
  slide_to(tab, :monday, 0, 0)
  for bay in [".tab-cucumbers", ".tab-tomatoes", ".tab-lettuce"] {
    tab.click(css(bay))
    tab.click("Freeze sensor A")
    tab.click("Freeze sensor B")
  }

  tab.click("Play")
  expect next_pause(tab) == "Monday 01:00, Tomatoes"
}

test "stepping and dragging aren't stopped by an alarm" {
  tab = open_tab("/")
  slide_to(tab, :thursday, 13, 0)
  tab.click("+1 h")
  expect time_shown(tab) == "Thursday 14:00"
  slide_to(tab, :saturday, 13, 0)
  expect time_shown(tab) == "Saturday 13:00" and chosen_bay(tab) == "Tomatoes"
}

test "Play doesn't run past an alarm that a change starts, in either tab, between its ticks" {
  both = [open_tab("/"), open_tab("/")]
  both[0].click("Freeze sensor A")
  both[0].click("Freeze sensor C")
  start_override(both[0], "heat", 100, 60)
  for tab in both { slide_to(tab, :monday, 11, 45) }
  both[0].click("Play")
  both[each(0, 1)].click("Repair sensor A")
  expect next_pause(both[0]) == "Monday 11:45, Tomatoes"
}
