import test_tabs { BrowserTab, css, open_tab, wait }
import ../clock { at }
import ../helpers { saved_changes, slide_to, start_override, text_of, time_shown }

with test_tabs

const wednesdays_heat = "Wed 09:00 Tomatoes: Heat overridden to 50% until Wed 10:00."
const thursdays_jam = "Thu 06:00 Lettuce: The vent motor jammed."
const tuesdays_freeze = "Tue 09:00 Lettuce: Sensor A froze. The controller isn't told."

fn tab_with_two_changes() -> BrowserTab {
  tab = open_tab("/")
  slide_to(tab, :wednesday, 9, 0)
  start_override(tab, "heat", 50, 60)
  slide_to(tab, :thursday, 6, 0)
  tab.click(css(".tab-lettuce"))
  tab.click("Jam vent")
  tab
}

fn freeze_on_tuesday(tab: BrowserTab) {
  slide_to(tab, :tuesday, 9, 0)
  tab.click("Freeze sensor A")
  expect tab.is_visible("Drop 2 later changes?")
}

fn saved_actions() -> List<Text> { saved_changes(at(:thursday, 6)) }

test "declining or dismissing the question keeps the later changes, and accepting drops them" {
  set_time_limit(120s)
  tab = tab_with_two_changes()
  freeze_on_tuesday(tab)
  tab.click("Keep this week")
  freeze_on_tuesday(tab)
  tab.press("escape")
  expect text_of(tab, ".voter .badge") == "Working | Working | Working"
  freeze_on_tuesday(tab)
  tab.reload()
  expect saved_actions() == [wednesdays_heat, thursdays_jam]

  freeze_on_tuesday(tab)
  tab.click("Drop and continue")
  expect text_of(tab, ".voter .badge") == "Frozen | Working | Working"
  expect saved_actions() == [tuesdays_freeze]
}

test "a change in the same minute stays, and an override ends when its form said" {
  set_time_limit(120s)
  tab = tab_with_two_changes()
  slide_to(tab, :wednesday, 9, 0)
  tab.click("Play")
  tab.click("Override shade")
  expect text_of(tab, ".ending") == "It starts now, at Wed 09:00, and ends at Wed 10:00."
  tab.click("Start override")
  wait(5s)
  expect tab.is_visible("Drop 1 later change?")
  tab.click("Drop and continue")
  expect saved_actions()
    == [wednesdays_heat, "Wed 09:00 Lettuce: Shade overridden to 100% until Wed 10:00."]
  expect text_of(tab, ".override span") == "Override: 100%, 1 h left"
  wait(1050ms)
  expect time_shown(tab) == "Wednesday 10:00" and text_of(tab, ".override span") == ""
}

test "the clock waits for the question, and plays on once it's declined" {
  set_time_limit(120s)
  tab = tab_with_two_changes()
  tab.click("Play")
  freeze_on_tuesday(tab)
  wait(5s)
  tab.click("Keep this week")
  wait(1050ms)
  expect time_shown(tab) == "Tuesday 10:00"
}

test "each change that another tab adds meanwhile is asked about, even a repeat" {
  set_time_limit(120s)
  tab = tab_with_two_changes()
  other = open_tab("/")
  freeze_on_tuesday(tab)
  for (button, count) in [("Free vent", 3), ("Jam vent", 4)] {
    other.click(button)
    tab.click("Drop and continue")
    expect tab.is_visible("Drop {count} later changes?") and saved_actions().size == count
  }

  tab.click("Drop and continue")
  expect saved_actions() == [tuesdays_freeze] and other.is_visible("Jam vent")
}

test "a change that takes another's place meanwhile is asked about, though the count is the same" {
  set_time_limit(120s)
  tab = tab_with_two_changes()
  other = open_tab("/")
  freeze_on_tuesday(tab)
  slide_to(other, :thursday, 5, 0)
  other.click("Drift sensor B")
  other.click("Drop and continue")
  tab.click("Drop and continue")
  expect tab.is_visible("Drop 2 later changes?")
  tab.click("Keep this week")
  expect saved_actions()
    == [wednesdays_heat, "Thu 05:00 Lettuce: Sensor B began to drift. The controller isn't told."]
}

test "if another tab leaves nothing to drop, accepting asks no more, and keeps that tab's change" {
  set_time_limit(120s)
  tab = tab_with_two_changes()
  other = open_tab("/")
  freeze_on_tuesday(tab)
  slide_to(other, :monday, 12, 0)
  other.click("Jam vent")
  other.click("Drop and continue")
  tab.click("Drop and continue")
  expect saved_actions() == ["Mon 12:00 Lettuce: The vent motor jammed.", tuesdays_freeze]
}

test "a fresh start or an experiment asks again about a change that another tab adds meanwhile" {
  (tab, other) = (open_tab("/"), open_tab("/"))
  tab.click("Jam vent")
  tab.click(each("Start over", "Fool the vote"))
  other.click("Freeze sensor A")
  tab.click("Start fresh")
  expect tab.is_visible("Start a fresh week?")
  tab.click("Keep this week")
  other.reload()
  expect other.is_visible("Free vent") and other.is_visible("Repair sensor A")
}
