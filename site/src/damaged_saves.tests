// What the grower is told of a save that can't be read, and what becomes of it. The "old save" is
// the text in which older versions of the page kept the week.
import test_tabs { BrowserTab, css, open_blank_tab, open_tab }
import ./clock
import ./helpers {
  chosen_bay, enter_limits, partial_loss, refusal, saved_changes, text_of, time_shown, warnings,
}

with test_tabs

const out_of_range = `{"actions":[{"minute":660,"crop":"tomatoes","change":{"override":["heat",{"level":35,"until":10800}]}}]}`

const jam = "Mon 11:00 Tomatoes: The vent motor jammed."
const freeze = "Mon 11:00 Tomatoes: Sensor A froze. The controller isn't told."
const tuesday = clock.at(:tuesday, 0)

fn open_with(old_save: Str) -> BrowserTab {
  tab = open_blank_tab()
  tab.store(:local, "greenhouse", old_save)
  tab.visit("/")
  tab
}

test "a change clears away an old save that can't be read" {
  tab = open_with("nonsense")
  expect warnings(tab) == [refusal]
  tab.click("Jam vent")
  for _ in 0..2 {
    tab.reload()
    expect tab.is_visible("Free vent") and warnings(tab).is_empty()
  }
}

test "a fresh start clears away an old save with a change that's out of range" {
  tab = open_with(out_of_range)
  expect warnings(tab) == [refusal]
  tab.click("Start over")
  tab.reload()
  expect time_shown(tab) == "Monday 11:00" and warnings(tab).is_empty()
  expect saved_changes(tuesday).is_empty()
}

test "an experiment clears it away too" {
  tab = open_with(out_of_range)
  tab.click("Fool the vote")
  tab.reload()
  expect text_of(tab, ".voter .badge") == "Frozen | Frozen | Working" and warnings(tab).is_empty()
}

test "dismissing the warning, moving the clock and choosing a bay don't, but acknowledging does" {
  tab = open_with("nonsense")
  tab.click("Dismiss")
  expect warnings(tab).is_empty()
  tab.click("+1 h")
  tab.click(css(".tab-lettuce"))
  tab.reload()
  expect time_shown(tab) == "Monday 12:00" and chosen_bay(tab) == "Lettuce"
  expect warnings(tab) == [refusal]

  tab.click(css("button", text: "Acknowledge"))
  tab.reload()
  expect text_of(tab, ".alarm .state") == "Quiet until Mon 16:00" and warnings(tab).is_empty()
}

test "clearing away an old save keeps the changes that could be read" {
  tab = open_tab("/")
  tab.click("Jam vent")
  tab.store(:local, "greenhouse", "nonsense")
  tab.reload()
  expect tab.is_visible("Free vent") and warnings(tab) == [partial_loss]
  tab.click("Freeze sensor A")
  tab.reload()
  expect warnings(tab).is_empty() and saved_changes(tuesday) == [jam, freeze]
}

test "damage to both versions' saves gets one warning, and setting limits clears it all away" {
  tab = open_with("nonsense")
  tab.store_file("greenhouse-actions/damaged", "nonsense".bytes)
  tab.reload()
  expect warnings(tab) == [refusal]
  enter_limits(tab, "10", "30")
  tab.reload()
  expect tab.is_visible("Too cold below 10 °C, and too hot above 30 °C.")
  expect warnings(tab).is_empty()
}

test "an old save that's damaged while it's on show is kept by the next change" {
  tab = open_with(`{"actions":[{"minute":660,"crop":"tomatoes","change":"jam"}]}`)
  expect tab.is_visible("Free vent")
  tab.store(:local, "greenhouse", "nonsense")
  tab.click("Freeze sensor A")
  tab.reload()
  expect warnings(tab).is_empty() and saved_changes(tuesday) == [jam, freeze]
}
