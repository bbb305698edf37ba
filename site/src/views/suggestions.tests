import test_tabs { css, open_tab }
import ../helpers { slide_to, start_override, text_of, time_shown }

with test_tabs

test "two frozen sensors outvote the honest one" {
  tab = open_tab("/")
  tab.click("Fool the vote")
  tab.click("Pause")
  slide_to(tab, :monday, 20, 0)
  expect text_of(tab, ".voter.out h3, .voter.out .badge") == "C is left out | Working"
}

test "the heater can't keep up with an open roof" {
  tab = open_tab("/")
  tab.click("Jam a vent before the frost")
  slide_to(tab, :tuesday, 4, 0)
  expect text_of(tab, ".device-heat .level") == "100%"
  expect (text_of(tab, ".tab-seedlings .belief").cut(' ').0.to_float() else 99.0) < 10.0
}

test "the condensation flag cuts the mist off" {
  tab = open_tab("/")
  tab.click("Mist a shut bay")
  expect text_of(tab, ".device-mist .level") == "100%"
  tab.click("Next alert")
  expect text_of(tab, ".device-mist.locked .level") == "Off"
    and tab.is_visible("Cancel mist override")
}

test "the wind shuts the vents, and later lets go" {
  tab = open_tab("/")
  tab.click("Open up for the gale")
  for (hours, level) in [(7, "100%"), (9, "Shut"), (21, "100%")] {
    slide_to(tab, :thursday, hours, 0)
    expect text_of(tab, ".device-vents .level") == level
  }
}

test "mold comes within three hours, unless the grower heats the bay" {
  tab = open_tab("/")
  mold = css(".bay-cucumbers .mold")
  tab.click("Beat the controller")
  expect tab.is_visible("Play") and tab.count(mold) == 0
  slide_to(tab, :thursday, 18, 30)
  expect tab.count(mold) > 0
  tab.click("Beat the controller")
  start_override(tab, "heat", 50, 270)
  slide_to(tab, :friday, 0, 0)
  expect tab.count(mold) == 0
}

test "only the grower's own changes are asked about" {
  tab = open_tab("/")
  tab.click("Fool the vote")
  tab.click("Start over")
  expect time_shown(tab) == "Monday 11:00" and tab.is_visible("Play")
  tab.click("Jam vent")
  tab.click("Fool the vote")
  tab.click("Keep this week")
  expect time_shown(tab) == "Monday 11:00" and tab.is_visible("Free vent")
  tab.click("Start over")
  tab.click("Start fresh")
  expect tab.is_visible("Jam vent")
}
