import test_tabs { css, open_tab, wait }
import ../helpers { chosen_bay, slide_to, start_override, text_of, time_shown }

with test_tabs

test "an override's start and end are written down, newest first" {
  tab = open_tab("/")
  start_override(tab, "shade", 20, 2)
  slide_to(tab, :monday, 11, 2)
  expect tab.texts(css(".journal td"))[..16] == [
    "Mon 11:02",
    "Tomatoes",
    "Choice",
    "Shade off. The sun is 597 W/m². Shade needs 500 W/m², and air above 26.0 °C.",
    "Mon 11:02",
    "Tomatoes",
    "All clear",
    "The shade override reached its end.",
    "Mon 11:00",
    "Tomatoes",
    "Choice",
    "Shade 20%. You set this until Mon 11:02. The controller would choose off.",
    "Mon 11:00",
    "Tomatoes",
    "You",
    "Shade overridden to 20% until Mon 11:02.",
  ]
}

test "the journal never tells of the future" {
  tab = open_tab("/")
  slide_to(tab, :monday, 0, 0)
  expect text_of(tab, ".entry") == "" and tab.is_visible("Nothing has happened yet.")
}

test "the next alert stops the clock, and turns to its bay" {
  tab = open_tab("/")
  tab.click("Play")
  tab.click("Next alert")
  expect time_shown(tab) == "Monday 11:33" and tab.is_visible("Play")
  tab.click("Next alert")
  expect time_shown(tab).starts_with("Tuesday 22:") and tab.is_visible("Play")
  expect chosen_bay(tab) == "Cucumbers"
  expect tab.has_text(css(".toast"), "Cucumbers: Sensor C was voted out.")
  slide_to(tab, :thursday, 0, 0)
  tab.click("Next alert")
  expect tab.is_visible("All bays: The wind reached 40 km/h, and every vent was latched shut.")
  slide_to(tab, :sunday, 23, 0)
  tab.click("Next alert")
  expect time_shown(tab) == "Sunday 23:59"
}

test "the next alert stops at a guess, and gives its cause" {
  tab = open_tab("/")
  tab.click("Fool the vote")
  tab.click("Next alert")
  stuck = "The controller is guessing, because sensors A and B haven't moved for 1 h or more and seem stuck."
  expect time_shown(tab) == "Monday 14:55" and tab.is_visible("Cucumbers: {stuck}")
  expect tab.texts(css(".journal td"))[..4] == ["Mon 14:55", "Cucumbers", "Alert", stuck]

  tab.click("Start over")
  tab.click(css(".tab-tomatoes"))
  tab.click("Drift sensor A")
  tab.click("+1 h")
  tab.click("Next alert")
  expect time_shown(tab) == "Monday 12:19"
  expect tab.is_visible("Tomatoes: The controller is guessing, because the sensors' vote is split.")
}

test "the journal can be searched" {
  tab = open_tab("/")
  tab.type(css(".journal input[type=search]"), "voted")
  wait(1s)
  expect text_of(tab, ".entry")
    == "Sensor B was voted out. It read 17.4 °C and 79.2%, against 19.0 °C and 77.0%."
}
