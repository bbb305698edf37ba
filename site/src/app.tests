import test_tabs { css, open_tab }
import ./helpers { next_pause, slide_to, start_override, text_of, time_shown }

with test_tabs

test "the example in README.md runs as shown" {
  tab = open_tab("/")
  expect time_shown(tab) == "Monday 11:00"
  tab.click("Play")
  expect next_pause(tab) == "Monday 11:33, Tomatoes"
  expect text_of(tab, ".banner p") == "1 alarm is ringing. Tomatoes: sensor left out."
  expect text_of(tab, ".verdict")
    == "A and C agree and B doesn't, so the controller averages those two."

  tab.click("Acknowledge Tomatoes: sensor left out")
  expect text_of(tab, ".banner p") == ""
    and text_of(tab, ".alarm .state") == "Quiet until Mon 15:33"

  vents = ".device-vents .level, .device-vents .why"
  tab.click("Override vents")
  expect tab.value("Level") == "100" and tab.value("Minutes") == "60"
  tab.click("Start override")
  expect text_of(tab, vents)
    == "100% | You set this until Mon 12:33. The controller would choose 60%."

  tab.click("+1 h")
  expect text_of(tab, vents) == "Shut | The air is 22.1 °C. Vents open above 24.0 °C."
}

test "nothing can be changed in the week's last minute" {
  tab = open_tab("/")
  usable = css(".device button:not([disabled]), .voter button:not([disabled])")
  slide_to(tab, :sunday, 23, 58)
  start_override(tab, "heat", 100, 60)

  // That's four Overrides, a Cancel, a Jam, and two buttons for each sensor.
  expect tab.count(usable) == 12
  tab.click("+1 min")
  expect tab.count(usable) == 0 and tab.is_disabled("Change limits")
}

test "the page fits a phone, a tablet and a small laptop" {
  tab = open_tab("/")
  for width in [360, 768, 1024] {
    tab.resize(width, 800)
    expect not tab.overflows_horizontally(css("html"))
  }
}

test "clicking about at random breaks nothing" {
  set_time_limit(120s)
  open_tab("/").run_random_steps(60)
}
