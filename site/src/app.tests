import test_tabs { css, open_tab }
import ./helpers { slide_to, start_override }

with test_tabs

test "nothing can be changed in the week's last minute" {
  tab = open_tab("/")
  usable = css(".device button:not([disabled]), .voter button:not([disabled])")
  slide_to(tab, :sunday, 23, 58)
  start_override(tab, "heat", 100, 60)

  // That's four Overrides, a Cancel, a Jam, and two buttons for each sensor.
  expect tab.count(usable) == 12
  tab.click("+1 min")
  expect tab.count(usable) == 0 and tab.is_disabled("Change limits")
}

test "the page fits a phone, a tablet and a small laptop" {
  tab = open_tab("/")
  for width in [360, 768, 1024] {
    tab.resize(width, 800)
    expect not tab.overflows_horizontally(css("html"))
  }
}

test "clicking about at random breaks nothing" {
  set_time_limit(120s)
  open_tab("/").run_random_steps(60)
}
