import test_tabs { css, open_tab }
import ../helpers { slide_to, start_override }
import ../week { Week }

with test_tabs

test "an hour at 220 W is 0.22 kWh, and ten minutes at 2 g is 0.02 L" {
  tab = open_tab("/")
  slide_to(tab, :monday, 0, 0)
  start_override(tab, "heat", 100, 60)
  start_override(tab, "vents", 10, 60)
  start_override(tab, "mist", 0, 50)
  slide_to(tab, :monday, 0, 50)
  start_override(tab, "mist", 50, 10)
  slide_to(tab, :monday, 1, 0)
  expect tab.texts(css(".scorecard td"))[7..13]
    == ["Tomatoes", "100.0%", "0 min", "0.0%", "0.22 kWh/m²", "0.02 L/m²"]
}

test "the ending sets the grower's week beside the controller's own" {
  set_time_limit(120s)
  tab = open_tab("/")
  expect not tab.is_visible("The week is over")
  slide_to(tab, :sunday, 23, 59)
  untouched = tab.texts(css(".week-end dd"))
  for i in [0, 2, 4] {
    expect untouched[i + 1] == "Controller alone: {untouched[i]}"
  }

  house = Week(clock.last_minute, []).at(clock.last_minute)
  cells = tab.texts(css(".scorecard td"))
  expect cells[23] == clock.duration_text(house.tally(:lettuce).wet_minutes)
  expect cells[24] == "{house.bay(:lettuce).truth.climate.mold.to_fixed(1)}%"
    and cells[27] == "0.3 °C"

  slide_to(tab, :saturday, 23, 0)
  start_override(tab, "heat", 100, 1440)
  slide_to(tab, :sunday, 23, 59)
  baked = tab.texts(css(".week-end dd"))
  expect tab.is_visible("The week is over") and baked[4] > untouched[4] and baked[5] == untouched[5]
}
