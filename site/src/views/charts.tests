import test_tabs { BrowserTab, css, open_tab }
import ../helpers { enter_limits, slide_to, start_override, text_of }
import ../week { Week }

with test_tabs

fn path_of(tab: BrowserTab, selector: Str) -> Text { tab.attribute(css(selector), "d") else "" }

test "when the sensors mislead, each chart draws the belief and the truth apart" {
  tab = open_tab("/")
  tab.click(css(".tab-lettuce"))
  tab.click("Drift sensor A")
  tab.click("Drift sensor B")
  slide_to(tab, :monday, 14, 0)

  var week = Week(660, [])
  week.act(:lettuce, :drift(:a))
  week.act(:lettuce, :drift(:b))
  week.go_to(840)
  bay = week.at(840).bay(:lettuce)
  (air, belief) = (bay.truth.climate, bay.belief())
  expect (F64(belief.temperature) - air.temperature).is_near(4.0, 0.3)

  for (name, unit, believed, actual) in [
    ("temperature", " °C", belief.temperature, air.temperature),
    ("humidity", "%", belief.humidity, air.humidity()),
    ("margin", " °C", bay.decision.situation.dew.margin(), air.leaf - air.dew_point()),
  ] {
    expect path_of(tab, ".chart-{name} .line.belief").ends_with("L840 {believed}0")
    expect path_of(tab, ".chart-{name} .line.truth").ends_with("L840 {actual.to_fixed(2)}")
    limits = if name == "temperature" { "Alarm limits 8 and 25 °C | " } else { "" }
    expect text_of(tab, ".chart-{name} .key")
      == "{limits}Believed {believed}{unit} | True {actual.to_fixed(1)}{unit}"
  }
}

test "a lane shows an override for just its minutes" {
  tab = open_tab("/")
  start_override(tab, "mist", 20, 7)
  slide_to(tab, :monday, 11, 30)
  expect path_of(tab, ".lane-mist .area") == "M0 0H660V20H667V0H691V0Z"
}

test "the axes' labels match the scale that's drawn" {
  tab = open_tab("/")
  tab.click("6 hours")
  expect text_of(tab, ".times span") == "05:00 | 06:00 | 07:00 | 08:00 | 09:00 | 10:00"

  // The axis reaches down to take in the low limit, of 14 °C.
  expect text_of(tab, ".chart-temperature .values span") == "10 °C | 15 °C | 20 °C | 25 °C | 30 °C"
  expect tab.attribute(css(".chart-temperature .plot"), "viewBox") == "300 -30 360 20"
}

test "the temperature chart shows each minute's limits, even ones that lasted a minute" {
  tab = open_tab("/")
  tab.resize(1400, 1000)
  tab.click("Week")
  tab.click("+1 min")
  enter_limits(tab, "0", "45")
  tab.click("+1 min")
  enter_limits(tab, "20", "25")
  tab.click("+1 h")
  expect path_of(tab, ".limit.low") == "M0 14H661V0H662V20H723"
  expect path_of(tab, ".limit.high") == "M0 29H661V45H662V25H723"
  expect tab.attribute(css(".chart-temperature .plot"), "viewBox") == "0 -50 10080 50"
  expect text_of(tab, ".key.limit") == "Alarm limits 20 and 25 °C"
  tab.point_at(css(".chart-temperature .plot"), 150.0, -20.0)
  expect text_of(tab, ".key.limit") == "Alarm limits 14 and 29 °C"
}

test "the alert lanes tell the gale from a bad sensor" {
  tab = open_tab("/")
  tab.click("6 hours")
  slide_to(tab, :thursday, 19, 0)
  expect path_of(tab, ".lane-wind .area") == "M5100 0H5100V1H5461V0Z"
  expect path_of(tab, ".lane-outvoted .area") == "M5100 0H5461V0Z"
  expect text_of(tab, ".lane .on") == "Flagged | Truly wet | High wind"
  slide_to(tab, :thursday, 12, 0)
  expect text_of(tab, ".lane .on") == "Flagged | High wind"
}

test "pointing at a chart looks back, but never ahead" {
  tab = open_tab("/")
  tab.resize(1400, 1000)
  chart = css(".chart-temperature .plot")
  tab.point_at(chart, 150.0, -20.0)
  expect text_of(tab, ".inspected b") == "Mon 02:30" and text_of(tab, ".lane-shade b") == "100%"
  tab.point_at(chart, 1200.0, -20.0)
  expect text_of(tab, ".inspected b") == "Mon 11:00" and text_of(tab, ".lane-shade b") == "Off"
  tab.point_at(chart, 150.0, -20.0)
  tab.hover("Play")
  expect text_of(tab, ".inspected b") == "Mon 11:00"
}

test "each sensor has its own line, over the crop's range and the flag zone" {
  tab = open_tab("/")
  for i, humidity in ["54.80", "79.20", "54.10"] {
    // Only the truth, the belief and the cursor are drawn after the sensors.
    line = ".chart-humidity .line.sensor:nth-last-child({6 - i})"
    expect path_of(tab, line).ends_with("L660 {humidity}")
  }

  expect path_of(tab, "path.comfort") == "M0 16h1440V27H0Z"
  expect path_of(tab, "path.hazard") == "M0 0h1440V1H0Z"
}
