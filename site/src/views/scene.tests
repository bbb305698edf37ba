import test_tabs { css, open_tab }
import ../clock
import ../helpers { chosen_bay, slide_to, text_of }
import ../week { Week }

with test_tabs

test "each bay's tab and picture show that bay" {
  tab = open_tab("/")
  week = Week(clock.at(:thursday, 20), [])
  for (day, hours) in [(clock.Day.monday, 11), (:tuesday, 3), (:thursday, 19)] {
    slide_to(tab, day, hours, 0)
    for crop in Crop.all {
      bay = week.at(clock.at(day, hours)).bay(crop)
      (running, air, picture) = (bay.running, bay.truth.climate, ".bay-{crop.name}")
      expect text_of(tab, ".tab-{crop.name} .belief")
        == "{bay.belief().temperature} °C · {bay.belief().humidity}%"
      expect tab.attribute(css("{picture} .vent"), "transform")
        == "rotate({-(running.vents / 2)} 120 80)"
      expect text_of(tab, ".tab-{crop.name} .actual")
        == "truly {air.temperature.to_fixed(1)} °C · {air.humidity().to_fixed(1)}%"
      expect tab.attribute(css("{picture} .screen"), "width") == "{F64(running.shade) * 2.3}"
      expect tab.count(css("{picture} .mist")) == Int(running.mist > 0)
      expect tab.count(css("{picture} .warmth")) == Int(running.heat > 0)
      expect tab.count(css("{picture} .flag")) == Int(bay.is_flagged())
      expect (tab.count(css("{picture} .dew")) > 0) == bay.truth.climate.is_wet()
    }
  }
}

test "the page opens on a sensor that's been voted out" {
  tab = open_tab("/")
  expect text_of(tab, "[aria-selected=true] .badge") == "No dew | B out"
  expect text_of(tab, ".sensor.out") == "B" and text_of(tab, ".bay-tomatoes .sensor.out") == "B"
  tab.click(css(".bay-lettuce"))
  expect chosen_bay(tab) == "Lettuce"
}

test "the weather station warns of the gale" {
  tab = open_tab("/")
  slide_to(tab, :thursday, 14, 0)
  expect text_of(tab, ".station li")
    == "Outside 14.0 °C | Humidity 56% | Sun 526 W/m² | High wind 58 km/h: vents latched"
}
