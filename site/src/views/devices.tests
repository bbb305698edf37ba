import test_tabs { BrowserTab, css, open_tab }
import ../control/crops { Crop }
import ../helpers { slide_to, start_override, text_of }

with test_tabs

test "each device shows its level and its reason" {
  tab = open_tab("/")

  // At 24.5 °C the bay is 2 degrees over its target, and 4 would open the vents fully.
  expect text_of(tab, ".device h3") == "Heat Off | Vents 50% | Shade Off | Mist Off"
  expect text_of(tab, ".device-vents .why") == "The air is 24.5 °C, so it's venting toward 22.5 °C."
}

test "an override starts at once in its own bay, and ends at its stated minute" {
  tab = open_tab("/")
  start_override(tab, "heat", 35, 61)
  expect text_of(tab, ".device-heat .why")
    == "You set this until Mon 12:01. The controller would choose off."
  tab.click(css(".tab-lettuce"))
  expect text_of(tab, ".device-heat .level") == "Off"
  tab.click(css(".tab-tomatoes"))
  tab.click("+1 h")
  expect text_of(tab, ".device-heat .level, .override span") == "35% | Override: 35%, 1 min left"
  tab.click("+1 min")
  expect text_of(tab, ".device-heat .level, .override span") == "Off"
}

// Which devices of which bays the page shows to be overridden.
fn overridden(tab: BrowserTab) -> List<(Crop, Device)> {
  var found = List<(Crop, Device)>()
  for crop in Crop.all {
    tab.click(css(".tab-{crop.name}"))
    for device in Device.all {
      if tab.is_visible("Cancel {device.name} override") { found.push((crop, device)) }
    }
  }

  found
}

// The proofs begin at Week.act, so this covers the way there from the buttons.
test "the form and Cancel each reach just their own bay and device" {
  set_time_limit(120s)
  crop = each(Crop.seedlings, :tomatoes, :cucumbers, :lettuce)
  tab = open_tab("/")
  tab.click(css(".tab-{crop.name}"))
  for i, device in Device.all { start_override(tab, device.name, 15 + 10 * i, 1 + i) }
  expect text_of(tab, ".device h3") == "Heat 15% | Vents 25% | Shade 35% | Mist 45%"
  expect tab.texts(css(".override span")) == [
    "Override: 15%, 1 min left",
    "Override: 25%, 2 min left",
    "Override: 35%, 3 min left",
    "Override: 45%, 4 min left",
  ]

  for i, device in Device.all {
    expect overridden(tab) == Device.all[i..].map(left => (crop, left))
    tab.click(css(".tab-{crop.name}"))
    tab.click("Cancel {device.name} override")
  }

  expect overridden(tab).is_empty()
}

test "a second override replaces the first, and can be canceled" {
  tab = open_tab("/")
  start_override(tab, "vents", 100, 600)
  start_override(tab, "vents", 0, 5)
  expect text_of(tab, ".device-vents .level, .override span") == "Shut | Override: Shut, 5 min left"
  tab.click("Cancel vents override")
  expect text_of(tab, ".device-vents .level, .override span") == "50%"
}

test "the gale closes overridden vents, which reopen after it" {
  tab = open_tab("/")
  slide_to(tab, :thursday, 7, 0)
  start_override(tab, "vents", 100, 900)
  expect text_of(tab, ".device-vents .level") == "100%"
  slide_to(tab, :thursday, 14, 0)
  expect text_of(tab, ".device-vents.locked .level") == "Shut"
  expect text_of(tab, ".device-vents .why")
    == "The wind is 58 km/h. At 40 or more, every vent is latched shut. Your override gives way, and still ends at Thu 22:00."
  slide_to(tab, :thursday, 21, 59)
  expect text_of(tab, ".device-vents .level") == "100%"
}

test "mist can't be forced on in a flagged bay" {
  tab = open_tab("/")
  slide_to(tab, :thursday, 19, 0)
  start_override(tab, "mist", 100, 30)
  expect text_of(tab, ".device-mist.locked .level") == "Off"
  expect text_of(tab, ".tab-tomatoes .badge") == "Condensation | Override"
}

test "a jammed vent ignores the night, until it's freed" {
  tab = open_tab("/")
  tab.click("Jam vent")
  slide_to(tab, :monday, 23, 0)
  expect text_of(tab, ".device-vents .level") == "50%"
  tab.click("Free vent")
  expect text_of(tab, ".device-vents .level") == "Shut"
}

test "a vent that's stuck shut isn't said to be venting" {
  tab = open_tab("/")
  slide_to(tab, :thursday, 12, 0)
  tab.click("Jam vent")
  slide_to(tab, :saturday, 13, 0)
  expect text_of(tab, ".device-vents .level") == "Shut"
  expect text_of(tab, ".device-vents .why")
    == "The motor is jammed, and the vent is stuck shut. It's ordered to 100% because the air is hot, at 36.5 °C."
  slide_to(tab, :thursday, 19, 55)
  expect text_of(tab, ".device-vents .why")
    == "The motor is jammed, and the vent is stuck shut. It's ordered to 45% because the air is damp, and leaves are 0.1 °C below the dew point."
}

test "mist that's finishing its least run says so, after a reload or a drag back too" {
  set_time_limit(120s)
  finishing = "20% | It's finishing its least run, which ends at Fri 09:48. Runs under 15 min wear out the pump."
  mist = ".device-mist .level, .device-mist .why"
  tab = open_tab("/")
  slide_to(tab, :thursday, 12, 0)
  tab.click("Jam vent")
  for minutes in 42..=47 {
    slide_to(tab, :friday, 9, minutes)
    expect text_of(tab, mist) == finishing
  }

  tab.click("+1 min")
  expect text_of(tab, ".device-mist .level") == "Off"
    and not text_of(tab, mist).contains("finishing")
  slide_to(tab, :friday, 9, 45)
  expect text_of(tab, mist) == finishing
  tab.reload()
  expect text_of(tab, mist) == finishing
}

test "changing the past says that it dropped a later change" {
  tab = open_tab("/")
  tab.click("Jam vent")
  slide_to(tab, :monday, 10, 0)
  start_override(tab, "shade", 50, 5)
  tab.click("Drop and continue")
  expect tab.is_visible("The week takes a new course from here, without your 1 later change.")
  tab.click("+1 h")
  expect tab.is_visible("Jam vent")
}

test "the mist's wait can end after the week does" {
  set_time_limit(120s)
  tab = open_tab("/")
  tab.click(css(".tab-cucumbers"))
  slide_to(tab, :sunday, 22, 0)
  for sensor in ["A", "B"] { tab.click("Freeze sensor {sensor}") }
  slide_to(tab, :sunday, 23, 30)
  start_override(tab, "heat", 100, 29)
  slide_to(tab, :sunday, 23, 45)
  for sensor in ["A", "B"] { tab.click("Repair sensor {sensor}") }
  slide_to(tab, :sunday, 23, 58)
  expect text_of(tab, ".device-mist .level, .device-mist .why")
    == "Off | It would mist, but it's waiting until 00:15 next Monday, for the all clear after its last guess. Short bursts wear out the pump."
}

test "mist that isn't wanted says nothing of a wait, though the alarm for guessing stands" {
  tab = open_tab("/")
  tab.click("Fool the vote")
  tab.click("Pause")
  slide_to(tab, :monday, 18, 0)
  for sensor in ["A", "B"] { tab.click("Repair sensor {sensor}") }
  slide_to(tab, :monday, 18, 10)
  expect tab.is_visible("Cucumbers: guessing")
  expect text_of(tab, ".device-mist .level, .device-mist .why")
    == "Off | Humidity is 68.5%. Mist starts below 65.0%."
}
