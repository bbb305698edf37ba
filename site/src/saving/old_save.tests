import json
import test_tabs { open_blank_tab, open_tab }
import ../control/overrides { Override }
import ../helpers { saved_changes, text_of, time_shown, warnings }

with test_tabs

test "a week that was saved with no bookmark opens where it was left" {
  tab = open_blank_tab()
  tab.store(
    :local,
    "greenhouse",
    `{"now":90,"crop":"lettuce","actions":[{"minute":80,"crop":"lettuce","change":"jam"}]}`,
  )
  tab.visit("/")
  expect time_shown(tab) == "Monday 01:30" and tab.is_visible("Free vent")
  expect warnings(tab).is_empty()
}

test "a week that was saved before the mist had a least run plays out with one" {
  tab = open_blank_tab()
  tab.store(
    :local,
    "greenhouse",
    `{"now":6345,"crop":"tomatoes","actions":[{"minute":5040,"crop":"tomatoes","change":"jam"}]}`,
  )
  tab.visit("/")
  expect time_shown(tab) == "Friday 09:45" and text_of(tab, ".device-mist .level") == "20%"
}

test "an old save's changes come before new ones, and can be dropped as they can" {
  set_time_limit(120s)
  (tab, other) = (open_tab("/"), open_tab("/"))
  jam = Event { minute: 660, crop: :tomatoes, change: :jam }
  heating = Event {
    minute: 700,
    crop: :tomatoes,
    change: :override(:heat, Override { level: 35, until: 720 }),
  }

  tab.store(:local, "greenhouse", json.encode(OldSave { actions: [jam, heating] }))
  tab.click("Free vent")
  tab.click("Drop and continue")
  expect other.is_visible("Jam vent")
  expect saved_changes(720) == [
    "Mon 11:00 Tomatoes: The vent motor jammed.",
    "Mon 11:00 Tomatoes: The vent motor was serviced.",
  ]
  other.click("Start over")
  other.click("Start fresh")
  expect saved_changes(720).is_empty()
}

test "an override that was saved at version 1 still runs, if it ends within the week" {
  tab = open_tab("/")
  saved = `{"actions":[{"minute":660,"crop":"tomatoes","change":{"override":["heat",{"level":35,"until":720}]}}]}`
  for (until, shown) in [("720", "Override: 35%, 1 h left"), ("10800", "")] {
    tab.store(:local, "greenhouse", saved.replace("720", until))
    tab.reload()
    expect text_of(tab, ".override span") == shown
  }
}
