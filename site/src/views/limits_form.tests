import test_tabs { BrowserTab, css, open_tab, wait }
import ../clock
import ../world/greenhouse { Event }
import ../helpers {
  Store, enter_limits, saved_changes, slide_to, store_altered, text_of, time_shown,
}

with test_tabs

fn shows_limits(tab: BrowserTab, low: Str, high: Str) -> Bool {
  text_of(tab, ".current-limits") == "Too cold below {low} °C, and too hot above {high} °C."
}

test "limits are refused with the reason, unless they're whole, in range and 5 apart" {
  set_time_limit(120s)
  tab = open_tab("/")
  for (low, high, why) in [
    ("20", "24", "The high limit has to be at least 5 °C above the low one."),
    ("30", "10", "The high limit has to be at least 5 °C above the low one."),
    ("-1", "25", "Each limit has to be from 0 to 45 °C."),
    ("8", "46", "Each limit has to be from 0 to 45 °C."),
    ("8.5", "25", "Enter each limit as a whole number of degrees."),
    ("8", "", "Enter each limit as a whole number of degrees."),
  ] {
    enter_limits(tab, low, high)
    expect text_of(tab, ".outcome") == why and tab.is_disabled("Set limits")
    tab.click("Close")
    expect saved_changes(clock.at(:monday, 11)).is_empty() and shows_limits(tab, "14", "29")
  }

  for (low, high) in [("20", "25"), ("0", "45")] {
    enter_limits(tab, low, high)
    tab.reload()
    expect shows_limits(tab, low, high)
  }
}

test "the clock waits for the form, and its limits are one bay's, in every tab, until a fresh start" {
  (tab, other) = (open_tab("/"), open_tab("/"))
  tab.click("Play")
  tab.click("Change limits")
  wait(5s)
  tab.type("High limit (°C)", "33")
  tab.click("Set limits")
  expect time_shown(tab) == "Monday 11:00" and shows_limits(other, "14", "33")
  other.click(css(".tab-lettuce"))
  expect shows_limits(other, "8", "25")
  tab.click("Start over")
  tab.click("Start fresh")
  expect shows_limits(tab, "14", "29")
}

test "saved limits that the form would refuse aren't used" {
  tab = open_tab("/")
  store = each(Store.old_save, :records)
  action = Event {
    minute: 660,
    crop: :tomatoes,
    change: :alarms(:set_limits(Limits { low: 20, high: 33 })),
  }

  store_altered(tab, store, action, "33", "25")
  expect shows_limits(tab, "20", "25")
  for high in ["24", "46"] {
    store_altered(tab, store, action, "33", high)
    expect shows_limits(tab, "14", "29") and tab.has_text(css(".toast"), "couldn't be read")
  }
}

fn alarm_entries(tab: BrowserTab) -> Text {
  tab.type(css(".journal input[type=search]"), "hot")
  wait(1s)
  text_of(tab, ".journal td")
}

test "limits in the past ask and drop nothing, but are counted and dropped by a new course" {
  set_time_limit(120s)
  tab = open_tab("/")
  slide_to(tab, :thursday, 13, 11)
  tab.click("Acknowledge Lettuce: too hot")
  expect alarm_entries(tab).contains("Thu 13:11 | Lettuce | You | The hot alarm was acknowledged.")
  slide_to(tab, :friday, 6, 0)
  tab.click("Jam vent")
  slide_to(tab, :wednesday, 9, 0)
  tab.click(css(".tab-lettuce"))
  enter_limits(tab, "8", "27")
  expect not tab.is_visible("Drop and continue")

  slide_to(tab, :sunday, 23, 58)
  entries = alarm_entries(tab)
  expect entries.contains("Fri 13:26 | Tomatoes | Alert | Too hot")
    and tab.count(css(".entry")) < 10
  expect not entries.contains("Lettuce") and not entries.contains("acknowledged")
  tab.reload()
  expect alarm_entries(tab) == entries

  slide_to(tab, :tuesday, 9, 0)
  tab.click("Freeze sensor A")
  expect tab.is_visible("Drop 3 later changes?")
  tab.click("Drop and continue")
  slide_to(tab, :wednesday, 9, 0)
  expect shows_limits(tab, "8", "25")
}
