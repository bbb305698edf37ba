import json
import random
import test_tabs { BrowserTab, css, open_blank_tab, open_tab, wait }
import ./clock
import ./control/overrides { Override }
import ./saving/formats { OldSave }
import ./world/greenhouse { Event }
import ./helpers {
  Store, chosen_bay, next_pause, partial_loss, refusal, saved_changes, slide_to, start_override,
  store_altered, text_of, time_shown, warnings,
}

with test_tabs

test "the clock plays at the chosen speed, pauses and steps" {
  tab = open_tab("/")
  wait(1s)
  expect time_shown(tab) == "Monday 11:00"
  tab.click("+1 h")
  tab.click("Play")
  wait(1050ms)
  tab.click("Pause")
  wait(1s)
  expect time_shown(tab) == "Monday 13:00"
  tab.type("Speed", "10 min/s")
  tab.click("Play")
  wait(1050ms)
  tab.click("Pause")
  tab.click("+1 h")
  tab.click("+1 min")
  expect time_shown(tab) == "Monday 14:11"
}

test "the clock stops at the end of the week, and can be turned back" {
  tab = open_tab("/")
  slide_to(tab, :sunday, 23, 50)
  tab.click("Play")
  wait(1s)
  expect time_shown(tab) == "Sunday 23:59" and tab.is_disabled("Play") and tab.is_disabled("+1 h")
  slide_to(tab, :thursday, 0, 0)
  wait(1s)
  expect time_shown(tab) == "Thursday 00:00" and text_of(tab, ".today span") == "Gale"
}

test "at the fastest speed, an override still ends on its minute, in the middle of a tick" {
  tab = open_tab("/")
  start_override(tab, "shade", 20, 7)
  tab.type("Speed", "4 h/s")
  tab.click("Play")
  wait(150ms)
  tab.click("Pause")
  expect time_shown(tab) == "Monday 11:24"
  tab.type(css(".journal input[type=search]"), "reached its end")
  wait(1s)
  expect text_of(tab, ".journal td")
    == "Mon 11:07 | Tomatoes | All clear | The shade override reached its end."
}

test "left alone, Play pauses for the lettuce's alarm, and then goes on" {
  tab = open_tab("/")
  tab.type("Speed", "4 h/s")
  slide_to(tab, :thursday, 11, 0)
  tab.click("Play")
  expect next_pause(tab) == "Thursday 13:11, Lettuce"
  expect tab.is_visible("Too hot, at 25.3 °C against a limit of 25 °C.")
  tab.click("Play")
  wait(150ms)
  expect time_shown(tab) == "Thursday 13:35"
}

test "Play pauses at any speed, and again after going back" {
  set_time_limit(120s)
  tab = open_tab("/")
  tab.type("Speed", each("10 min/s", "1 h/s", "4 h/s"))
  tab.click("Fool the vote")
  expect next_pause(tab) == "Monday 14:55, Cucumbers"
  tab.click("Play")
  wait(150ms)
  slide_to(tab, :monday, 14, 54)
  expect next_pause(tab) == "Monday 14:55, Cucumbers"
}

test "in a tie, Play chooses the westmost bay" {
  tab = open_tab("/")
  slide_to(tab, :monday, 0, 0)
  for bay in [".tab-cucumbers", ".tab-tomatoes", ".tab-lettuce"] {
    tab.click(css(bay))
    tab.click("Freeze sensor A")
    tab.click("Freeze sensor B")
  }

  tab.click("Play")
  expect next_pause(tab) == "Monday 01:00, Tomatoes"
}

test "stepping and dragging aren't stopped by an alarm" {
  tab = open_tab("/")
  slide_to(tab, :thursday, 13, 0)
  tab.click("+1 h")
  expect time_shown(tab) == "Thursday 14:00"
  slide_to(tab, :saturday, 13, 0)
  expect time_shown(tab) == "Saturday 13:00" and chosen_bay(tab) == "Tomatoes"
}

test "Play doesn't run past an alarm that a change starts, in either tab, between its ticks" {
  both = [open_tab("/"), open_tab("/")]
  both[0].click("Freeze sensor A")
  both[0].click("Freeze sensor C")
  start_override(both[0], "heat", 100, 60)
  for tab in both { slide_to(tab, :monday, 11, 45) }
  both[0].click("Play")
  both[each(0, 1)].click("Repair sensor A")
  expect next_pause(both[0]) == "Monday 11:45, Tomatoes"
}

test "nothing can be changed in the week's last minute" {
  tab = open_tab("/")
  usable = css(".device button:not([disabled]), .voter button:not([disabled])")
  slide_to(tab, :sunday, 23, 58)
  start_override(tab, "heat", 100, 60)

  // That's four Overrides, a Cancel, a Jam, and two buttons for each sensor.
  expect tab.count(usable) == 12
  tab.click("+1 min")
  expect tab.count(usable) == 0 and tab.is_disabled("Change limits")
}

test "the chosen bay and each kind of change are saved at once, though the clock stands still" {
  set_time_limit(120s)
  tab = open_tab("/")
  tab.click(css(".tab-cucumbers"))
  expect_same_after_reload(tab)
  start_override(tab, "mist", 40, 90)
  expect_same_after_reload(tab)
  for button in [
    "Cancel mist override",
    "Jam vent",
    "Free vent",
    "Freeze sensor A",
    "Drift sensor C",
    "Repair sensor A",
  ] {
    tab.click(button)
    expect_same_after_reload(tab)
  }
}

fn expect_same_after_reload(tab: BrowserTab) {
  before = tab.screen()
  tab.reload()
  expect tab.screen() == before
}

test "a reload brings back the same week, with its later changes" {
  tab = open_tab("/")
  tab.click(css(".tab-lettuce"))
  tab.click("Freeze sensor A")
  start_override(tab, "heat", 40, 90)
  slide_to(tab, :monday, 13, 0)
  tab.click("Jam vent")
  slide_to(tab, :monday, 12, 0)
  before = tab.screen()
  tab.reload()
  expect tab.screen() == before and text_of(tab, ".override span") == "Override: 40%, 30 min left"
  tab.click("+1 h")
  expect tab.is_visible("Free vent")
}

test "an experiment and a fresh start are saved too" {
  tab = open_tab("/")
  tab.click("Jam a vent before the frost")
  tab.reload()
  expect time_shown(tab) == "Monday 15:00" and tab.is_visible("Free vent")
  tab.click("Start over")
  tab.reload()
  slide_to(tab, :monday, 15, 0)
  expect tab.is_visible("Jam vent")
}

test "an experiment that's tried twice is saved once" {
  tab = open_tab("/")
  for _ in 0..2 {
    tab.click("Fool the vote")
    tab.click("Pause")
  }

  tab.reload()
  slide_to(tab, :monday, 13, 0)
  tab.click("Jam vent")
  expect tab.is_visible("Drop 2 later changes?")
}

// The text is written out, so that this fails if the format ever changes.
test "an acknowledgment is read from today's save, and from an old one" {
  tab = open_tab("/")
  tab.store_file(
    "greenhouse-actions/first",
    `{"order":1,"action":{"minute":693,"crop":"tomatoes","change":{"alarms":{"acknowledge":["left_out",693]}}}}`.bytes,
  )
  tab.store(
    :local,
    "greenhouse",
    `{"actions":[{"minute":5111,"crop":"lettuce","change":{"alarms":{"acknowledge":["hot",5111]}}}]}`,
  )
  tab.reload()
  expect warnings(tab).is_empty()
  slide_to(tab, :monday, 12, 0)
  expect text_of(tab, ".alarm b, .alarm .state")
    == "Tomatoes: sensor left out | Quiet until Mon 15:33"
  slide_to(tab, :thursday, 14, 0)
  expect text_of(tab, ".alarm b, .alarm .state") == "Lettuce: too hot | Quiet until Thu 17:11"
}

test "a week that was saved with no bookmark opens where it was left" {
  tab = open_blank_tab()
  tab.store(
    :local,
    "greenhouse",
    `{"now":90,"crop":"lettuce","actions":[{"minute":80,"crop":"lettuce","change":"jam"}]}`,
  )
  tab.visit("/")
  expect time_shown(tab) == "Monday 01:30" and tab.is_visible("Free vent")
  expect warnings(tab).is_empty()
}

test "a week that was saved before the mist had a least run plays out with one" {
  tab = open_blank_tab()
  tab.store(
    :local,
    "greenhouse",
    `{"now":6345,"crop":"tomatoes","actions":[{"minute":5040,"crop":"tomatoes","change":"jam"}]}`,
  )
  tab.visit("/")
  expect time_shown(tab) == "Friday 09:45" and text_of(tab, ".device-mist .level") == "20%"
}

test "a save that's damaged from outside doesn't empty the week that's open" {
  tab = open_tab("/")
  tab.click("Jam vent")
  tab.store(:local, "greenhouse", "nonsense")
  expect tab.is_visible("Free vent") and warnings(tab).is_empty()
}

test "a damaged save opens a fresh week, with a message that stays" {
  tab = open_tab("/")
  for damaged in ["nonsense", "", "null", `{"now": 99999, "crop": "lettuce"}`] {
    tab.store(:local, "greenhouse", damaged)
    tab.store(:local, "greenhouse-bookmark", damaged)
    tab.reload()
    wait(1m)
    expect time_shown(tab) == "Monday 11:00" and warnings(tab) == [refusal]
  }

  tab.click("Jam vent")
  tab.reload()
  expect tab.is_visible("Free vent") and warnings(tab).is_empty()
}

test "a change that can't be read is reported at once, and the others are kept" {
  tab = open_tab("/")
  tab.click("Jam vent")
  tab.store_file("greenhouse-actions/damaged", "nonsense".bytes)
  expect warnings(tab) == [partial_loss]
  tab.reload()
  expect tab.is_visible("Free vent") and warnings(tab) == [partial_loss]
  tab.click("Freeze sensor A")
  tab.reload()
  expect tab.is_visible("Free vent") and warnings(tab).is_empty()
}

test "an old save's changes come before new ones, and can be dropped as they can" {
  set_time_limit(120s)
  (tab, other) = (open_tab("/"), open_tab("/"))
  jam = Event { minute: 660, crop: :tomatoes, change: :jam }
  tab.store(:local, "greenhouse", json.encode(OldSave {
    actions: [jam, Event { ..heating, minute: 700 }],
  }))

  tab.click("Free vent")
  tab.click("Drop and continue")
  expect other.is_visible("Jam vent")
  expect saved_changes(720) == [
    "Mon 11:00 Tomatoes: The vent motor jammed.",
    "Mon 11:00 Tomatoes: The vent motor was serviced.",
  ]
  other.click("Start over")
  other.click("Start fresh")
  expect saved_changes(720).is_empty()
}

test "a change that can't be saved is reported, and outlasts another tab's" {
  (tab, other) = (open_tab("/"), open_tab("/"))
  tab.set_storage_full(true)
  tab.click("Jam vent")
  expect warnings(tab) == ["Your changes couldn't be saved on this device."]
  tab.set_storage_full(false)
  other.click("Freeze sensor A")
  expect tab.is_visible("Free vent") and tab.is_visible("Repair sensor A")
}

test "a first visit has no message, and nor has a sound save, even with a damaged bookmark" {
  tab = open_tab("/")
  expect warnings(tab).is_empty()
  tab.click("Jam vent")
  tab.store(:local, "greenhouse-bookmark", "nonsense")
  tab.reload()
  expect tab.is_visible("Free vent") and warnings(tab).is_empty()
}

const heating = Event {
  minute: 660,
  crop: :tomatoes,
  change: :override(:heat, Override { level: 35, until: 720 }),
}

test "a saved override whose level is out of range isn't run" {
  (tab, store) = (open_tab("/"), each(Store.old_save, :records))
  for (level, shown) in [("100", "100%"), ("101", "Off"), ("-1", "Off")] {
    store_altered(tab, store, heating, "35", level)
    expect text_of(tab, ".device-heat .level") == shown
    expect warnings(tab).join(" | ") == if shown == "Off" { refusal } else { "" }
  }
}

test "a saved override that would end after the week isn't run" {
  (tab, store) = (open_tab("/"), each(Store.old_save, :records))
  for (until, shown) in [("10079", "35%"), ("10080", "Off"), ("10800", "Off")] {
    store_altered(tab, store, heating, "720", until)
    expect text_of(tab, ".device-heat .level") == shown
    expect warnings(tab).join(" | ") == if shown == "Off" { refusal } else { "" }
  }
}

test "an override that was saved at version 1 still runs, if it ends within the week" {
  tab = open_tab("/")
  saved = `{"actions":[{"minute":660,"crop":"tomatoes","change":{"override":["heat",{"level":35,"until":720}]}}]}`
  for (until, shown) in [("720", "Override: 35%, 1 h left"), ("10800", "")] {
    tab.store(:local, "greenhouse", saved.replace("720", until))
    tab.reload()
    expect text_of(tab, ".override span") == shown
  }
}

test "two tabs share their changes but not their clocks, and the last clock to move is saved" {
  (first, second) = (open_tab("/"), open_tab("/"))
  first.click("+1 h")
  first.click("Play")
  second.click("Jam vent")
  wait(1050ms)
  first.click("Pause")
  expect time_shown(first) == "Monday 13:00" and first.is_visible("Free vent")
  expect time_shown(second) == "Monday 11:00" and second.is_visible("Free vent")
  third = open_tab("/")
  expect time_shown(third) == "Monday 13:00" and third.is_visible("Free vent")
}

test "looking at a bay in one tab doesn't erase a change that was made in another" {
  (first, second) = (open_tab("/"), open_tab("/"))
  first.click("Jam vent")
  second.click(css(".tab-lettuce"))
  first.reload()
  first.click(css(".tab-tomatoes"))
  expect first.is_visible("Free vent")
}

type TabStep = change | look | step | play | reload

// A page is too slow to open for 200 generated inputs, so this draws its own steps.
test "whatever two tabs do, a change is lost only when the grower agrees to drop it" {
  set_time_limit(120s)
  var rng = random.new(each(1, 2, 3, 4, 5, 6))
  both = [open_tab("/"), open_tab("/")]
  var kept = List<(Int, Text)>()
  for tab in both { slide_to(tab, :monday, 0, 0) }
  for i in 0..16 {
    tab = both[rng.below(2)]
    match TabStep.all[rng.below(TabStep.all.size)] {
      :change => {
        now = tab.value("Time in the week").to_int() else panic("the slider has no minute")
        start_override(tab, "shade", 5 * i, 1)
        later = kept.count(((minute, _)) => minute > now)
        expect tab.is_visible("Drop and continue") == (later > 0)
        if later > 0 {
          expect tab.is_visible("Drop {later.with_noun("later change", "later changes")}?")
          tab.click("Keep this week")
          expect saved_changes(clock.hour).map(change => Text(change.cut_text(": ").1 else ""))
            == kept.map(change => change.1)
          start_override(tab, "shade", 5 * i, 1)
          tab.click("Drop and continue")
        }

        kept.retain(((minute, _)) => minute <= now)
        kept.push((now, "Shade overridden to {5 * i}% until {clock.stamp(now + 1)}."))
      }
      :look => tab.click(css(if i % 2 == 0 { ".tab-lettuce" } else { ".tab-seedlings" }))
      :step => tab.click("+1 min")
      :play => {
        tab.click("Play")
        wait(150ms)
        tab.click("Pause")
      }
      :reload => tab.reload()
    }
  }

  next_visit = open_tab("/")
  next_visit.click("+1 h")
  next_visit.type(css(".journal input[type=search]"), "overridden")
  wait(1s)
  expect text_of(next_visit, ".entry") == kept.reversed().map(change => change.1).join(" | ")
}

test "the page fits a phone, a tablet and a small laptop" {
  tab = open_tab("/")
  for width in [360, 768, 1024] {
    tab.resize(width, 800)
    expect not tab.overflows_horizontally(css("html"))
  }
}

test "clicking about at random breaks nothing" {
  set_time_limit(120s)
  open_tab("/").run_random_steps(60)
}
