// What the grower is told of a save that can't be read, and what becomes of it.
import json
import random
import test_tabs { BrowserTab, css, open_blank_tab, open_tab, wait }
import ../clock
import ../control/overrides { Override }
import ../world/greenhouse { Event }
import ./formats { SavedAction }
import ../helpers {
  Store, changes_shown, chosen_bay, enter_limits, saved_changes, slide_to, store_altered, text_of,
  time_shown, warnings,
}

with test_tabs

const refusal = "Your saved week couldn't be read, so this is a fresh one, without your changes."

const partial_loss = "Some of your saved changes couldn't be read, so this week is without them."

const out_of_range = `{"actions":[{"minute":660,"crop":"tomatoes","change":{"override":["heat",{"level":35,"until":10800}]}}]}`

const jam = "Mon 11:00 Tomatoes: The vent motor jammed."
const freeze = "Mon 11:00 Tomatoes: Sensor A froze. The controller isn't told."
const tuesday = clock.at(:tuesday, 0)

fn open_with(old_save: Str) -> BrowserTab {
  tab = open_blank_tab()
  tab.store(:local, "greenhouse", old_save)
  tab.visit("/")
  tab
}

test "a first visit has no message, and nor has a sound save, even with a damaged bookmark" {
  tab = open_tab("/")
  expect warnings(tab).is_empty()
  tab.click("Jam vent")
  tab.store(:local, "greenhouse-bookmark", "nonsense")
  tab.reload()
  expect tab.is_visible("Free vent") and warnings(tab).is_empty()
}

test "a damaged save opens a fresh week, with a message that stays" {
  tab = open_tab("/")
  for damaged in ["nonsense", "", "null", `{"now": 99999, "crop": "lettuce"}`] {
    tab.store(:local, "greenhouse", damaged)
    tab.store(:local, "greenhouse-bookmark", damaged)
    tab.reload()
    wait(1m)
    expect time_shown(tab) == "Monday 11:00" and warnings(tab) == [refusal]
  }

  tab.click("Jam vent")
  tab.reload()
  expect tab.is_visible("Free vent") and warnings(tab).is_empty()
}

test "a change that can't be read is reported at once, and the others are kept" {
  tab = open_tab("/")
  tab.click("Jam vent")
  tab.store_file("greenhouse-actions/damaged", "nonsense".bytes)
  expect warnings(tab) == [partial_loss]
  tab.reload()
  expect tab.is_visible("Free vent") and warnings(tab) == [partial_loss]
  tab.click("Freeze sensor A")
  tab.reload()
  expect tab.is_visible("Free vent") and warnings(tab).is_empty()
}

test "a save that's damaged from outside doesn't empty the week that's open" {
  tab = open_tab("/")
  tab.click("Jam vent")
  tab.store(:local, "greenhouse", "nonsense")
  expect tab.is_visible("Free vent") and warnings(tab).is_empty()
}

const heating = Event {
  minute: 660,
  crop: :tomatoes,
  change: :override(:heat, Override { level: 35, until: 720 }),
}

test "a saved override whose level is out of range isn't run" {
  (tab, store) = (open_tab("/"), each(Store.old_save, :records))
  for (level, shown) in [("100", "100%"), ("101", "Off"), ("-1", "Off")] {
    store_altered(tab, store, heating, "35", level)
    expect text_of(tab, ".device-heat .level") == shown
    expect warnings(tab).join(" | ") == if shown == "Off" { refusal } else { "" }
  }
}

test "a saved override that would end after the week isn't run" {
  (tab, store) = (open_tab("/"), each(Store.old_save, :records))
  for (until, shown) in [("10079", "35%"), ("10080", "Off"), ("10800", "Off")] {
    store_altered(tab, store, heating, "720", until)
    expect text_of(tab, ".device-heat .level") == shown
    expect warnings(tab).join(" | ") == if shown == "Off" { refusal } else { "" }
  }
}

test "a change clears away an old save that can't be read" {
  tab = open_with("nonsense")
  expect warnings(tab) == [refusal]
  tab.click("Jam vent")
  for _ in 0..2 {
    tab.reload()
    expect tab.is_visible("Free vent") and warnings(tab).is_empty()
  }
}

test "a fresh start clears away an old save with a change that's out of range" {
  tab = open_with(out_of_range)
  expect warnings(tab) == [refusal]
  tab.click("Start over")
  tab.reload()
  expect time_shown(tab) == "Monday 11:00" and warnings(tab).is_empty()
  expect saved_changes(tuesday).is_empty()
}

test "an experiment clears it away too" {
  tab = open_with(out_of_range)
  tab.click("Fool the vote")
  tab.reload()
  expect text_of(tab, ".voter .badge") == "Frozen | Frozen | Working" and warnings(tab).is_empty()
}

test "dismissing the warning, moving the clock and choosing a bay don't, but acknowledging does" {
  tab = open_with("nonsense")
  tab.click("Dismiss")
  expect warnings(tab).is_empty()
  tab.click("+1 h")
  tab.click(css(".tab-lettuce"))
  tab.reload()
  expect time_shown(tab) == "Monday 12:00" and chosen_bay(tab) == "Lettuce"
  expect warnings(tab) == [refusal]

  tab.click(css("button", text: "Acknowledge"))
  tab.reload()
  expect text_of(tab, ".alarm .state") == "Quiet until Mon 16:00" and warnings(tab).is_empty()
}

test "clearing away an old save keeps the changes that could be read" {
  tab = open_tab("/")
  tab.click("Jam vent")
  tab.store(:local, "greenhouse", "nonsense")
  tab.reload()
  expect tab.is_visible("Free vent") and warnings(tab) == [partial_loss]
  tab.click("Freeze sensor A")
  tab.reload()
  expect warnings(tab).is_empty() and saved_changes(tuesday) == [jam, freeze]
}

test "damage to both versions' saves gets one warning, and setting limits clears it all away" {
  tab = open_with("nonsense")
  tab.store_file("greenhouse-actions/damaged", "nonsense".bytes)
  tab.reload()
  expect warnings(tab) == [refusal]
  enter_limits(tab, "10", "30")
  tab.reload()
  expect tab.is_visible("Too cold below 10 °C, and too hot above 30 °C.")
  expect warnings(tab).is_empty()
}

test "an old save that's damaged while it's on show is kept by the next change" {
  tab = open_with(`{"actions":[{"minute":660,"crop":"tomatoes","change":"jam"}]}`)
  expect tab.is_visible("Free vent")
  tab.store(:local, "greenhouse", "nonsense")
  tab.click("Freeze sensor A")
  tab.reload()
  expect warnings(tab).is_empty() and saved_changes(tuesday) == [jam, freeze]
}

// The tests below try each way to save, at Monday 12:00, when the tomatoes have an alarm ringing.
type Way = jam | freeze | limits | acknowledgment | fresh_start | experiment

const sound_old_save = `{"now":720,"actions":[{"minute":600,"crop":"lettuce","change":"jam"},{"minute":780,"crop":"lettuce","change":"unjam"}]}`

const earlier_old_change = "Mon 10:00 Lettuce: The vent motor jammed."
const later_old_change = "Mon 13:00 Lettuce: The vent motor was serviced."

// Agrees to any question, and returns the changes that the week should then have.
fn save_by(tab: BrowserTab, way: Way, earlier: List<Text>, later: List<Text>) -> List<Text> {
  match way {
    :jam => {
      tab.click("+1 h")
      tab.click("Jam vent")
      earlier + later + ["Mon 13:00 Tomatoes: The vent motor jammed."]
    }
    :freeze => {
      tab.click("Freeze sensor A")
      if not later.is_empty() { tab.click("Drop and continue") }
      earlier + ["Mon 12:00 Tomatoes: Sensor A froze. The controller isn't told."]
    }
    :limits => {
      enter_limits(tab, "10", "30")
      earlier + ["Mon 12:00 Tomatoes: The alarm limits were set to 10 and 30 °C."] + later
    }
    :acknowledgment => {
      tab.click(css("button", text: "Acknowledge"))
      earlier + ["Mon 12:00 Tomatoes: The sensor alarm was acknowledged."] + later
    }
    :fresh_start => {
      tab.click("Start over")
      tab.click("Start fresh")
      []
    }
    :experiment => {
      tab.click("Jam a vent before the frost")
      tab.click("Start fresh")
      tab.click("Pause")
      ["Mon 15:00 Seedlings: The vent motor jammed."]
    }
  }
}

fn expect_after_reload(tab: BrowserTab, changes: List<Text>) {
  tab.reload()
  expect warnings(tab).is_empty()
  expect changes_shown(tab, clock.at(:monday, 15)) == changes
}

type Damaged = old_save | record | both

test "after a warning, each way to save ends it, and keeps all that could be read" {
  set_time_limit(120s)
  (damaged, way) = (each(Damaged.all), each(Way.all))
  tab = open_with(sound_old_save)
  slide_to(tab, :monday, 11, 0)
  enter_limits(tab, "12", "28")
  tab.click("+1 h")
  if damaged != :record { tab.store(:local, "greenhouse", "nonsense") }
  if damaged != :old_save {
    tab.store_file("greenhouse-actions/damaged", "nonsense".bytes)
  }

  tab.reload()
  expect warnings(tab) == [partial_loss]

  newer = "Mon 11:00 Tomatoes: The alarm limits were set to 12 and 28 °C."
  changes = if damaged == :record {
    save_by(tab, way, [earlier_old_change, newer], [later_old_change])
  } else {
    save_by(tab, way, [newer], [])
  }

  expect_after_reload(tab, changes)
}

// A tab that the browser has frozen doesn't hear of what's written meanwhile.
type Damage = garbled | garbled_unheard | removed

test "however an old save is damaged while it's on show, each way to save loses only what's agreed" {
  set_time_limit(120s)
  (damage, way) = (each(Damage.all), each(Way.all))
  tab = open_with(sound_old_save)
  match damage {
    :garbled => tab.store(:local, "greenhouse", out_of_range)
    :garbled_unheard => tab.store(:local, "greenhouse", "nonsense", is_heard: false)
    :removed => tab.store(:local, "greenhouse", none)
  }

  expect_after_reload(tab, save_by(tab, way, [earlier_old_change], [later_old_change]))
}

test "clearing away doesn't write over an old save that's sound again, even unheard" {
  tab = open_with("nonsense")
  tab.store(:local, "greenhouse", sound_old_save, is_heard: false)
  tab.click("Freeze sensor A")
  expect_after_reload(tab, [earlier_old_change, freeze, later_old_change])
}

test "one tab's change ends a warning that another gave" {
  (tab, other) = (open_tab("/"), open_tab("/"))
  tab.store(:local, "greenhouse", "nonsense")
  other.reload()
  expect warnings(other) == [refusal]
  tab.click("Jam vent")
  expect_after_reload(other, [jam])
}

test "a tab that has an old save on show doesn't undo a warned tab's fresh start" {
  set_time_limit(120s)
  tab = open_with(sound_old_save)
  tab.store(:local, "greenhouse", "nonsense")
  other = open_tab("/")
  expect warnings(other) == [refusal]
  other.click("Start over")
  expect_after_reload(tab, save_by(tab, :freeze, [], []))
}

test "if there's no room to keep a damaged old save, a later change does, or the next visit warns" {
  set_time_limit(120s)
  tab = open_with(sound_old_save)
  tab.store(:local, "greenhouse", "nonsense")
  tab.set_storage_full(true)
  tab.click("Freeze sensor A")
  tab.click("Drop and continue")
  tab.set_storage_full(false)
  if each(true, false) {
    frozen = "Mon 12:00 Tomatoes: Sensor A froze. The controller isn't told."
    expect_after_reload(
      tab,
      save_by(tab, each(Way.limits, :fresh_start), [earlier_old_change, frozen], []),
    )
  } else {
    tab.reload()
    expect warnings(tab).count(text => text.contains("couldn't be read")) == 1
  }
}

test "a change that's damaged after an earlier warning gets its own" {
  tab = open_tab("/")
  jammed = SavedAction { order: 1, action: Event { minute: 660, crop: :tomatoes, change: :jam } }
  tab.store_file("greenhouse-actions/jam", json.encode(jammed).bytes)
  tab.store_file("greenhouse-actions/damaged", "nonsense".bytes)
  tab.click("Dismiss")
  expect tab.is_visible("Free vent") and warnings(tab).is_empty()
  tab.store_file("greenhouse-actions/jam", "nonsense".bytes)
  expect tab.is_visible("Jam vent") and warnings(tab) == [refusal]
}

type Step = damage | change | reload

// A page is too slow to open for 200 generated inputs, so this draws its own steps.
test "there's one warning for each new damage and each visit that finds some, and no other" {
  set_time_limit(120s)
  var rng = random.new(each(1, 2, 3))
  var has_damage = false
  tab = open_tab("/")
  for i in 0..12 {
    is_due = match Step.all[rng.below(Step.all.size)] {
      :damage => {
        tab.store_file("greenhouse-actions/damaged-{i}", "nonsense".bytes)
        has_damage = true
        true
      }
      :change => {
        tab.click(if tab.is_visible("Jam vent") { "Jam vent" } else { "Free vent" })
        has_damage = false
        false
      }
      :reload => {
        tab.reload()
        has_damage
      }
    }

    expect warnings(tab).size == if is_due { 1 } else { 0 }
    if is_due { tab.click("Dismiss") }
  }
}
