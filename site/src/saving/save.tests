import random
import test_tabs { BrowserTab, css, open_tab, wait }
import ../clock
import ../helpers { saved_changes, slide_to, start_override, text_of, time_shown, warnings }

with test_tabs

test "the chosen bay and each kind of change are saved at once, though the clock stands still" {
  set_time_limit(120s)
  tab = open_tab("/")
  tab.click(css(".tab-cucumbers"))
  expect_same_after_reload(tab)
  start_override(tab, "mist", 40, 90)
  expect_same_after_reload(tab)
  for button in [
    "Cancel mist override",
    "Jam vent",
    "Free vent",
    "Freeze sensor A",
    "Drift sensor C",
    "Repair sensor A",
  ] {
    tab.click(button)
    expect_same_after_reload(tab)
  }
}

fn expect_same_after_reload(tab: BrowserTab) {
  before = tab.screen()
  tab.reload()
  expect tab.screen() == before
}

test "a reload brings back the same week, with its later changes" {
  tab = open_tab("/")
  tab.click(css(".tab-lettuce"))
  tab.click("Freeze sensor A")
  start_override(tab, "heat", 40, 90)
  slide_to(tab, :monday, 13, 0)
  tab.click("Jam vent")
  slide_to(tab, :monday, 12, 0)
  before = tab.screen()
  tab.reload()
  expect tab.screen() == before and text_of(tab, ".override span") == "Override: 40%, 30 min left"
  tab.click("+1 h")
  expect tab.is_visible("Free vent")
}

test "an experiment and a fresh start are saved too" {
  tab = open_tab("/")
  tab.click("Jam a vent before the frost")
  tab.reload()
  expect time_shown(tab) == "Monday 15:00" and tab.is_visible("Free vent")
  tab.click("Start over")
  tab.reload()
  slide_to(tab, :monday, 15, 0)
  expect tab.is_visible("Jam vent")
}

test "an experiment that's tried twice is saved once" {
  tab = open_tab("/")
  for _ in 0..2 {
    tab.click("Fool the vote")
    tab.click("Pause")
  }

  tab.reload()
  slide_to(tab, :monday, 13, 0)
  tab.click("Jam vent")
  expect tab.is_visible("Drop 2 later changes?")
}

// The text is written out, so that this fails if the format ever changes.
test "an acknowledgment is read from today's save, and from an old one" {
  tab = open_tab("/")
  tab.store_file(
    "greenhouse-actions/first",
    `{"order":1,"action":{"minute":693,"crop":"tomatoes","change":{"alarms":{"acknowledge":["left_out",693]}}}}`.bytes,
  )
  tab.store(
    :local,
    "greenhouse",
    `{"actions":[{"minute":5111,"crop":"lettuce","change":{"alarms":{"acknowledge":["hot",5111]}}}]}`,
  )
  tab.reload()
  expect warnings(tab).is_empty()
  slide_to(tab, :monday, 12, 0)
  expect text_of(tab, ".alarm b, .alarm .state")
    == "Tomatoes: sensor left out | Quiet until Mon 15:33"
  slide_to(tab, :thursday, 14, 0)
  expect text_of(tab, ".alarm b, .alarm .state") == "Lettuce: too hot | Quiet until Thu 17:11"
}

test "a change that can't be saved is reported, and outlasts another tab's" {
  (tab, other) = (open_tab("/"), open_tab("/"))
  tab.set_storage_full(true)
  tab.click("Jam vent")
  expect warnings(tab) == ["Your changes couldn't be saved on this device."]
  tab.set_storage_full(false)
  other.click("Freeze sensor A")
  expect tab.is_visible("Free vent") and tab.is_visible("Repair sensor A")
}

test "two tabs share their changes but not their clocks, and the last clock to move is saved" {
  (first, second) = (open_tab("/"), open_tab("/"))
  first.click("+1 h")
  first.click("Play")
  second.click("Jam vent")
  wait(1050ms)
  first.click("Pause")
  expect time_shown(first) == "Monday 13:00" and first.is_visible("Free vent")
  expect time_shown(second) == "Monday 11:00" and second.is_visible("Free vent")
  third = open_tab("/")
  expect time_shown(third) == "Monday 13:00" and third.is_visible("Free vent")
}

test "looking at a bay in one tab doesn't erase a change that was made in another" {
  (first, second) = (open_tab("/"), open_tab("/"))
  first.click("Jam vent")
  second.click(css(".tab-lettuce"))
  first.reload()
  first.click(css(".tab-tomatoes"))
  expect first.is_visible("Free vent")
}

type TabStep = change | look | step | play | reload

// A page is too slow to open for 200 generated inputs, so this draws its own steps.
test "whatever two tabs do, a change is lost only when the grower agrees to drop it" {
  set_time_limit(120s)
  var rng = random.new(each(1, 2, 3, 4, 5, 6))
  both = [open_tab("/"), open_tab("/")]
  var kept = List<(Int, Text)>()
  for tab in both { slide_to(tab, :monday, 0, 0) }
  for i in 0..16 {
    tab = both[rng.below(2)]
    match TabStep.all[rng.below(TabStep.all.size)] {
      :change => {
        now = tab.value("Time in the week").to_int() else panic("the slider has no minute")
        start_override(tab, "shade", 5 * i, 1)
        later = kept.count(((minute, _)) => minute > now)
        expect tab.is_visible("Drop and continue") == (later > 0)
        if later > 0 {
          expect tab.is_visible("Drop {later.with_noun("later change", "later changes")}?")
          tab.click("Keep this week")
          expect saved_changes(clock.hour).map(change => Text(change.cut_text(": ").1 else ""))
            == kept.map(change => change.1)
          start_override(tab, "shade", 5 * i, 1)
          tab.click("Drop and continue")
        }

        kept.retain(((minute, _)) => minute <= now)
        kept.push((now, "Shade overridden to {5 * i}% until {clock.stamp(now + 1)}."))
      }
      :look => tab.click(css(if i % 2 == 0 { ".tab-lettuce" } else { ".tab-seedlings" }))
      :step => tab.click("+1 min")
      :play => {
        tab.click("Play")
        wait(150ms)
        tab.click("Pause")
      }
      :reload => tab.reload()
    }
  }

  next_visit = open_tab("/")
  next_visit.click("+1 h")
  next_visit.type(css(".journal input[type=search]"), "overridden")
  wait(1s)
  expect text_of(next_visit, ".entry") == kept.reversed().map(change => change.1).join(" | ")
}
