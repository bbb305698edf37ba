// Helpers that several files of tests share.
import test_tabs { BrowserTab, becomes_true, css }
import ./alarms/alarm { Trouble }
import ./alarms/limits { Limits }
import ./clock { Day }
import ./control/crops { Crop }
import ./week { Week }

pub fn text_of(tab: BrowserTab, selector: Str) -> Text { tab.texts(css(selector)).join(" | ") }

pub fn time_shown(tab: BrowserTab) -> Text { text_of(tab, ".clock") }

pub fn slide_to(tab: BrowserTab, day: Day, hours: Int, minutes: Int) {
  tab.type("Time in the week", "{clock.at(day, hours, minutes: minutes)}")
}

pub fn chosen_bay(tab: BrowserTab) -> Text { text_of(tab, "[role=tab][aria-selected=true] b") }

// Waits for Play to pause by itself, and says when and at which bay it did.
pub fn next_pause(tab: BrowserTab) -> Text {
  expect becomes_true(1m, () => tab.is_visible("Play"))
  "{time_shown(tab)}, {chosen_bay(tab)}"
}

pub fn start_override(tab: BrowserTab, device: Str, level: Int, minutes: Int) {
  tab.click("Override {device}")
  tab.type("Level", "{level}")
  tab.type("Minutes", "{minutes}")
  tab.click("Start override")
}

pub fn enter_limits(tab: BrowserTab, low: Str, high: Str) {
  tab.click("Change limits")
  tab.type("Low limit (°C)", low)
  tab.type("High limit (°C)", high)
  tab.press("enter")
}

pub fn set_limits(edit week: Week, crop: Crop, low: Int, high: Int) {
  week.act(crop, :alarms(:set_limits(Limits { low, high })))
}

pub fn acknowledge(edit week: Week, crop: Crop, trouble: Trouble) {
  raised = week.board_at(week.now).alarm(crop, trouble)?.raised else panic("no such alarm stands")
  week.act(crop, :alarms(:acknowledge(trouble, raised)))
}
