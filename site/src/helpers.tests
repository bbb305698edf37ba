// Helpers that several files of tests share.
import test_tabs { BrowserTab, css }
import ./alarms/alarm { Trouble }
import ./alarms/limits { Limits }
import ./clock { Day }
import ./control/crops { Crop }
import ./week { Week }

pub fn text_of(tab: BrowserTab, selector: Str) -> Text { tab.texts(css(selector)).join(" | ") }

pub fn time_shown(tab: BrowserTab) -> Text { text_of(tab, ".clock") }

pub fn slide_to(tab: BrowserTab, day: Day, hours: Int, minutes: Int) {
  tab.type("Time in the week", "{clock.at(day, hours, minutes: minutes)}")
}

pub fn start_override(tab: BrowserTab, device: Str, level: Int, minutes: Int) {
  tab.click("Override {device}")
  tab.type("Level", "{level}")
  tab.type("Minutes", "{minutes}")
  tab.click("Start override")
}

pub fn set_limits(edit week: Week, crop: Crop, low: Int, high: Int) {
  week.act(crop, :alarms(:set_limits(Limits { low, high })))
}

pub fn acknowledge(edit week: Week, crop: Crop, trouble: Trouble) {
  raised = week.board_at(week.now).alarm(crop, trouble)?.raised else panic("no such alarm stands")
  week.act(crop, :alarms(:acknowledge(trouble, raised)))
}
