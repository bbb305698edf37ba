// Helpers for the page tests.
import test_tabs { BrowserTab, css }
import ./clock { Day }

pub fn text_of(tab: BrowserTab, selector: Str) -> Text { tab.texts(css(selector)).join(" | ") }

pub fn time_shown(tab: BrowserTab) -> Text { text_of(tab, ".clock") }

pub fn slide_to(tab: BrowserTab, day: Day, hours: Int, minutes: Int) {
  tab.type("Time in the week", "{clock.at(day, hours, minutes: minutes)}")
}

pub fn start_override(tab: BrowserTab, device: Str, level: Int, minutes: Int) {
  tab.click("Override {device}")
  tab.type("Level", "{level}")
  tab.type("Minutes", "{minutes}")
  tab.click("Start override")
}
