// Helpers that several files of tests share.
import json
import test_tabs { BrowserTab, becomes_true, css, open_tab, role }
import ./alarms/alarm { Trouble }
import ./alarms/limits { Limits }
import ./clock { Day, Minute }
import ./control/crops { Crop }
import ./saving/formats { OldSave, SavedAction }
import ./journal { Entry }
import ./week { Week }
import ./world/greenhouse { Event }

pub fn text_of(tab: BrowserTab, selector: Str) -> Text { tab.texts(css(selector)).join(" | ") }

pub fn time_shown(tab: BrowserTab) -> Text { text_of(tab, ".clock") }

pub fn slide_to(tab: BrowserTab, day: Day, hours: Int, minutes: Int) {
  tab.type("Time in the week", "{clock.at(day, hours, minutes: minutes)}")
}

pub fn chosen_bay(tab: BrowserTab) -> Text { text_of(tab, "[role=tab][aria-selected=true] b") }

// Waits for Play to pause by itself, and says when and at which bay it did.
pub fn next_pause(tab: BrowserTab) -> Text {
  expect becomes_true(1m, () => tab.is_visible("Play"))
  "{time_shown(tab)}, {chosen_bay(tab)}"
}

pub fn start_override(tab: BrowserTab, device: Str, level: Int, minutes: Int) {
  tab.click("Override {device}")
  tab.type("Level", "{level}")
  tab.type("Minutes", "{minutes}")
  tab.click("Start override")
}

pub fn enter_limits(tab: BrowserTab, low: Str, high: Str) {
  tab.click("Change limits")
  tab.type("Low limit (°C)", low)
  tab.type("High limit (°C)", high)
  tab.press("enter")
}

// The grower's changes in this tab's journal, up to this minute and oldest first.
pub fn changes_shown(tab: BrowserTab, until: Minute) -> List<Text> {
  tab.type("Time in the week", "{until}")
  tab.click("Filter by Kind")
  tab.click(role(:checkbox, "You"))
  tab.texts(css(".journal td"))
    .chunks(4)
    .filter(cells => cells.size == 4)
    .map(cells => "{cells[0]} {cells[1]}: {cells[3]}")
    .reversed()
}

// Those that a new visit finds.
pub fn saved_changes(until: Minute) -> List<Text> {
  tab = open_tab("/")
  bookmark = tab.value("Time in the week")
  changes = changes_shown(tab, until)
  tab.type("Time in the week", bookmark)
  tab.close()
  changes
}

// Every toast and notice that's showing, whatever it says.
pub fn warnings(tab: BrowserTab) -> List<Text> {
  tab.texts(css(".toast, #notices > *")).map(text => text.replace(" ×", "").replace(" Dismiss", ""))
}

pub type Store = old_save | records

// Saves an action with a part of its text replaced, and reloads.
pub fn store_altered(tab: BrowserTab, store: Store, action: Event, part: Str, replacement: Str) {
  match store {
    :old_save => tab.store(
      :local,
      "greenhouse",
      json.encode(OldSave { actions: [action] }).replace(part, replacement),
    )
    :records => {
      text = json.encode(SavedAction { order: 1, action }).replace(part, replacement)
      tab.store_file("greenhouse-actions/altered", text.bytes)
    }
  }

  tab.reload()
}

pub fn set_limits(edit week: Week, crop: Crop, low: Int, high: Int) {
  week.act(crop, :alarms(:set_limits(Limits { low, high })))
}

pub fn acknowledge(edit week: Week, crop: Crop, trouble: Trouble) {
  raised = week.board_at(week.now).alarm(crop, trouble)?.raised else panic("no such alarm stands")
  week.act(crop, :alarms(:acknowledge(trouble, raised)))
}

const alarm_words: List<Text> = ["alarm", "limit", "Too ", "guessing", "left out"]

// The journal's entries about the alarms and their limits. An entry doesn't say what it's about, so
// this goes by its words.
pub fn entries_about_alarms(week: Week) -> List<Entry> {
  week.entries_so_far().filter(entry => alarm_words.any(words => entry.text.contains(words)))
}
