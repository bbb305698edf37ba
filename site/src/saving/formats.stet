// The forms in which a week is saved. It always plays out the same way, so the clock and the
// grower's actions are enough to bring all of it back.
import json { Json }
import ../clock { Minute }
import ../control/crops { Crop }
import ../world/greenhouse { Event }

// By now there's something on the charts, and a frozen sensor has been voted out.
pub const opening_minute: Minute = clock.at(:monday, 11)

// One action, saved under a key of its own, so that no tab ever writes over another's.
pub data SavedAction { order: Int, action: Event }
pub SavedAction is Json

// Every tab has to find the same order, so the keys settle a tie.
pub fn in_order(records: Map<Text, SavedAction>) -> List<Event> {
  records
    .map((key, saved) => (saved.order, key, saved.action))
    .sorted_by(((order, key, _)) => (order, key))
    .map(((_, _, action)) => action)
}

// The time puts a new action after those that its tab hasn't heard of. It comes after the rest even
// if the device's clock has been set back.
pub fn next_order(records: Map<Text, SavedAction>, now: Moment) -> Int {
  latest = records.map((_, saved) => saved.order).max() else return now.ms()
  max(now.ms(), latest + 1)
}

// The whole week, as older versions of the page saved it.
pub data OldSave { now: Minute = opening_minute, crop: Crop = :tomatoes, actions: List<Event> = [] }
pub OldSave is Json { is_saved = true }

// Where the grower last looked. A tab that's playing saves this ten times a second, so it has its
// own key.
pub data Bookmark { now: Minute, crop: Crop }
pub Bookmark is Json
