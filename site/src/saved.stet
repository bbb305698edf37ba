// What's kept across a reload. The week always plays out the same way, so the clock and the
// grower's actions are enough to bring all of it back.
import json { Json }
import ./clock { Minute }
import ./control/crops { Crop }
import ./world/greenhouse { Event }

// By now there's something on the charts, and a frozen sensor has been voted out.
pub const opening_minute: Minute = clock.at(:monday, 11)

// `now` and `crop` stand in while there's no Bookmark, which older versions of the page didn't
// save.
pub data Saved { now: Minute = opening_minute, crop: Crop = :tomatoes, actions: List<Event> = [] }
pub Saved is Json { is_saved = true }

// Where the grower last looked. A tab that's playing saves this ten times a second, so it has its
// own key, where it can't overwrite an action that another tab has just saved.
pub data Bookmark { now: Minute, crop: Crop }
pub Bookmark is Json
