// What the other files here build on: how to find a bay's past, and that it carries on from that.
import ../clock { Minute }
import ../control/controller { Memory }
import ../control/crops { Crop }
import ../week { Week, events_at }
import ../world/bay { Bay, Setup }
import ../world/greenhouse { comes_from }

// The bay that the page shows for this minute and crop.
internal spec fn bay_at(week: Week, crop: Crop, minute: Int) -> Bay {
  require 0 <= minute <= week.now

  week.at(minute).bay(crop)
}

// What a bay's controller remembers is its own decision of the minute before.
pub proof fn memory_is_the_bays_own(week: Week, crop: Crop, minute: Minute) {
  spec decision = bay_at(week, crop, minute).decision

  require minute <= week.now

  claim if minute == 0 {
    decision.follows(Memory {})
  } else {
    decision.follows(bay_at(week, crop, minute - 1).decision.memory())
  }

  if minute == 0 { bay_starts_afresh(week, crop) } else { bay_carries_on(week, crop, minute) }
}

// Each bay starts afresh, and then carries on from itself.
internal proof fn bay_starts_afresh(week: Week, crop: Crop) {
  claim comes_from(week.at(0).bay(crop), Setup {}, Memory {}, events_at(0, week.actions))
}

internal proof fn bay_carries_on(week: Week, crop: Crop, minute: Minute) {
  spec before = week.at(minute - 1).bay(crop)
  spec events = events_at(minute, week.actions)

  require 0 < minute <= week.now

  claim comes_from(week.at(minute).bay(crop), before.setup, before.decision.memory(), events)
}
