// The rules that span several minutes, proved of any Week that the page could hold. Nothing here
// runs. The rules of a single minute are claims on Decision, Bay and Greenhouse.
import ./clock { Minute }
import ./control/controller { Memory }
import ./control/crops { Crop }
import ./control/voting { Readings, Sensor, Vote }
import ./week { Week, bay_carries_on, bay_starts_afresh }
import ./world/bay { Bay }

// The bay that the page shows for this minute and crop.
spec fn bay_at(week: Week, crop: Crop, minute: Int) -> Bay {
  require 0 <= minute <= week.now

  week.at(minute).bay(crop)
}

// What a bay's controller remembers is its own decision of the minute before.
pub proof fn memory_is_the_bays_own(week: Week, crop: Crop, minute: Minute) {
  spec decision = bay_at(week, crop, minute).decision

  require minute <= week.now

  claim if minute == 0 {
    decision.follows(Memory {})
  } else {
    decision.follows(bay_at(week, crop, minute - 1).decision.memory())
  }

  if minute == 0 { bay_starts_afresh(week, crop) } else { bay_carries_on(week, crop, minute) }
}

// A bay is flagged just when its leaves seem to be within 1 °C of the dew point, or it was flagged
// a minute ago and they're still within 2 °C. Its mist is then off.
pub proof fn flag_holds_until_the_margin_is_back(week: Week, crop: Crop, minute: Minute) {
  spec bay = bay_at(week, crop, minute)
  spec margin = bay.decision.situation.dew.leaf - bay.decision.situation.dew.dew_point
  spec was_flagged = minute > 0 and bay_at(week, crop, minute - 1).is_flagged()

  require minute <= week.now

  claim bay.is_flagged() == (margin <= 1.0 or (was_flagged and margin < 2.0))
  claim if bay.is_flagged() { bay.running.mist == 0 }

  memory_is_the_bays_own(week, crop, minute)
}

spec fn readings_at(week: Week, crop: Crop, minute: Int) -> Readings {
  require 0 <= minute <= week.now

  bay_at(week, crop, minute).decision.inputs.readings
}

spec fn vote_at(week: Week, crop: Crop, minute: Int) -> Vote {
  require 0 <= minute <= week.now

  bay_at(week, crop, minute).decision.vote
}

// For how many minutes in a row all three sensors have agreed, counting this one.
spec fn minutes_unanimous(week: Week, crop: Crop, minute: Int) -> Int {
  require -1 <= minute <= week.now

  if minute < 0 or not readings_at(week, crop, minute).are_unanimous() { return 0 }
  minutes_unanimous(week, crop, minute - 1) + 1
}

// A sensor is left out just when it's outvoted, or it was out a minute ago and is still on
// probation. That ends once all three have agreed for 60 minutes in a row, or another is outvoted.
pub proof fn probation_lasts_an_unbroken_hour(
  week: Week,
  crop: Crop,
  sensor: Sensor,
  minute: Minute,
) {
  spec readings = readings_at(week, crop, minute)
  spec vote = vote_at(week, crop, minute)
  spec was_out = minute > 0 and vote_at(week, crop, minute - 1).left_out == sensor

  require minute <= week.now

  claim (vote.left_out == sensor)
    == (readings.outvote(sensor)
      or (was_out and not readings.has_loser() and minutes_unanimous(week, crop, minute) < 60))

  // The page's countdown is worked out from this count.
  claim if vote.left_out == sensor {
    vote.minutes_agreeing == minutes_unanimous(week, crop, minute)
  }

  memory_is_the_bays_own(week, crop, minute)
  if minute > 0 {
    probation_lasts_an_unbroken_hour(week, crop, sensor, minute - 1)
  }
}
