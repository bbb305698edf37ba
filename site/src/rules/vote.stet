// How long a sensor that's voted out stays out.
import ../clock { Minute }
import ../control/crops { Crop }
import ../control/voting { Readings, Sensor, Vote }
import ../week { Week }
import ./history { bay_at, memory_is_the_bays_own }

internal spec fn readings_at(week: Week, crop: Crop, minute: Int) -> Readings {
  require 0 <= minute <= week.now

  bay_at(week, crop, minute).decision.inputs.readings
}

internal spec fn vote_at(week: Week, crop: Crop, minute: Int) -> Vote {
  require 0 <= minute <= week.now

  bay_at(week, crop, minute).decision.vote
}

// For how many minutes in a row all three sensors have agreed, counting this one.
spec fn minutes_unanimous(week: Week, crop: Crop, minute: Int) -> Int {
  require -1 <= minute <= week.now

  if minute < 0 or not readings_at(week, crop, minute).are_unanimous() { return 0 }
  minutes_unanimous(week, crop, minute - 1) + 1
}

// A sensor is left out just when it's outvoted, or it was out a minute ago and is still on
// probation. That ends once all three have agreed for 60 minutes in a row, or another is outvoted.
pub proof fn probation_lasts_an_unbroken_hour(
  week: Week,
  crop: Crop,
  sensor: Sensor,
  minute: Minute,
) {
  spec readings = readings_at(week, crop, minute)
  spec vote = vote_at(week, crop, minute)
  spec was_out = minute > 0 and vote_at(week, crop, minute - 1).left_out == sensor

  require minute <= week.now

  claim (vote.left_out == sensor)
    == (readings.outvote(sensor)
      or (was_out and not readings.has_loser() and minutes_unanimous(week, crop, minute) < 60))

  // The page's countdown is worked out from this count.
  claim if vote.left_out == sensor {
    vote.minutes_agreeing == minutes_unanimous(week, crop, minute)
  }

  memory_is_the_bays_own(week, crop, minute)
  if minute > 0 {
    probation_lasts_an_unbroken_hour(week, crop, sensor, minute - 1)
  }
}
