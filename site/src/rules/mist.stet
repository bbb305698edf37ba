// The condensation flag, the mist's least run, and its wait after a guess.
import ../clock { Minute }
import ../control/controller { Memory }
import ../control/crops { Crop }
import ../control/equipment { PerDevice }
import ../control/plan { Choice, Plan }
import ../week { Week }
import ./guessing { guess_alert_stands_for_half_an_hour, guesses_at, wait_is_true }
import ./history { bay_at, memory_is_the_bays_own }
import ./overrides { free_device_obeys }
import ./raising { guessing_alarm_is_the_alert }

// A bay is flagged just when its leaves seem to be within 1 °C of the dew point, or it was flagged
// a minute ago and they're still within 2 °C. Its mist is then off.
pub proof fn flag_holds_until_the_margin_is_back(week: Week, crop: Crop, minute: Minute) {
  spec bay = bay_at(week, crop, minute)
  spec margin = bay.decision.situation.dew.leaf - bay.decision.situation.dew.dew_point
  spec was_flagged = minute > 0 and bay_at(week, crop, minute - 1).is_flagged()

  require minute <= week.now

  claim bay.is_flagged() == (margin <= 1.0 or (was_flagged and margin < 2.0))
  claim if bay.is_flagged() { bay.running.mist == 0 }

  memory_is_the_bays_own(week, crop, minute)
}

// The controller's own choices, which no override or lock has touched.
spec fn chosen_at(week: Week, crop: Crop, minute: Int) -> Plan {
  require minute <= week.now

  if minute < 0 { return Memory {}.wanted }
  bay_at(week, crop, minute).decision.wanted
}

// For how many minutes in a row the controller has chosen mist, counting this one.
spec fn minutes_misting(week: Week, crop: Crop, minute: Int) -> Int {
  require -1 <= minute <= week.now
  claim result >= 0

  if minute < 0 or chosen_at(week, crop, minute).mist.level == 0 { return 0 }
  minutes_misting(week, crop, minute - 1) + 1
}

// The mist follows the usual rules, to which mist that was finishing or waiting is off. But a run
// that they'd stop within 15 minutes is finished gently, and one that they'd start after a guess
// waits for the all clear. Each says when that ends.
pub proof fn mist_is_usual_unless_it_finishes_or_waits(week: Week, crop: Crop, minute: Minute) {
  spec bay = bay_at(week, crop, minute)
  spec earlier = chosen_at(week, crop, minute - 1)
  spec judged = if earlier.mist.reason is :finishing(_) | :waiting(_) {
    Choice {}
  } else {
    earlier.mist
  }

  spec so_far = minutes_misting(week, crop, minute - 1)
  spec mist = chosen_at(week, crop, minute).mist

  require minute <= week.now

  claim if plan.make(bay.decision.situation, PerDevice { ..earlier, mist: judged }) returns usual {
    if usual.mist.level == 0
        and 0 < so_far < 15
        and not (guesses_at(week, crop, minute) or bay.is_flagged()) {
      mist.level == min(20, earlier.mist.level)
        and mist.reason is :finishing(until)
        and until == minute - so_far + 15
    } else if usual.mist.level > 0 and bay.has_guess_alert() {
      mist.level == 0 and mist.reason is :waiting(_)
    } else {
      mist == usual.mist
    }
  }

  memory_is_the_bays_own(week, crop, minute)
  if minute > 0 { least_run_is_true(week, crop, minute - 1) }
}

proof fn least_run_is_true(week: Week, crop: Crop, minute: Minute) {
  spec decision = bay_at(week, crop, minute).decision

  require minute <= week.now

  claim if decision.wanted.mist.level > 0 {
    decision.least_run.until == minute - minutes_misting(week, crop, minute) + 16
  }

  memory_is_the_bays_own(week, crop, minute)
  if minute > 0 { least_run_is_true(week, crop, minute - 1) }
}

// Mist that the controller started doesn't stop within 15 minutes, unless there's a guess or a
// flag, or the grower has overridden it.
pub proof fn mist_runs_for_a_quarter_of_an_hour(week: Week, crop: Crop, minute: Minute) {
  spec bay = bay_at(week, crop, minute)

  require minute <= week.now and 0 < minutes_misting(week, crop, minute - 1) < 15

  claim if not (guesses_at(week, crop, minute) or bay.is_flagged()) {
    chosen_at(week, crop, minute).mist.level > 0
      and if bay.override_of(:mist) is none { bay.running.mist > 0 }
  }

  memory_is_the_bays_own(week, crop, minute)
  least_run_is_true(week, crop, minute - 1)
}

// Finishing never starts the mist, raises it, takes it past its 15th minute, or goes on through a
// guess or a flag.
pub proof fn finishing_adds_little_water(week: Week, crop: Crop, minute: Minute) {
  spec mist = chosen_at(week, crop, minute).mist

  require minute <= week.now and mist.reason is :finishing(_)

  claim 0 < mist.level <= 20 and mist.level <= chosen_at(week, crop, minute - 1).mist.level
  claim minutes_misting(week, crop, minute) <= 15
  claim not guesses_at(week, crop, minute) and not bay_at(week, crop, minute).is_flagged()

  memory_is_the_bays_own(week, crop, minute)
  if minute > 0 { least_run_is_true(week, crop, minute - 1) }
}

// Heat, vents and shade are the plan's, and would be the same whatever the mist had been doing.
pub proof fn least_run_changes_no_other_device(
  week: Week,
  crop: Crop,
  minute: Minute,
  mist: Choice,
) {
  spec situation = bay_at(week, crop, minute).decision.situation
  spec chosen = chosen_at(week, crop, minute)

  require minute <= week.now

  claim if plan.make(situation, PerDevice {
    ..chosen_at(week, crop, minute - 1),
    mist,
  }) returns usual {
    chosen.heat == usual.heat and chosen.vents == usual.vents and chosen.shade == usual.shade
  }

  memory_is_the_bays_own(week, crop, minute)
}

// The controller never chooses mist while the bay's alarm for guessing stands, ringing or not.
pub proof fn no_mist_under_the_guessing_alarm(week: Week, crop: Crop, minute: Minute) {
  spec bay = bay_at(week, crop, minute)

  require minute <= week.now and week.board_at(minute).alarm(crop, :guessing) is not none

  claim chosen_at(week, crop, minute).mist.level == 0
  claim if bay.override_of(:mist) is none { bay.running.mist == 0 }

  guessing_alarm_is_the_alert(week, crop, minute)
  free_device_obeys(week, crop, :mist, minute)
}

// Mist that's waiting gives the minute of the all clear, which is the 31st after the last guess.
pub proof fn wait_gives_its_end(week: Week, crop: Crop, minute: Minute, until: Int) {
  require minute <= week.now and chosen_at(week, crop, minute).mist.reason == :waiting(until)

  claim minute < until <= minute + 30 and guesses_at(week, crop, until - 31)
  claim every later in until - 30..=minute { not guesses_at(week, crop, later) }

  memory_is_the_bays_own(week, crop, minute)
  wait_is_true(week, crop, minute, minute + 31 - until)
  wait_is_true(week, crop, minute, minute + 30 - until)
}

// However the vote comes and goes, it can't work the pump in bursts. If the controller stops the
// mist within 15 minutes, and not for a flag, then it leaves it off for the next 30.
pub proof fn pump_rests_after_a_short_run(week: Week, crop: Crop, stop: Minute, minute: Minute) {
  require stop <= minute <= min(stop + 30, week.now) and not bay_at(week, crop, stop).is_flagged()
  require 0 < minutes_misting(week, crop, stop - 1) < 15 and minutes_misting(week, crop, stop) == 0

  claim chosen_at(week, crop, minute).mist.level == 0

  mist_runs_for_a_quarter_of_an_hour(week, crop, stop)
  guess_alert_stands_for_half_an_hour(week, crop, minute)
}
