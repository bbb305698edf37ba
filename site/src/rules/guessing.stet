// When the controller is guessing, and the alert that says so.
import ../clock { Minute }
import ../control/crops { Crop }
import ../control/voting { Sensor }
import ../journal
import ../week { Week }
import ./history { bay_at, memory_is_the_bays_own }
import ./overrides { free_device_obeys }
import ./raising { guessing_alarm_is_the_alert }
import ./ringing { ringing_starts_when_due }
import ./vote { readings_at, vote_at }

// Whether the sensor has counted, and read just what it does now, at every minute from `from` on.
spec fn is_still_since(week: Week, crop: Crop, sensor: Sensor, from: Int, now: Int) -> Bool {
  require 0 <= now <= week.now

  from >= 0 and every minute in from..=now {
    vote_at(week, crop, minute).left_out != sensor
      and readings_at(week, crop, minute).from(sensor) == readings_at(week, crop, now).from(sensor)
  }
}

internal spec fn guesses_at(week: Week, crop: Crop, minute: Int) -> Bool {
  require minute <= week.now

  minute >= 0 and bay_at(week, crop, minute).decision.situation.is_guessing()
}

// The controller is guessing just when its vote is split, or two sensors have counted and stood
// still from 60 minutes ago until now. Only an override can then run the mist.
pub proof fn two_still_readings_are_a_guess(week: Week, crop: Crop, minute: Minute) {
  spec bay = bay_at(week, crop, minute)
  spec two_are_still = any one: Sensor {
    any other: Sensor {
      one != other
        and is_still_since(week, crop, one, minute - 60, minute)
        and is_still_since(week, crop, other, minute - 60, minute)
    }
  }

  require minute <= week.now

  claim guesses_at(week, crop, minute) == (bay.decision.situation.is_split or two_are_still)
  claim if guesses_at(week, crop, minute) and bay.override_of(:mist) is none {
    bay.running.mist == 0
  }

  streak_is_true(week, crop, :a, minute, 60)
  streak_is_true(week, crop, :b, minute, 60)
  streak_is_true(week, crop, :c, minute, 60)
  free_device_obeys(week, crop, :mist, minute)
}

proof fn streak_is_true(week: Week, crop: Crop, sensor: Sensor, minute: Minute, length: Int) {
  spec streak = bay_at(week, crop, minute).decision.stillness.streak(sensor)

  require minute <= week.now and 0 <= length <= 60

  claim (streak is some(found) and found.minutes >= length)
    == is_still_since(week, crop, sensor, minute - length, minute)

  memory_is_the_bays_own(week, crop, minute)
  if minute > 0 and length > 0 {
    memory_is_the_bays_own(week, crop, minute - 1)
    streak_is_true(week, crop, sensor, minute - 1, length - 1)
  }
}

// A bay's alert stands from its first guess until 30 minutes after the guessing stops, which is
// the minute after its last guess.
pub proof fn guess_alert_stands_for_half_an_hour(week: Week, crop: Crop, minute: Minute) {
  require minute <= week.now

  claim bay_at(week, crop, minute).has_guess_alert()
    == any earlier in minute - 30..=minute { guesses_at(week, crop, earlier) }

  wait_is_true(week, crop, minute, 30)
}

internal proof fn wait_is_true(week: Week, crop: Crop, minute: Minute, length: Int) {
  spec alert = bay_at(week, crop, minute).decision.guess_alert

  require minute <= week.now and 0 <= length <= 30

  claim (alert == :guessing or (alert is :clearing(minutes_gone) and minutes_gone < length))
    == any earlier in minute - length..=minute { guesses_at(week, crop, earlier) }

  memory_is_the_bays_own(week, crop, minute)
  if minute > 0 and length > 0 { wait_is_true(week, crop, minute - 1, length - 1) }
}

// The controller never guesses in silence. The journal has an alert for the bay, from a minute
// since which the alert for guessing has stood without a break.
pub proof fn no_guess_is_silent(week: Week, crop: Crop, minute: Minute) {
  require minute <= week.now

  claim if guesses_at(week, crop, minute) or bay_at(week, crop, minute).has_guess_alert() {
    any raised in 0..=minute {
      journal.has_alert(week.entries_so_far(), crop, raised)
        and every later in raised..=minute { bay_at(week, crop, later).has_guess_alert() }
    }
  }

  if minute > 0 and bay_at(week, crop, minute - 1).has_guess_alert() {
    no_guess_is_silent(week, crop, minute - 1)
  } else if bay_at(week, crop, minute).has_guess_alert() {
    // A new alert is a new alarm, which starts ringing.
    guessing_alarm_is_the_alert(week, crop, minute)
    if minute > 0 { guessing_alarm_is_the_alert(week, crop, minute - 1) }

    ringing_starts_when_due(week, crop, :guessing, minute)
  }
}
