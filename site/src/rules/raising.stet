// When each kind of alarm stands.
import ../alarms/alarm { Alarm, Trouble }
import ../alarms/board { BayAlarms }
import ../alarms/limits { Limits, first_limits }
import ../clock { Minute }
import ../control/crops { Crop }
import ../units { Tenths }
import ../week { Week, requests_at }

internal spec fn alarm_at(week: Week, crop: Crop, trouble: Trouble, minute: Int) -> Alarm? {
  require minute <= week.now

  if minute < 0 { none } else { week.board_at(minute).alarm(crop, trouble) }
}

spec fn limits_at(week: Week, crop: Crop, minute: Int) -> Limits {
  require minute <= week.now

  if minute < 0 { first_limits(crop) } else { week.board_at(minute).bay(crop).limits }
}

// A bay's limits are the last that were set in this minute, or else those of the minute before.
pub proof fn limits_count_from_their_minute(week: Week, crop: Crop, minute: Minute) {
  spec settings =
    requests_at(minute, crop, week.actions).filter(request => request is :set_limits(_))

  require minute <= week.now

  claim limits_at(week, crop, minute) == match settings.last() {
    some(:set_limits(latest)) => latest
    else => limits_at(week, crop, minute - 1)
  }

  alarms_carry_on(week, crop, minute)
}

internal proof fn alarms_carry_on(week: Week, crop: Crop, minute: Minute) {
  require minute <= week.now

  claim requests_at(minute, crop, week.actions) returns _
  claim week.board_at(minute)
    .bay(crop)
    .follows(
      if minute == 0 { BayAlarms(crop) } else { week.board_at(minute - 1).bay(crop) },
      minute,
      week.at(minute).bay(crop).decision,
      requests_at(minute, crop, week.actions),
    )
}

// The belief, or in a guess the coldest sensor for cold and the hottest for hot.
internal spec fn temperature_at(week: Week, crop: Crop, trouble: Trouble, minute: Int) -> Tenths {
  require 0 <= minute <= week.now

  bay = week.at(minute).bay(crop)
  if not bay.decision.situation.is_guessing() { return bay.belief().temperature }

  (a, b, c) =
    (bay.reading(:a).temperature, bay.reading(:b).temperature, bay.reading(:c).temperature)
  if trouble == :cold { min(min(a, b), c) } else { max(max(a, b), c) }
}

// Whether this minute is too cold, or too hot, by its own limits.
spec fn is_bad(week: Week, crop: Crop, trouble: Trouble, minute: Int) -> Bool {
  require minute <= week.now

  if minute < 0 { return false }
  (tenths, set) = (temperature_at(week, crop, trouble, minute).units, limits_at(week, crop, minute))
  (trouble == :cold and tenths < set.low * 10) or (trouble == :hot and tenths > set.high * 10)
}

// An alarm for cold or heat stands just when the last 15 minutes were all bad, or it stood a minute
// ago and one of the last 30 was.
pub proof fn fifteen_bad_minutes_raise_an_alarm(
  week: Week,
  crop: Crop,
  trouble: Trouble,
  minute: Minute,
) {
  spec stood = alarm_at(week, crop, trouble, minute - 1) is not none
  spec all_bad = every earlier in minute - 14..=minute { is_bad(week, crop, trouble, earlier) }
  spec any_bad = any earlier in minute - 29..=minute { is_bad(week, crop, trouble, earlier) }

  require minute <= week.now and trouble is :cold | :hot

  claim (alarm_at(week, crop, trouble, minute) is not none) == (all_bad or (stood and any_bad))

  alarms_carry_on(week, crop, minute)
  minutes_toward_are_true(week, crop, trouble, minute, 15)
  minutes_within_are_true(week, crop, trouble, minute, 30)
}

proof fn minutes_within_are_true(
  week: Week,
  crop: Crop,
  trouble: Trouble,
  minute: Minute,
  length: Int,
) {
  spec watches = week.board_at(minute).bay(crop)
  spec watch = if trouble == :cold { watches.cold } else { watches.hot }

  require minute <= week.now and length >= 1 and trouble is :cold | :hot

  claim 0 <= watch.minutes_within <= minute + 1
  claim watch.monitor.alarm is none or watch.minutes_within <= minute
  claim (watch.minutes_within < min(length, minute + 1))
    == any earlier in minute + 1 - length..=minute { is_bad(week, crop, trouble, earlier) }

  alarms_carry_on(week, crop, minute)
  if minute > 0 {
    minutes_within_are_true(week, crop, trouble, minute - 1, max(1, length - 1))
  }
}

spec fn has_sensor_out(week: Week, crop: Crop, minute: Int) -> Bool {
  require minute <= week.now

  minute >= 0 and week.at(minute).bay(crop).decision.vote.left_out is not none
}

// The alarm for a sensor stands just when the bay has had one out in each of the last 240 minutes.
pub proof fn four_hours_out_raise_an_alarm(week: Week, crop: Crop, minute: Minute) {
  require minute <= week.now

  claim (alarm_at(week, crop, :left_out, minute) is not none)
    == every earlier in minute - 239..=minute { has_sensor_out(week, crop, earlier) }

  alarms_carry_on(week, crop, minute)
  minutes_toward_are_true(week, crop, :left_out, minute, 240)
}

// Whether this minute counts toward raising the alarm.
spec fn counts_toward(week: Week, crop: Crop, trouble: Trouble, minute: Int) -> Bool {
  require minute <= week.now

  if trouble == :left_out {
    has_sensor_out(week, crop, minute)
  } else {
    is_bad(week, crop, trouble, minute)
  }
}

proof fn minutes_toward_are_true(
  week: Week,
  crop: Crop,
  trouble: Trouble,
  minute: Minute,
  length: Int,
) {
  spec watches = week.board_at(minute).bay(crop)
  spec count = match trouble {
    :cold => watches.cold.minutes_beyond
    :hot => watches.hot.minutes_beyond
    else => watches.left_out.minutes_out
  }

  require minute <= week.now and length >= 1 and trouble != :guessing

  claim count >= 0
  claim (count >= length)
    == every earlier in minute + 1 - length..=minute { counts_toward(week, crop, trouble, earlier) }

  alarms_carry_on(week, crop, minute)
  if minute > 0 {
    minutes_toward_are_true(week, crop, trouble, minute - 1, max(1, length - 1))
  }
}

pub proof fn guessing_alarm_is_the_alert(week: Week, crop: Crop, minute: Minute) {
  require minute <= week.now

  claim (alarm_at(week, crop, :guessing, minute) is not none)
    == week.at(minute).bay(crop).has_guess_alert()

  alarms_carry_on(week, crop, minute)
}
