// The rules of the alarms, proved of any Week that the page could hold. Nothing here runs.
import ./alarms/alarm { Alarm, Finding, Monitor, Request, Trouble }
import ./alarms/limits { Limits, first_limits }
import ./clock { Minute }
import ./control/crops { Crop }
import ./control/voting { Sensor }
import ./journal
import ./units { Tenths }
import ./week { Ring, Week, alarms_carry_on, requests_at }
import ./world/greenhouse { Event }

spec fn monitor_at(week: Week, crop: Crop, trouble: Trouble, minute: Int) -> Monitor {
  require minute <= week.now

  if minute < 0 { Monitor {} } else { week.board_at(minute).bay(crop).monitor(trouble) }
}

spec fn alarm_at(week: Week, crop: Crop, trouble: Trouble, minute: Int) -> Alarm? {
  require minute <= week.now

  if minute < 0 { none } else { week.board_at(minute).alarm(crop, trouble) }
}

spec fn limits_at(week: Week, crop: Crop, minute: Int) -> Limits {
  require minute <= week.now

  if minute < 0 { first_limits(crop) } else { week.board_at(minute).bay(crop).limits }
}

// The belief, or in a guess the coldest sensor for cold and the hottest for hot.
spec fn temperature_at(week: Week, crop: Crop, trouble: Trouble, minute: Int) -> Tenths {
  require 0 <= minute <= week.now

  bay = week.at(minute).bay(crop)
  if not bay.decision.situation.is_guessing() { return bay.belief().temperature }

  (a, b, c) =
    (bay.reading(:a).temperature, bay.reading(:b).temperature, bay.reading(:c).temperature)
  if trouble == :cold { min(min(a, b), c) } else { max(max(a, b), c) }
}

// Whether this minute is too cold, or too hot, by its own limits.
spec fn is_bad(week: Week, crop: Crop, trouble: Trouble, minute: Int) -> Bool {
  require minute <= week.now

  if minute < 0 { return false }
  (tenths, set) = (temperature_at(week, crop, trouble, minute).units, limits_at(week, crop, minute))
  (trouble == :cold and tenths < set.low * 10) or (trouble == :hot and tenths > set.high * 10)
}

spec fn is_much_worse(week: Week, crop: Crop, trouble: Trouble, since: Int, minute: Int) -> Bool {
  require 0 <= since <= week.now and 0 <= minute <= week.now

  rise = temperature_at(week, crop, trouble, minute) - temperature_at(week, crop, trouble, since)
  (trouble == :cold and rise <= -3.0) or (trouble == :hot and rise >= 3.0)
}

// A bay's limits are the last that were set in this minute, or else those of the minute before.
pub proof fn limits_count_from_their_minute(week: Week, crop: Crop, minute: Minute) {
  spec settings =
    requests_at(minute, crop, week.actions).filter(request => request is :set_limits(_))

  require minute <= week.now

  claim limits_at(week, crop, minute) == match settings.last() {
    some(:set_limits(latest)) => latest
    else => limits_at(week, crop, minute - 1)
  }

  alarms_carry_on(week, crop, minute)
}

// An alarm for cold or heat stands just when the last 15 minutes were all bad, or it stood a minute
// ago and one of the last 30 was.
pub proof fn fifteen_bad_minutes_raise_an_alarm(
  week: Week,
  crop: Crop,
  trouble: Trouble,
  minute: Minute,
) {
  spec stood = alarm_at(week, crop, trouble, minute - 1) is not none
  spec all_bad = every earlier in minute - 14..=minute { is_bad(week, crop, trouble, earlier) }
  spec any_bad = any earlier in minute - 29..=minute { is_bad(week, crop, trouble, earlier) }

  require minute <= week.now and trouble is :cold | :hot

  claim (alarm_at(week, crop, trouble, minute) is not none) == (all_bad or (stood and any_bad))

  alarms_carry_on(week, crop, minute)
  minutes_toward_are_true(week, crop, trouble, minute, 15)
  minutes_within_are_true(week, crop, trouble, minute, 30)
}

pub proof fn guessing_alarm_is_the_alert(week: Week, crop: Crop, minute: Minute) {
  require minute <= week.now

  claim (alarm_at(week, crop, :guessing, minute) is not none)
    == week.at(minute).bay(crop).has_guess_alert()

  alarms_carry_on(week, crop, minute)
}

spec fn has_sensor_out(week: Week, crop: Crop, minute: Int) -> Bool {
  require minute <= week.now

  minute >= 0 and week.at(minute).bay(crop).decision.vote.left_out is not none
}

// The alarm for a sensor stands just when the bay has had one out in each of the last 240 minutes.
pub proof fn four_hours_out_raise_an_alarm(week: Week, crop: Crop, minute: Minute) {
  require minute <= week.now

  claim (alarm_at(week, crop, :left_out, minute) is not none)
    == every earlier in minute - 239..=minute { has_sensor_out(week, crop, earlier) }

  alarms_carry_on(week, crop, minute)
  minutes_toward_are_true(week, crop, :left_out, minute, 240)
}

// A bay never has a sensor left out for four hours without an alarm, whichever sensors they are.
pub proof fn no_sensor_stays_out_in_silence(week: Week, crop: Crop, minute: Minute) {
  require minute <= week.now
  require every earlier in minute - 239..=minute { has_sensor_out(week, crop, earlier) }

  claim any trouble: Trouble { alarm_at(week, crop, trouble, minute) is not none }

  four_hours_out_raise_an_alarm(week, crop, minute)
}

// A standing alarm is ringing, unless the grower acknowledged it less than 4 hours ago, and none of
// its kind in its bay has cleared since the raising that they acknowledged.
pub proof fn only_its_own_acknowledgment_quiets_an_alarm(
  week: Week,
  crop: Crop,
  trouble: Trouble,
  minute: Minute,
) {
  require minute <= week.now

  claim if alarm_at(week, crop, trouble, minute) is some(standing) and not standing.is_ringing() {
    standing.quiet is some(quiet)
      and quiet.since <= minute < quiet.since + 240
      and any action in week.actions {
        action.minute == quiet.since
          and action.crop == crop
          and action.change is :alarms(:acknowledge(which, raised))
          and which == trouble
          and has_not_cleared(week, crop, trouble, min(raised, quiet.since), minute)
      }
  }

  quiet_is_true(week, crop, trouble, minute)
  quiet_has_its_action(week, crop, trouble, minute)
  last_cleared_is_true(week, crop, trouble, minute)
}

spec fn has_not_cleared(week: Week, crop: Crop, trouble: Trouble, after: Int, minute: Int) -> Bool {
  require minute <= week.now

  every later in after + 1..=minute {
    alarm_at(week, crop, trouble, later - 1) is none
      or alarm_at(week, crop, trouble, later) is not none
  }
}

// Acknowledging the alarm that the board shows does quiet it.
pub proof fn acknowledging_quiets_an_alarm(
  week: Week,
  crop: Crop,
  trouble: Trouble,
  minute: Minute,
) {
  require minute <= week.now

  claim if alarm_at(week, crop, trouble, minute) is some(standing) and standing.is_ringing() {
    not week.actions.has(Event {
      minute,
      crop,
      change: :alarms(:acknowledge(trouble, standing.raised)),
    })
  }

  quiet_is_true(week, crop, trouble, minute)
  requests_arrive(week.actions, crop, minute)
}

// An alarm starts ringing just when it's raised, or has been quiet for 4 hours, or is 3 °C worse
// than when it was acknowledged. The journal then has an alert, and Week.play_on stops there.
pub proof fn ringing_starts_when_due(week: Week, crop: Crop, trouble: Trouble, minute: Minute) {
  spec before = alarm_at(week, crop, trouble, minute - 1)
  spec now = alarm_at(week, crop, trouble, minute)
  spec starts = week.has_ring(Ring { minute, crop, trouble })

  require minute <= week.now

  claim starts
    == (now is not none
      and (before is none
        or (before?.quiet is some(quiet)
          and (minute == quiet.since + 240
            or is_much_worse(week, crop, trouble, quiet.since, minute)))))

  // No alarm comes to be ringing in any other way, unnoticed.
  claim if now is some(standing) and standing.is_ringing() {
    starts or (before is some(earlier) and earlier.is_ringing())
  }

  claim if starts { journal.has_alert(week.entries_so_far(), crop, minute) }

  monitor_carries_on(week, crop, trouble, minute)
  if minute > 0 { quiet_is_true(week, crop, trouble, minute - 1) }
}

// The rest of this file only helps to prove the rules above, and doesn't change what they say.

proof fn monitor_carries_on(week: Week, crop: Crop, trouble: Trouble, minute: Minute) {
  spec before = monitor_at(week, crop, trouble, minute - 1)
  spec requests = requests_at(minute, crop, week.actions)
  spec finding = Finding {
    minute,
    crop,
    trouble,
    stands: alarm_at(week, crop, trouble, minute) is not none,
    temperature: if trouble is :cold | :hot { some(temperature_at(week, crop, trouble, minute)) } else { none },
  }

  require minute <= week.now

  claim requests_at(minute, crop, week.actions) returns _
  claim before.next(finding, requests) returns _
  claim identical(monitor_at(week, crop, trouble, minute), before.next(finding, requests))

  alarms_carry_on(week, crop, minute)
}

// Whether this minute counts toward raising the alarm.
spec fn counts_toward(week: Week, crop: Crop, trouble: Trouble, minute: Int) -> Bool {
  require minute <= week.now

  if trouble == :left_out { has_sensor_out(week, crop, minute) } else { is_bad(week, crop, trouble, minute) }
}

proof fn minutes_toward_are_true(week: Week, crop: Crop, trouble: Trouble, minute: Minute, length: Int) {
  spec watches = week.board_at(minute).bay(crop)
  spec count = match trouble {
    :cold => watches.cold.minutes_beyond
    :hot => watches.hot.minutes_beyond
    else => watches.left_out.minutes_out
  }

  require minute <= week.now and length >= 1 and trouble != :guessing

  claim count >= 0
  claim (count >= length)
    == every earlier in minute + 1 - length..=minute { counts_toward(week, crop, trouble, earlier) }

  alarms_carry_on(week, crop, minute)
  if minute > 0 { minutes_toward_are_true(week, crop, trouble, minute - 1, max(1, length - 1)) }
}

proof fn minutes_within_are_true(week: Week, crop: Crop, trouble: Trouble, minute: Minute, length: Int) {
  spec watches = week.board_at(minute).bay(crop)
  spec watch = if trouble == :cold { watches.cold } else { watches.hot }

  require minute <= week.now and length >= 1 and trouble is :cold | :hot

  claim 0 <= watch.minutes_within <= minute + 1
  claim watch.monitor.alarm is none or watch.minutes_within <= minute
  claim (watch.minutes_within < min(length, minute + 1))
    == any earlier in minute + 1 - length..=minute { is_bad(week, crop, trouble, earlier) }

  alarms_carry_on(week, crop, minute)
  if minute > 0 { minutes_within_are_true(week, crop, trouble, minute - 1, max(1, length - 1)) }
}

proof fn quiet_is_true(week: Week, crop: Crop, trouble: Trouble, minute: Minute) {
  spec monitor = monitor_at(week, crop, trouble, minute)

  require minute <= week.now

  claim monitor.last_cleared <= minute
  claim if monitor.alarm is some(standing) {
    standing.trouble == trouble
      and monitor.last_cleared <= standing.raised <= standing.rang <= minute
  }

  claim if monitor.alarm?.quiet is some(quiet) {
    monitor.last_cleared <= quiet.since <= minute < quiet.since + 240
      and if trouble is :cold | :hot { quiet.temperature == temperature_at(week, crop, trouble, quiet.since) }
  }

  monitor_carries_on(week, crop, trouble, minute)
  if minute > 0 { quiet_is_true(week, crop, trouble, minute - 1) }
}

proof fn quiet_has_its_action(week: Week, crop: Crop, trouble: Trouble, minute: Minute) {
  spec monitor = monitor_at(week, crop, trouble, minute)

  require minute <= week.now

  claim if monitor.alarm?.quiet is some(quiet) {
    any action in week.actions {
      action.minute == quiet.since
        and action.crop == crop
        and action.change is :alarms(:acknowledge(which, raised))
        and which == trouble
        and raised >= monitor.last_cleared
    }
  }

  monitor_carries_on(week, crop, trouble, minute)
  if minute > 0 { quiet_has_its_action(week, crop, trouble, minute - 1) }
}

proof fn last_cleared_is_true(week: Week, crop: Crop, trouble: Trouble, minute: Minute) {
  require minute <= week.now

  claim has_not_cleared(
    week,
    crop,
    trouble,
    monitor_at(week, crop, trouble, minute).last_cleared,
    minute,
  )

  monitor_carries_on(week, crop, trouble, minute)
  if minute > 0 { last_cleared_is_true(week, crop, trouble, minute - 1) }
}

proof fn requests_arrive(actions: [Event], crop: Crop, minute: Minute) {
  claim every request: Request {
    requests_at(minute, crop, actions).has(request)
      == actions.has(Event { minute, crop, change: :alarms(request) })
  }
}
