// When an alarm that stands is ringing, and what quiets it.
import ../alarms/alarm { Finding, Monitor, Request, Trouble, next_monitor }
import ../clock { Minute }
import ../control/crops { Crop }
import ../journal
import ../week { Ring, Week, requests_at }
import ../world/greenhouse { Event }
import ./raising { alarm_at, alarms_carry_on, temperature_at }

spec fn monitor_at(week: Week, crop: Crop, trouble: Trouble, minute: Int) -> Monitor {
  require minute <= week.now

  if minute < 0 { Monitor {} } else { week.board_at(minute).bay(crop).monitor(trouble) }
}

spec fn is_much_worse(week: Week, crop: Crop, trouble: Trouble, since: Int, minute: Int) -> Bool {
  require 0 <= since <= week.now and 0 <= minute <= week.now

  rise = temperature_at(week, crop, trouble, minute) - temperature_at(week, crop, trouble, since)
  (trouble == :cold and rise <= -3.0) or (trouble == :hot and rise >= 3.0)
}

// An alarm starts ringing just when it's raised, or has been quiet for 4 hours, or is 3 °C worse
// than when it was acknowledged. The journal then has an alert, and Week.play_on stops there.
pub proof fn ringing_starts_when_due(week: Week, crop: Crop, trouble: Trouble, minute: Minute) {
  spec before = alarm_at(week, crop, trouble, minute - 1)
  spec now = alarm_at(week, crop, trouble, minute)
  spec starts = week.has_ring(Ring { minute, crop, trouble })

  require minute <= week.now

  claim starts
    == (now is not none
      and (before is none
        or (before?.quiet is some(quiet)
          and (minute == quiet.since + 240
            or is_much_worse(week, crop, trouble, quiet.since, minute)))))

  // No alarm comes to be ringing in any other way, unnoticed.
  claim if now is some(standing) and standing.is_ringing() {
    starts or (before is some(earlier) and earlier.is_ringing())
  }

  claim if starts { journal.has_alert(week.entries_so_far(), crop, minute) }

  monitor_carries_on(week, crop, trouble, minute)
  if minute > 0 { quiet_is_true(week, crop, trouble, minute - 1) }
}

proof fn monitor_carries_on(week: Week, crop: Crop, trouble: Trouble, minute: Minute) {
  spec before = monitor_at(week, crop, trouble, minute - 1)
  spec requests = requests_at(minute, crop, week.actions)
  spec finding = Finding {
    minute,
    crop,
    trouble,
    stands: alarm_at(week, crop, trouble, minute) is not none,
    temperature: if trouble is :cold | :hot {
      some(temperature_at(week, crop, trouble, minute))
    } else {
      none
    },
  }

  require minute <= week.now

  claim requests_at(minute, crop, week.actions) returns _
  claim next_monitor(Frozen.of(before), finding, requests) returns _
  claim identical(
    monitor_at(week, crop, trouble, minute),
    next_monitor(Frozen.of(before), finding, requests).value,
  )

  alarms_carry_on(week, crop, minute)
}

proof fn quiet_is_true(week: Week, crop: Crop, trouble: Trouble, minute: Minute) {
  spec monitor = monitor_at(week, crop, trouble, minute)

  require minute <= week.now

  claim monitor.last_cleared <= minute
  claim if monitor.alarm is some(standing) {
    standing.trouble == trouble
      and monitor.last_cleared <= standing.raised <= standing.rang <= minute
  }

  claim if monitor.alarm?.quiet is some(quiet) {
    monitor.last_cleared <= quiet.since <= minute < quiet.since + 240
      and if trouble is :cold | :hot {
        quiet.temperature == temperature_at(week, crop, trouble, quiet.since)
      }
  }

  monitor_carries_on(week, crop, trouble, minute)
  if minute > 0 { quiet_is_true(week, crop, trouble, minute - 1) }
}

spec fn has_not_cleared(week: Week, crop: Crop, trouble: Trouble, after: Int, minute: Int) -> Bool {
  require minute <= week.now

  every later in after + 1..=minute {
    alarm_at(week, crop, trouble, later - 1) is none
      or alarm_at(week, crop, trouble, later) is not none
  }
}

// A standing alarm is ringing, unless the grower acknowledged it less than 4 hours ago, and none of
// its kind in its bay has cleared since the raising that they acknowledged.
pub proof fn only_its_own_acknowledgment_quiets_an_alarm(
  week: Week,
  crop: Crop,
  trouble: Trouble,
  minute: Minute,
) {
  require minute <= week.now

  claim if alarm_at(week, crop, trouble, minute) is some(standing) and not standing.is_ringing() {
    standing.quiet is some(quiet)
      and quiet.since <= minute < quiet.since + 240
      and any action in week.actions {
        action.minute == quiet.since
          and action.crop == crop
          and action.change is :alarms(:acknowledge(which, raised))
          and which == trouble
          and has_not_cleared(week, crop, trouble, min(raised, quiet.since), minute)
      }
  }

  quiet_is_true(week, crop, trouble, minute)
  quiet_has_its_action(week, crop, trouble, minute)
  last_cleared_is_true(week, crop, trouble, minute)
}

proof fn quiet_has_its_action(week: Week, crop: Crop, trouble: Trouble, minute: Minute) {
  spec monitor = monitor_at(week, crop, trouble, minute)

  require minute <= week.now

  claim if monitor.alarm?.quiet is some(quiet) {
    any action in week.actions {
      action.minute == quiet.since
        and action.crop == crop
        and action.change is :alarms(:acknowledge(which, raised))
        and which == trouble
        and raised >= monitor.last_cleared
    }
  }

  monitor_carries_on(week, crop, trouble, minute)
  if minute > 0 { quiet_has_its_action(week, crop, trouble, minute - 1) }
}

proof fn last_cleared_is_true(week: Week, crop: Crop, trouble: Trouble, minute: Minute) {
  require minute <= week.now

  claim has_not_cleared(
    week,
    crop,
    trouble,
    monitor_at(week, crop, trouble, minute).last_cleared,
    minute,
  )

  monitor_carries_on(week, crop, trouble, minute)
  if minute > 0 { last_cleared_is_true(week, crop, trouble, minute - 1) }
}

// Acknowledging the alarm that the board shows does quiet it.
pub proof fn acknowledging_quiets_an_alarm(
  week: Week,
  crop: Crop,
  trouble: Trouble,
  minute: Minute,
) {
  require minute <= week.now

  claim if alarm_at(week, crop, trouble, minute) is some(standing) and standing.is_ringing() {
    not week.actions.has(Event {
      minute,
      crop,
      change: :alarms(:acknowledge(trouble, standing.raised)),
    })
  }

  quiet_is_true(week, crop, trouble, minute)
  requests_arrive(week.actions, crop, minute)
}

proof fn requests_arrive(actions: [Event], crop: Crop, minute: Minute) {
  claim every request: Request {
    requests_at(minute, crop, actions).has(request)
      == actions.has(Event { minute, crop, change: :alarms(request) })
  }
}
