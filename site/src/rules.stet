// The rules that span several minutes, proved of any Week that the page could hold. Nothing here
// runs. The rules of a single minute are claims on Decision, Bay and Greenhouse.
import ./alarm_rules
import ./clock { Minute }
import ./control/controller { Memory }
import ./control/crops { Crop }
import ./control/equipment { Device, PerDevice }
import ./control/plan { Choice, Plan }
import ./control/voting { Readings, Sensor, Vote }
import ./journal
import ./week { Week, bay_carries_on, bay_starts_afresh, events_at }
import ./world/bay { Bay, Change, Setup, Truth }
import ./world/greenhouse { Event, changes_for, mishaps }

// The bay that the page shows for this minute and crop.
spec fn bay_at(week: Week, crop: Crop, minute: Int) -> Bay {
  require 0 <= minute <= week.now

  week.at(minute).bay(crop)
}

// What a bay's controller remembers is its own decision of the minute before.
pub proof fn memory_is_the_bays_own(week: Week, crop: Crop, minute: Minute) {
  spec decision = bay_at(week, crop, minute).decision

  require minute <= week.now

  claim if minute == 0 {
    decision.follows(Memory {})
  } else {
    decision.follows(bay_at(week, crop, minute - 1).decision.memory())
  }

  if minute == 0 { bay_starts_afresh(week, crop) } else { bay_carries_on(week, crop, minute) }
}

// A bay is flagged just when its leaves seem to be within 1 °C of the dew point, or it was flagged
// a minute ago and they're still within 2 °C. Its mist is then off.
pub proof fn flag_holds_until_the_margin_is_back(week: Week, crop: Crop, minute: Minute) {
  spec bay = bay_at(week, crop, minute)
  spec margin = bay.decision.situation.dew.leaf - bay.decision.situation.dew.dew_point
  spec was_flagged = minute > 0 and bay_at(week, crop, minute - 1).is_flagged()

  require minute <= week.now

  claim bay.is_flagged() == (margin <= 1.0 or (was_flagged and margin < 2.0))
  claim if bay.is_flagged() { bay.running.mist == 0 }

  memory_is_the_bays_own(week, crop, minute)
}

spec fn readings_at(week: Week, crop: Crop, minute: Int) -> Readings {
  require 0 <= minute <= week.now

  bay_at(week, crop, minute).decision.inputs.readings
}

spec fn vote_at(week: Week, crop: Crop, minute: Int) -> Vote {
  require 0 <= minute <= week.now

  bay_at(week, crop, minute).decision.vote
}

// For how many minutes in a row all three sensors have agreed, counting this one.
spec fn minutes_unanimous(week: Week, crop: Crop, minute: Int) -> Int {
  require -1 <= minute <= week.now

  if minute < 0 or not readings_at(week, crop, minute).are_unanimous() { return 0 }
  minutes_unanimous(week, crop, minute - 1) + 1
}

// A sensor is left out just when it's outvoted, or it was out a minute ago and is still on
// probation. That ends once all three have agreed for 60 minutes in a row, or another is outvoted.
pub proof fn probation_lasts_an_unbroken_hour(
  week: Week,
  crop: Crop,
  sensor: Sensor,
  minute: Minute,
) {
  spec readings = readings_at(week, crop, minute)
  spec vote = vote_at(week, crop, minute)
  spec was_out = minute > 0 and vote_at(week, crop, minute - 1).left_out == sensor

  require minute <= week.now

  claim (vote.left_out == sensor)
    == (readings.outvote(sensor)
      or (was_out and not readings.has_loser() and minutes_unanimous(week, crop, minute) < 60))

  // The page's countdown is worked out from this count.
  claim if vote.left_out == sensor {
    vote.minutes_agreeing == minutes_unanimous(week, crop, minute)
  }

  memory_is_the_bays_own(week, crop, minute)
  if minute > 0 {
    probation_lasts_an_unbroken_hour(week, crop, sensor, minute - 1)
  }
}

// Whether the sensor has counted, and read just what it does now, at every minute from `from` on.
spec fn is_still_since(week: Week, crop: Crop, sensor: Sensor, from: Int, now: Int) -> Bool {
  require 0 <= now <= week.now

  from >= 0 and every minute in from..=now {
    vote_at(week, crop, minute).left_out != sensor
      and readings_at(week, crop, minute).from(sensor) == readings_at(week, crop, now).from(sensor)
  }
}

spec fn guesses_at(week: Week, crop: Crop, minute: Int) -> Bool {
  require minute <= week.now

  minute >= 0 and bay_at(week, crop, minute).decision.situation.is_guessing()
}

// The controller is guessing just when its vote is split, or two sensors have counted and stood
// still from 60 minutes ago until now. Only an override can then run the mist.
pub proof fn two_still_readings_are_a_guess(week: Week, crop: Crop, minute: Minute) {
  spec bay = bay_at(week, crop, minute)
  spec two_are_still = any one: Sensor {
    any other: Sensor {
      one != other
        and is_still_since(week, crop, one, minute - 60, minute)
        and is_still_since(week, crop, other, minute - 60, minute)
    }
  }

  require minute <= week.now

  claim guesses_at(week, crop, minute) == (bay.decision.situation.is_split or two_are_still)
  claim if guesses_at(week, crop, minute) and bay.override_of(:mist) is none {
    bay.running.mist == 0
  }

  streak_is_true(week, crop, :a, minute, 60)
  streak_is_true(week, crop, :b, minute, 60)
  streak_is_true(week, crop, :c, minute, 60)
  free_device_obeys(week, crop, :mist, minute)
}

// A bay's alert stands from its first guess until 30 minutes after the guessing stops, which is
// the minute after its last guess.
pub proof fn guess_alert_stands_for_half_an_hour(week: Week, crop: Crop, minute: Minute) {
  require minute <= week.now

  claim bay_at(week, crop, minute).has_guess_alert()
    == any earlier in minute - 30..=minute { guesses_at(week, crop, earlier) }

  wait_is_true(week, crop, minute, 30)
}

// The controller never guesses in silence. The journal has an alert for the bay, from a minute
// since which the alert for guessing has stood without a break.
pub proof fn no_guess_is_silent(week: Week, crop: Crop, minute: Minute) {
  require minute <= week.now

  claim if guesses_at(week, crop, minute) or bay_at(week, crop, minute).has_guess_alert() {
    any raised in 0..=minute {
      journal.has_alert(week.entries_so_far(), crop, raised)
        and every later in raised..=minute { bay_at(week, crop, later).has_guess_alert() }
    }
  }

  if minute > 0 and bay_at(week, crop, minute - 1).has_guess_alert() {
    no_guess_is_silent(week, crop, minute - 1)
  } else if bay_at(week, crop, minute).has_guess_alert() {
    // A new alert is a new alarm, which starts ringing.
    alarm_rules.guessing_alarm_is_the_alert(week, crop, minute)
    if minute > 0 {
      alarm_rules.guessing_alarm_is_the_alert(week, crop, minute - 1)
    }

    alarm_rules.ringing_starts_when_due(week, crop, :guessing, minute)
  }
}

// The controller's own choices, which no override or lock has touched.
spec fn chosen_at(week: Week, crop: Crop, minute: Int) -> Plan {
  require minute <= week.now

  if minute < 0 { return Memory {}.wanted }
  bay_at(week, crop, minute).decision.wanted
}

// For how many minutes in a row the controller has chosen mist, counting this one.
spec fn minutes_misting(week: Week, crop: Crop, minute: Int) -> Int {
  require -1 <= minute <= week.now
  claim result >= 0

  if minute < 0 or chosen_at(week, crop, minute).mist.level == 0 { return 0 }
  minutes_misting(week, crop, minute - 1) + 1
}

// The controller never chooses mist while the bay's alarm for guessing stands, ringing or not.
pub proof fn no_mist_under_the_guessing_alarm(week: Week, crop: Crop, minute: Minute) {
  spec bay = bay_at(week, crop, minute)

  require minute <= week.now and week.board_at(minute).alarm(crop, :guessing) is not none

  claim chosen_at(week, crop, minute).mist.level == 0
  claim if bay.override_of(:mist) is none { bay.running.mist == 0 }

  alarm_rules.guessing_alarm_is_the_alert(week, crop, minute)
  free_device_obeys(week, crop, :mist, minute)
}

// Mist that's waiting gives the minute of the all clear, which is the 31st after the last guess.
pub proof fn wait_gives_its_end(week: Week, crop: Crop, minute: Minute, until: Int) {
  require minute <= week.now and chosen_at(week, crop, minute).mist.reason == :waiting(until)

  claim minute < until <= minute + 30 and guesses_at(week, crop, until - 31)
  claim every later in until - 30..=minute { not guesses_at(week, crop, later) }

  memory_is_the_bays_own(week, crop, minute)
  wait_is_true(week, crop, minute, minute + 31 - until)
  wait_is_true(week, crop, minute, minute + 30 - until)
}

// However the vote comes and goes, it can't work the pump in bursts. If the controller stops the
// mist within 15 minutes, and not for a flag, then it leaves it off for the next 30.
pub proof fn pump_rests_after_a_short_run(week: Week, crop: Crop, stop: Minute, minute: Minute) {
  require stop <= minute <= min(stop + 30, week.now) and not bay_at(week, crop, stop).is_flagged()
  require 0 < minutes_misting(week, crop, stop - 1) < 15 and minutes_misting(week, crop, stop) == 0

  claim chosen_at(week, crop, minute).mist.level == 0

  mist_runs_for_a_quarter_of_an_hour(week, crop, stop)
  guess_alert_stands_for_half_an_hour(week, crop, minute)
}

// Mist that the controller started doesn't stop within 15 minutes, unless there's a guess or a
// flag, or the grower has overridden it.
pub proof fn mist_runs_for_a_quarter_of_an_hour(week: Week, crop: Crop, minute: Minute) {
  spec bay = bay_at(week, crop, minute)

  require minute <= week.now and 0 < minutes_misting(week, crop, minute - 1) < 15

  claim if not (guesses_at(week, crop, minute) or bay.is_flagged()) {
    chosen_at(week, crop, minute).mist.level > 0
      and if bay.override_of(:mist) is none { bay.running.mist > 0 }
  }

  memory_is_the_bays_own(week, crop, minute)
  least_run_is_true(week, crop, minute - 1)
}

// The mist follows the usual rules, to which mist that was finishing or waiting is off. But a run
// that they'd stop within 15 minutes is finished gently, and one that they'd start after a guess
// waits for the all clear. Each says when that ends.
pub proof fn mist_is_usual_unless_it_finishes_or_waits(week: Week, crop: Crop, minute: Minute) {
  spec bay = bay_at(week, crop, minute)
  spec earlier = chosen_at(week, crop, minute - 1)
  spec judged = if earlier.mist.reason is :finishing(_) | :waiting(_) {
    Choice {}
  } else {
    earlier.mist
  }

  spec so_far = minutes_misting(week, crop, minute - 1)
  spec mist = chosen_at(week, crop, minute).mist

  require minute <= week.now

  claim if plan.make(bay.decision.situation, PerDevice { ..earlier, mist: judged }) returns usual {
    if usual.mist.level == 0
        and 0 < so_far < 15
        and not (guesses_at(week, crop, minute) or bay.is_flagged()) {
      mist.level == min(20, earlier.mist.level)
        and mist.reason is :finishing(until)
        and until == minute - so_far + 15
    } else if usual.mist.level > 0 and bay.has_guess_alert() {
      mist.level == 0 and mist.reason is :waiting(_)
    } else {
      mist == usual.mist
    }
  }

  memory_is_the_bays_own(week, crop, minute)
  if minute > 0 { least_run_is_true(week, crop, minute - 1) }
}

// Finishing never starts the mist, raises it, takes it past its 15th minute, or goes on through a
// guess or a flag.
pub proof fn finishing_adds_little_water(week: Week, crop: Crop, minute: Minute) {
  spec mist = chosen_at(week, crop, minute).mist

  require minute <= week.now and mist.reason is :finishing(_)

  claim 0 < mist.level <= 20 and mist.level <= chosen_at(week, crop, minute - 1).mist.level
  claim minutes_misting(week, crop, minute) <= 15
  claim not guesses_at(week, crop, minute) and not bay_at(week, crop, minute).is_flagged()

  memory_is_the_bays_own(week, crop, minute)
  if minute > 0 { least_run_is_true(week, crop, minute - 1) }
}

// Heat, vents and shade are the plan's, and would be the same whatever the mist had been doing.
pub proof fn least_run_changes_no_other_device(
  week: Week,
  crop: Crop,
  minute: Minute,
  mist: Choice,
) {
  spec situation = bay_at(week, crop, minute).decision.situation
  spec chosen = chosen_at(week, crop, minute)

  require minute <= week.now

  claim if plan.make(situation, PerDevice {
    ..chosen_at(week, crop, minute - 1),
    mist,
  }) returns usual {
    chosen.heat == usual.heat and chosen.vents == usual.vents and chosen.shade == usual.shade
  }

  memory_is_the_bays_own(week, crop, minute)
}

// Whether this action starts, replaces or cancels the override of one device in one bay.
spec fn concerns(action: Event, crop: Crop, device: Device) -> Bool {
  action.crop == crop and action.change.is_for(device)
}

// Whether the action at this place is the grower's last word on its device, as of this minute.
spec fn is_last_word(actions: [Event], place: Int, device: Device, minute: Int) -> Bool {
  action = actions.get(place) else return false
  action.change.is_for(device) and action.minute <= minute and every other_place, other in actions {
    if concerns(other, action.crop, device) and other.minute <= minute {
      other.minute < action.minute or (other.minute == action.minute and other_place <= place)
    }
  }
}

// Whether neither a lock nor a jam has hold of the device.
spec fn is_free(bay: Bay, device: Device) -> Bool {
  match device {
    :vents => bay.truth.outdoors.wind < 40 and not bay.is_jammed()
    :mist => not bay.is_flagged()
    :heat | :shade => true
  }
}

// An override runs from its first minute up to its stated one, and the controller then has the
// device back. Only replacing or canceling it changes that, whatever else is done in any bay.
pub proof fn override_runs_until_its_stated_minute(
  week: Week,
  place: Int,
  device: Device,
  minute: Minute,
) {
  spec action = week.actions[place]
  spec bay = bay_at(week, action.crop, minute)

  require minute <= week.now and is_last_word(week.actions, place, device, minute)

  claim if action.change is :override(_, override) and minute < override.until {
    bay.override_of(device) == override
      and if is_free(bay, device) { bay.running.get(device) == override.level }
  } else {
    is_the_controllers(bay, device)
  }

  last_word_is_kept(week, place, device, minute)
  free_device_obeys(week, action.crop, device, minute)
}

// No override reaches another bay or another device, or starts early.
pub proof fn untouched_device_is_the_controllers(
  week: Week,
  crop: Crop,
  device: Device,
  minute: Minute,
) {
  require minute <= week.now
  require every action in week.actions {
    action.minute > minute or not concerns(action, crop, device)
  }

  claim bay_at(week, crop, minute).setup.overrides.get(device) is none
  claim is_the_controllers(bay_at(week, crop, minute), device)

  override_carries_on(week, crop, device, minute)
  free_device_obeys(week, crop, device, minute)
  if minute > 0 {
    untouched_device_is_the_controllers(week, crop, device, minute - 1)
  }
}

spec fn is_the_controllers(bay: Bay, device: Device) -> Bool {
  bay.override_of(device) is none
    and if is_free(bay, device) {
      bay.running.get(device) == bay.decision.wanted.get(device).level
    }
}

// Whether the grower, or one of the week's mishaps, makes this change.
spec fn happens(week: Week, crop: Crop, minute: Minute, change: Change) -> Bool {
  event = Event { minute, crop, change }
  mishaps().has(event) or week.actions.has(event)
}

// A vent is jammed from a jam in its own bay until it's freed, and meanwhile only high wind moves
// it. If one minute has both a jam and a freeing, Bay.new claims that the last one counts.
pub proof fn jam_holds_until_freed(week: Week, crop: Crop, minute: Minute) {
  spec bay = bay_at(week, crop, minute)
  spec was_jammed = minute > 0 and bay_at(week, crop, minute - 1).is_jammed()
  spec jams = happens(week, crop, minute, :jam)
  spec is_freed = happens(week, crop, minute, :unjam)

  require minute <= week.now

  claim if not (jams and is_freed) { bay.is_jammed() == (jams or (was_jammed and not is_freed)) }
  claim if was_jammed and not is_freed {
    bay.running.vents
      == if bay.truth.outdoors.wind >= 40 {
        0
      } else {
        bay_at(week, crop, minute - 1).running.vents
      }
  }

  if minute == 0 { bay_starts_afresh(week, crop) } else { bay_carries_on(week, crop, minute) }
  change_arrives(week, bay.truth, :jam)
  change_arrives(week, bay.truth, :unjam)
  last_jam_counts(
    if minute == 0 { Setup {} } else { bay_at(week, crop, minute - 1).setup },
    changes_for(bay.truth, events_at(minute, week.actions)),
  )
}

// Whether the two bays' sensors give the same figures, and the grower has given the same orders.
spec fn look_alike(one: Bay, other: Bay) -> Bool {
  one.setup.overrides == other.setup.overrides and every sensor: Sensor {
    one.reading(sensor).temperature == other.reading(sensor).temperature
      and one.reading(sensor).humidity == other.reading(sensor).humidity
  }
}

// The controller is never told the truth. For as long as a bay has looked alike in two weeks, it
// decides alike, whatever the true climate is and whichever sensors or vents are faulty.
pub proof fn controller_is_blind_to_the_truth(one: Week, other: Week, crop: Crop, minute: Minute) {
  require minute <= one.now and minute <= other.now
  require every earlier in 0..=minute {
    look_alike(bay_at(one, crop, earlier), bay_at(other, crop, earlier))
  }

  claim identical(bay_at(one, crop, minute).decision, bay_at(other, crop, minute).decision)

  memory_is_the_bays_own(one, crop, minute)
  memory_is_the_bays_own(other, crop, minute)
  prove look_alike(bay_at(one, crop, minute), bay_at(other, crop, minute))
  told_alike(bay_at(one, crop, minute), bay_at(other, crop, minute))
  if minute > 0 {
    controller_is_blind_to_the_truth(one, other, crop, minute - 1)
  }
}

// The rest of this file only helps to prove the rules above, and doesn't change what they say.

proof fn streak_is_true(week: Week, crop: Crop, sensor: Sensor, minute: Minute, length: Int) {
  spec streak = bay_at(week, crop, minute).decision.stillness.streak(sensor)

  require minute <= week.now and 0 <= length <= 60

  claim (streak is some(found) and found.minutes >= length)
    == is_still_since(week, crop, sensor, minute - length, minute)

  memory_is_the_bays_own(week, crop, minute)
  if minute > 0 and length > 0 {
    memory_is_the_bays_own(week, crop, minute - 1)
    streak_is_true(week, crop, sensor, minute - 1, length - 1)
  }
}

proof fn wait_is_true(week: Week, crop: Crop, minute: Minute, length: Int) {
  spec alert = bay_at(week, crop, minute).decision.guess_alert

  require minute <= week.now and 0 <= length <= 30

  claim (alert == :guessing or (alert is :clearing(minutes_gone) and minutes_gone < length))
    == any earlier in minute - length..=minute { guesses_at(week, crop, earlier) }

  memory_is_the_bays_own(week, crop, minute)
  if minute > 0 and length > 0 { wait_is_true(week, crop, minute - 1, length - 1) }
}

proof fn least_run_is_true(week: Week, crop: Crop, minute: Minute) {
  spec decision = bay_at(week, crop, minute).decision

  require minute <= week.now

  claim if decision.wanted.mist.level > 0 {
    decision.least_run.until == minute - minutes_misting(week, crop, minute) + 16
  }

  memory_is_the_bays_own(week, crop, minute)
  if minute > 0 { least_run_is_true(week, crop, minute - 1) }
}

spec fn obeys(bay: Bay, device: Device) -> Bool {
  if is_free(bay, device) {
    bay.running.get(device)
      == (bay.override_of(device)?.level else bay.decision.wanted.get(device).level)
  }
}

proof fn free_device_obeys(week: Week, crop: Crop, device: Device, minute: Minute) {
  spec bay = bay_at(week, crop, minute)

  require minute <= week.now

  claim obeys(bay, device)

  memory_is_the_bays_own(week, crop, minute)
}

proof fn last_word_is_kept(week: Week, place: Int, device: Device, minute: Minute) {
  spec action = week.actions[place]
  spec bay = bay_at(week, action.crop, minute)

  require minute <= week.now and is_last_word(week.actions, place, device, minute)

  claim bay.setup.overrides.get(device)
    == if action.change is :override(_, override) { some(override) } else { none }

  if minute == action.minute {
    last_word_is_the_last_change(week.actions, place, device, bay.truth)
    if minute == 0 {
      bay_starts_afresh(week, action.crop)
    } else {
      bay_carries_on(week, action.crop, minute)
    }
  } else {
    last_word_is_kept(week, place, device, minute - 1)
    override_carries_on(week, action.crop, device, minute)
  }
}

proof fn last_word_is_the_last_change(actions: [Event], place: Int, device: Device, truth: Truth) {
  spec events = events_at(truth.minute, actions)

  require is_last_word(actions, place, device, truth.minute)
  require actions[place].minute == truth.minute and actions[place].crop == truth.crop

  claim changes_for(truth, events).filter(change => change.is_for(device)).last()
    == actions[place].change

  earlier = actions[..place]
  later = actions[place + 1..]
  prove identical(actions, earlier + [actions[place]] + later)
  prove identical(
    changes_for(truth, events)[..],
    own_changes(mishaps(), truth) + own_changes(actions, truth),
  )
  own_changes_join(earlier, [actions[place]], truth)
  own_changes_join(earlier + [actions[place]], later, truth)
  prove identical(own_changes([actions[place]], truth), [actions[place].change])
  prove every action in later {
    action.minute != truth.minute or not concerns(action, truth.crop, device)
  }

  prove every change in own_changes(later, truth) { not change.is_for(device) }
  last_of_its_kind(
    own_changes(mishaps(), truth) + own_changes(earlier, truth),
    actions[place].change,
    own_changes(later, truth),
    device,
  )
}

// The filters are those of events_at and changes_for.
spec fn own_changes(events: [Event], truth: Truth) -> [Change] {
  events
    .filter(event => event.minute == truth.minute)
    .filter(event => event.change is not :alarms(_))
    .filter(event => event.minute == truth.minute and event.crop == truth.crop)
    .map(event => event.change)
}

proof fn own_changes_join(one: [Event], other: [Event], truth: Truth) {
  claim identical(
    own_changes(one + other, truth),
    own_changes(one, truth) + own_changes(other, truth),
  )
}

proof fn last_of_its_kind(earlier: [Change], last: Change, later: [Change], device: Device) {
  require last.is_for(device) and every change in later { not change.is_for(device) }
  claim (earlier + [last] + later).filter(change => change.is_for(device)).last() == last
}

proof fn override_carries_on(week: Week, crop: Crop, device: Device, minute: Minute) {
  require minute <= week.now
  require every action in week.actions {
    action.minute != minute or not concerns(action, crop, device)
  }

  claim bay_at(week, crop, minute).setup.overrides.get(device)
    == if minute == 0 { none } else { bay_at(week, crop, minute - 1).setup.overrides.get(device) }

  if minute == 0 { bay_starts_afresh(week, crop) } else { bay_carries_on(week, crop, minute) }
  truth = bay_at(week, crop, minute).truth
  prove truth.minute == minute and truth.crop == crop
  no_change_arrives(week.actions, truth, device)
}

proof fn no_change_arrives(actions: [Event], truth: Truth, device: Device) {
  spec changes = changes_for(truth, events_at(truth.minute, actions))

  require every action in actions {
    action.minute != truth.minute or not concerns(action, truth.crop, device)
  }

  claim changes.filter(change => change.is_for(device)).is_empty()

  prove every mishap in mishaps() { not mishap.change.is_for(device) }
  prove every change in changes { not change.is_for(device) }
}

proof fn change_arrives(week: Week, truth: Truth, change: Change) {
  require change is not :alarms(_)
  claim changes_for(truth, events_at(truth.minute, week.actions)).has(change)
    == happens(week, truth.crop, truth.minute, change)
}

proof fn last_jam_counts(setup: Setup, changes: [Change]) {
  claim if not (changes.has(:jam) and changes.has(:unjam)) {
    setup.is_jammed_after(changes)
      == (changes.has(:jam) or (setup.jammed_at is not none and not changes.has(:unjam)))
  }
}

proof fn told_alike(one: Bay, other: Bay) {
  require look_alike(one, other) and one.crop() == other.crop()
  require one.truth.minute == other.truth.minute and one.truth.outdoors == other.truth.outdoors
  claim identical(one.decision.inputs, other.decision.inputs)
}
