// An override holds just its own device, and just until its stated minute.
import ../clock { Minute }
import ../control/crops { Crop }
import ../control/equipment { Device }
import ../week { Week, events_at }
import ../world/bay { Bay, Change, Setup, Truth }
import ../world/greenhouse { Event, changes_for, mishaps }
import ./history { bay_at, bay_carries_on, bay_starts_afresh, memory_is_the_bays_own }

// Whether neither a lock nor a jam has hold of the device.
spec fn is_free(bay: Bay, device: Device) -> Bool {
  match device {
    :vents => bay.truth.outdoors.wind < 40 and not bay.is_jammed()
    :mist => not bay.is_flagged()
    :heat | :shade => true
  }
}

spec fn is_the_controllers(bay: Bay, device: Device) -> Bool {
  bay.override_of(device) is none
    and if is_free(bay, device) {
      bay.running.get(device) == bay.decision.wanted.get(device).level
    }
}

spec fn obeys(bay: Bay, device: Device) -> Bool {
  if is_free(bay, device) {
    bay.running.get(device)
      == (bay.override_of(device)?.level else bay.decision.wanted.get(device).level)
  }
}

internal proof fn free_device_obeys(week: Week, crop: Crop, device: Device, minute: Minute) {
  spec bay = bay_at(week, crop, minute)

  require minute <= week.now

  claim obeys(bay, device)

  memory_is_the_bays_own(week, crop, minute)
}

// Whether this action starts, replaces or cancels the override of one device in one bay.
spec fn concerns(action: Event, crop: Crop, device: Device) -> Bool {
  action.crop == crop and action.change.is_for(device)
}

// No override reaches another bay or another device, or starts early.
pub proof fn untouched_device_is_the_controllers(
  week: Week,
  crop: Crop,
  device: Device,
  minute: Minute,
) {
  require minute <= week.now
  require every action in week.actions {
    action.minute > minute or not concerns(action, crop, device)
  }

  claim bay_at(week, crop, minute).setup.overrides.get(device) is none
  claim is_the_controllers(bay_at(week, crop, minute), device)

  override_carries_on(week, crop, device, minute)
  free_device_obeys(week, crop, device, minute)
  if minute > 0 {
    untouched_device_is_the_controllers(week, crop, device, minute - 1)
  }
}

proof fn override_carries_on(week: Week, crop: Crop, device: Device, minute: Minute) {
  require minute <= week.now
  require every action in week.actions {
    action.minute != minute or not concerns(action, crop, device)
  }

  claim bay_at(week, crop, minute).setup.overrides.get(device)
    == if minute == 0 { none } else { bay_at(week, crop, minute - 1).setup.overrides.get(device) }

  override_follows_its_changes(week, crop, device, minute)
  no_change_arrives(week.actions, bay_at(week, crop, minute).truth, device)
}

proof fn override_follows_its_changes(week: Week, crop: Crop, device: Device, minute: Minute) {
  spec bay = bay_at(week, crop, minute)
  spec before = if minute == 0 { Setup {} } else { bay_at(week, crop, minute - 1).setup }

  require minute <= week.now

  claim bay.truth.minute == minute and bay.truth.crop == crop
  claim bay.setup.overrides.get(device) == before.override_after(
    changes_for(bay.truth, events_at(bay.truth.minute, week.actions)),
    device,
  )

  if minute == 0 { bay_starts_afresh(week, crop) } else { bay_carries_on(week, crop, minute) }
}

proof fn no_change_arrives(actions: [Event], truth: Truth, device: Device) {
  spec changes = changes_for(truth, events_at(truth.minute, actions))

  require every action in actions {
    action.minute != truth.minute or not concerns(action, truth.crop, device)
  }

  claim changes.filter(change => change.is_for(device)).is_empty()

  prove every mishap in mishaps() { not mishap.change.is_for(device) }
  prove every change in changes { not change.is_for(device) }
}

// Whether the action at this place is the grower's last word on its device, as of this minute.
spec fn is_last_word(actions: [Event], place: Int, device: Device, minute: Int) -> Bool {
  action = actions.get(place) else return false
  action.change.is_for(device) and action.minute <= minute and every other_place, other in actions {
    if concerns(other, action.crop, device) and other.minute <= minute {
      other.minute < action.minute or (other.minute == action.minute and other_place <= place)
    }
  }
}

// An override runs from its first minute up to its stated one, and the controller then has the
// device back. Only replacing or canceling it changes that, whatever else is done in any bay.
pub proof fn override_runs_until_its_stated_minute(
  week: Week,
  place: Int,
  device: Device,
  minute: Minute,
) {
  spec action = week.actions[place]
  spec bay = bay_at(week, action.crop, minute)

  require minute <= week.now and is_last_word(week.actions, place, device, minute)

  claim if action.change is :override(_, override) and minute < override.until {
    bay.override_of(device) == override
      and if is_free(bay, device) { bay.running.get(device) == override.level }
  } else {
    is_the_controllers(bay, device)
  }

  last_word_is_kept(week, place, device, minute)
  free_device_obeys(week, action.crop, device, minute)
}

proof fn last_word_is_kept(week: Week, place: Int, device: Device, minute: Minute) {
  spec action = week.actions[place]
  spec bay = bay_at(week, action.crop, minute)

  require minute <= week.now and is_last_word(week.actions, place, device, minute)

  claim bay.setup.overrides.get(device)
    == if action.change is :override(_, override) { some(override) } else { none }

  if minute == action.minute {
    last_word_is_the_last_change(week.actions, place, device, bay.truth)
    override_follows_its_changes(week, action.crop, device, minute)
  } else {
    last_word_is_kept(week, place, device, minute - 1)
    override_carries_on(week, action.crop, device, minute)
  }
}

proof fn last_word_is_the_last_change(actions: [Event], place: Int, device: Device, truth: Truth) {
  spec events = events_at(truth.minute, actions)

  require is_last_word(actions, place, device, truth.minute)
  require actions[place].minute == truth.minute and actions[place].crop == truth.crop

  claim changes_for(truth, events).filter(change => change.is_for(device)).last()
    == actions[place].change

  earlier = actions[..place]
  later = actions[place + 1..]
  prove identical(actions, earlier + [actions[place]] + later)
  prove identical(
    changes_for(truth, events)[..],
    own_changes(mishaps(), truth) + own_changes(actions, truth),
  )
  own_changes_join(earlier, [actions[place]], truth)
  own_changes_join(earlier + [actions[place]], later, truth)
  prove identical(own_changes([actions[place]], truth), [actions[place].change])
  prove every action in later {
    action.minute != truth.minute or not concerns(action, truth.crop, device)
  }

  prove every change in own_changes(later, truth) { not change.is_for(device) }
  last_of_its_kind(
    own_changes(mishaps(), truth) + own_changes(earlier, truth),
    actions[place].change,
    own_changes(later, truth),
    device,
  )
}

// The filters are those of events_at and changes_for.
spec fn own_changes(events: [Event], truth: Truth) -> [Change] {
  events
    .filter(event => event.minute == truth.minute)
    .filter(event => event.change is not :alarms(_))
    .filter(event => event.minute == truth.minute and event.crop == truth.crop)
    .map(event => event.change)
}

proof fn own_changes_join(one: [Event], other: [Event], truth: Truth) {
  claim identical(
    own_changes(one + other, truth),
    own_changes(one, truth) + own_changes(other, truth),
  )
}

proof fn last_of_its_kind(earlier: [Change], last: Change, later: [Change], device: Device) {
  require last.is_for(device) and every change in later { not change.is_for(device) }
  claim (earlier + [last] + later).filter(change => change.is_for(device)).last() == last
}
