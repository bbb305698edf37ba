// A jammed vent stays where it stuck.
import ../clock { Minute }
import ../control/crops { Crop }
import ../week { Week, events_at }
import ../world/bay { Change, Setup, Truth }
import ../world/greenhouse { Event, changes_for, mishaps }
import ./history { bay_at, bay_carries_on, bay_starts_afresh }

// Whether the grower, or one of the week's mishaps, makes this change.
spec fn happens(week: Week, crop: Crop, minute: Minute, change: Change) -> Bool {
  event = Event { minute, crop, change }
  mishaps().has(event) or week.actions.has(event)
}

// A vent is jammed from a jam in its own bay until it's freed, and meanwhile only high wind moves
// it. If one minute has both a jam and a freeing, Bay.new claims that the last one counts.
pub proof fn jam_holds_until_freed(week: Week, crop: Crop, minute: Minute) {
  spec bay = bay_at(week, crop, minute)
  spec was_jammed = minute > 0 and bay_at(week, crop, minute - 1).is_jammed()
  spec jams = happens(week, crop, minute, :jam)
  spec is_freed = happens(week, crop, minute, :unjam)

  require minute <= week.now

  claim if not (jams and is_freed) { bay.is_jammed() == (jams or (was_jammed and not is_freed)) }
  claim if was_jammed and not is_freed {
    bay.running.vents
      == if bay.truth.outdoors.wind >= 40 {
        0
      } else {
        bay_at(week, crop, minute - 1).running.vents
      }
  }

  if minute == 0 { bay_starts_afresh(week, crop) } else { bay_carries_on(week, crop, minute) }
  change_arrives(week, bay.truth, :jam)
  change_arrives(week, bay.truth, :unjam)
  last_jam_counts(
    if minute == 0 { Setup {} } else { bay_at(week, crop, minute - 1).setup },
    changes_for(bay.truth, events_at(minute, week.actions)),
  )
}

proof fn change_arrives(week: Week, truth: Truth, change: Change) {
  require change is not :alarms(_)
  claim changes_for(truth, events_at(truth.minute, week.actions)).has(change)
    == happens(week, truth.crop, truth.minute, change)
}

proof fn last_jam_counts(setup: Setup, changes: [Change]) {
  claim if not (changes.has(:jam) and changes.has(:unjam)) {
    setup.is_jammed_after(changes)
      == (changes.has(:jam) or (setup.jammed_at is not none and not changes.has(:unjam)))
  }
}
