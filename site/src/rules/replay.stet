// What a week depends on, and what it doesn't.
import ../clock { Minute }
import ../control/crops { Crop }
import ../week { Week, events_at, physical_at }
import ../world/greenhouse { Event, mishaps }

// The same actions always give the same week, however its clock was moved. Saving and going back
// both depend on this.
pub proof fn same_actions_give_the_same_week(one: Week, other: Week, minute: Minute) {
  require identical(one.actions, other.actions)
  require minute <= one.now and minute <= other.now
  claim identical(one.at(minute), other.at(minute))
  claim every crop: Crop {
    identical(one.board_at(minute).bay(crop), other.board_at(minute).bay(crop))
  }

  if minute > 0 { same_actions_give_the_same_week(one, other, minute - 1) }
}

spec fn without_alarms(actions: [Event]) -> [Event] {
  actions.filter(action => action.change is not :alarms(_))
}

// Two weeks that differ only in their limits and acknowledgments have the same greenhouse, and so
// the same devices, climate and scores.
pub proof fn alarms_change_no_device(one: Week, other: Week, minute: Minute) {
  require identical(without_alarms(one.actions), without_alarms(other.actions))
  require minute <= one.now and minute <= other.now
  claim identical(one.at(minute), other.at(minute))

  alarms_are_no_events(one.actions, minute)
  alarms_are_no_events(other.actions, minute)
  if minute > 0 { alarms_change_no_device(one, other, minute - 1) }
}

proof fn alarms_are_no_events(actions: [Event], minute: Int) {
  claim identical(
    events_at(minute, actions)[..],
    physical_at(minute, mishaps())
      + without_alarms(actions).filter(event => event.minute == minute),
  )
}
