// What the claims on Week mean, and the lemmas by which Week.act keeps them.
import ../alarms/alarm { Trouble }
import ../alarms/board { BayAlarms, Board }
import ../clock { Minute }
import ../control/crops { Crop }
import ../journal { Entry }
import ../week { events_at, requests_at }
import ../world/greenhouse { Event, Greenhouse }

// Whether each minute is what its events make of the one before. The physics isn't proved free of
// panics, so this has to say that the calls return.
pub spec fn is_played_from(minutes: [Frozen<Greenhouse>], actions: [Event]) -> Bool {
  every minute in 0..minutes.size {
    events_at(minute, actions) returns _
      and if minute == 0 {
        is_first(minutes[0].value, events_at(0, actions))
      } else {
        is_next(minutes[minute - 1].value, minutes[minute].value, events_at(minute, actions))
      }
  }
}

spec fn is_first(house: Greenhouse, events: [Event]) -> Bool {
  Greenhouse(events) returns _ and identical(house, Greenhouse(events))
}

spec fn is_next(before: Greenhouse, after: Greenhouse, events: [Event]) -> Bool {
  before.minute < clock.last_minute
    and before.next(events) returns _
    and identical(after, before.next(events))
}

// Whether each minute's alarms are what its decisions and requests make of those of the one before.
pub spec fn is_watched(
  boards: [Frozen<Board>],
  minutes: [Frozen<Greenhouse>],
  actions: [Event],
) -> Bool {
  boards.size == minutes.size and every minute in 0..minutes.size {
    every crop: Crop {
      requests_at(minute, crop, actions) returns _
        and boards[minute].bay(crop).follows(
          if minute == 0 { BayAlarms(crop) } else { boards[minute - 1].bay(crop) },
          minutes[minute].minute,
          minutes[minute].bay(crop).decision,
          requests_at(minute, crop, actions),
        )
    }
  }
}

pub spec fn notes_each_ring(entries: [Entry], boards: [Frozen<Board>]) -> Bool {
  every minute in 0..boards.size {
    every crop: Crop {
      every trouble: Trouble {
        if boards[minute].alarm(crop, trouble)?.rang == minute {
          journal.has_alert(entries, crop, minute)
        }
      }
    }
  }
}

pub spec fn agree_at(minute: Int, one: [Event], other: [Event]) -> Bool {
  identical(
    one.filter(event => event.minute == minute),
    other.filter(event => event.minute == minute),
  )
}

pub proof fn past_is_still_played(
  minutes: [Frozen<Greenhouse>],
  now: Minute,
  before: [Event],
  after: [Event],
) {
  require now < minutes.size and is_played_from(minutes, before)
  require every minute in 0..now { agree_at(minute, after, before) }
  claim is_played_from(minutes[..now], after)

  prove every minute in 0..now {
    events_at(minute, after) returns _
      and identical(events_at(minute, after), events_at(minute, before))
  }
}

pub proof fn past_is_still_watched(
  boards: [Frozen<Board>],
  minutes: [Frozen<Greenhouse>],
  now: Minute,
  before: [Event],
  after: [Event],
) {
  require now < minutes.size and is_watched(boards, minutes, before)
  require every minute in 0..now { agree_at(minute, after, before) }
  claim is_watched(boards[..now], minutes[..now], after)

  prove every minute in 0..now {
    every crop: Crop {
      requests_at(minute, crop, after) returns _
        and identical(requests_at(minute, crop, after), requests_at(minute, crop, before))
    }
  }
}

pub proof fn acting_keeps_earlier_events(actions: [Event], added: Event, minute: Int) {
  spec kept = actions.filter(action => action.minute <= added.minute)

  require minute < added.minute

  claim identical(
    (kept + [added]).filter(event => event.minute == minute),
    actions.filter(event => event.minute == minute),
  )
  claim identical(
    (actions + [added]).filter(event => event.minute == minute),
    actions.filter(event => event.minute == minute),
  )
}
