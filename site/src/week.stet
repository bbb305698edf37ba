// The week as far as it has been played. Every minute is kept, so the clock can go back to any.
import ./alarms/alarm { Alarm, Request, Trouble }
import ./alarms/board { Board }
import ./clock { Minute }
import ./control/crops { Crop }
import ./journal { Entry }
import ./rules/played {
  acting_keeps_earlier_events, agree_at, is_played_from, is_watched, notes_each_ring,
  past_is_still_played, past_is_still_watched,
}
import ./world/bay { Change }
import ./world/greenhouse { Event, Greenhouse, mishaps }

pub type Week {
  pub readonly now: Minute,
  // What the grower has done, which includes later minutes once the clock has been turned back.
  pub readonly actions: List<Event>,
  entries: List<Entry>,
  minutes: List<Frozen<Greenhouse>>,
  // Each minute's alarms are kept beside its greenhouse, so that nothing in it can depend on them.
  boards: List<Frozen<Board>>,
}
  claim @now < @minutes.size and @boards.size == @minutes.size
  // No minute is skipped or repeated, however fast the clock runs.
  claim every minute in 0..@minutes.size { @minutes[minute].minute == minute }
  // No minute is left over from a course that the week no longer takes.
  claim is_played_from(@minutes, @actions)
  claim is_watched(@boards, @minutes, @actions)
  // Each start of an alarm's ringing has an alert in the journal.
  claim notes_each_ring(@entries, @boards)

pub fn Week.new(now: Minute, actions: [Event]) -> Week {
  claim result.now == now and identical(result.actions[..], actions)

  var minutes = List<Frozen<Greenhouse>>(), boards = List<Frozen<Board>>(), entries = List<Entry>()
  play(edit minutes, edit boards, edit entries, now, actions)
  Week { now, actions, entries, minutes, boards }
}

pub fn Week.go_to(edit self, minute: Minute) {
  claim @now == minute and identical(@actions, old @actions)
  claim every earlier in 0..=min(minute, old @now) {
    identical(@board_at(earlier), (old self).board_at(earlier))
  }

  play(edit @minutes, edit @boards, edit @entries, minute, @actions)
  @now = minute
}

// Makes a change now. Any actions at later minutes belonged to another future, and are dropped.
// But a change to the alarms can't alter the climate, so it drops none.
pub fn Week.act(edit self, crop: Crop, change: Change) {
  claim @now == old @now
  claim @actions
    == (if change is :alarms(_) {
      old @actions
    } else {
      (old @actions).filter(action => action.minute <= @now)
    }) + [Event { minute: @now, crop, change }]

  // The past stays as it was.
  claim every minute in 0..@now { identical(@at(minute), (old self).at(minute)) }
  claim every minute in 0..@now { identical(@board_at(minute), (old self).board_at(minute)) }

  now = @now
  if change is not :alarms(_) { @actions.retain(action => action.minute <= now) }
  @actions.push(Event { minute: now, crop, change })
  prove every minute in 0..now { agree_at(minute, @actions, old @actions) } by {
    acting_keeps_earlier_events(old @actions, Event { minute: now, crop, change }, minute)
  }

  @minutes.truncate(now)
  @boards.truncate(now)
  proof past_is_still_played(old @minutes, now, old @actions, @actions)
  proof past_is_still_watched(old @boards, old @minutes, now, old @actions, @actions)
  @entries.retain(entry => entry.minute < now)
  play(edit @minutes, edit @boards, edit @entries, now, @actions)
}

pub fn Week.at(self, minute: Int) -> Frozen<Greenhouse> {
  require 0 <= minute <= @now
  claim result.minute == minute

  @minutes[minute]
}

pub fn Week.board_at(self, minute: Int) -> Frozen<Board> {
  require 0 <= minute <= @now

  @boards[minute]
}

// Moves on to the next minute that has an alert, or else to the end of the week.
pub fn Week.go_to_next_alert(edit self) {
  claim identical(@actions, old @actions)

  while not @is_over() {
    @go_to(@now + 1)
    if @entries.any(entry => entry.minute == @now and entry.kind == :alert) { return }
  }
}

// One start of an alarm's ringing.
pub data Ring { minute: Minute, crop: Crop, trouble: Trouble }

pub spec fn Week.has_ring(self, ring: Ring) -> Bool {
  ring.minute <= @now and @board_at(ring.minute).alarm(ring.crop, ring.trouble)?.rang == ring.minute
}

// Those of this minute, from west to east. One that was acknowledged in it still started.
pub fn Week.rings_now(self) -> List<Ring> {
  claim every ring: Ring {
    result.has(ring) == (ring.minute == @now and @has_ring(ring))
  }

  var rings = List<Ring>()
  for crop in Crop.all {
    for trouble in Trouble.all {
      if @board_at(@now).alarm(crop, trouble)?.rang == @now {
        rings.push(Ring { minute: @now, crop, trouble })
      }
    }
  }

  rings
}

// Moves the clock on, but not past a ring that the grower hasn't heard. Returns the ring that it
// stopped at, which may be one that a change has just started in this very minute.
pub fn Week.play_on(edit self, until: Minute, heard: [Ring]) -> Ring? {
  claim identical(@actions, old @actions)
  claim every ring: Ring {
    if old @now <= ring.minute < @now and @has_ring(ring) { heard.has(ring) }
  }

  // It says so whenever it ends at an unheard ring, and stops early for nothing else.
  claim if result is some(ring) {
    ring.minute == @now and @has_ring(ring) and not heard.has(ring)
  } else {
    @now == max(until, old @now) and every ring: Ring {
      if ring.minute == @now and @has_ring(ring) { heard.has(ring) }
    }
  }

  loop {
    unheard = @rings_now().first_where(ring => not heard.has(ring))
    if unheard is not none or @now >= until { return unheard }
    @go_to(@now + 1)
  }
}

// An alarm, and the minute that it cleared, or else the clock's.
pub data Spell { alarm: Alarm, until: Minute }

// This hops back from each clearing to the one before, so it needn't look at every minute.
pub fn Week.spells_so_far(self) -> List<Spell> {
  var spells = @board_at(@now).alarms().map(standing => Spell { alarm: standing, until: @now })
  for crop in Crop.all {
    for trouble in Trouble.all {
      var until = @board_at(@now).bay(crop).monitor(trouble).last_cleared
      while until > 0 {
        monitor = @board_at(until - 1).bay(crop).monitor(trouble)
        spells.push(Spell {
          alarm: monitor.alarm else panic("an alarm cleared that never stood"),
          until,
        })

        until = monitor.last_cleared
      }
    }
  }

  spells.sorted_by(spell => spell.alarm.raised)
}

pub fn Week.entries_so_far(self) -> List<Entry> { @entries.filter(entry => entry.minute <= @now) }
pub fn Week.is_over(self) -> Bool { @now == clock.last_minute }
pub fn Week.actions_ahead(self) -> List<Event> { @actions.filter(action => action.minute > @now) }

// Whether acting now would drop no actions but these, or the first few of them.
pub fn Week.drops_only(self, agreed: [Event]) -> Bool {
  claim if result {
    every action in @actions { action.minute <= @now or agreed.has(action) }
  }

  claim if result {
    @actions.count(action => action.minute > @now) <= agreed.size
  }

  ahead = @actions_ahead()
  ahead.size <= agreed.size and ahead == agreed[..ahead.size]
}

fn play(
  edit minutes: List<Frozen<Greenhouse>>,
  edit boards: List<Frozen<Board>>,
  edit entries: List<Entry>,
  until: Minute,
  actions: [Event],
) {
  proved require every minute in 0..minutes.size { minutes[minute].minute == minute }
  proved require is_played_from(minutes, actions)
  proved require notes_each_ring(entries, boards)
  proved require is_watched(boards, minutes, actions)
  claim until < minutes.size
  claim is_watched(boards, minutes, actions)
  claim is_played_from(minutes, actions)
  claim notes_each_ring(entries, boards)
  claim every minute in 0..minutes.size { minutes[minute].minute == minute }

  while minutes.size <= until {
    events = events_at(minutes.size, actions)
    next = if minutes.last() is some(latest) { latest.next(events) } else { Greenhouse(events) }
    earlier = boards.last() else Frozen.of(Board())
    board = next_board(earlier.value, next, actions)
    entries.append(journal.entries(minutes.last(), next, actions))
    entries.append(journal.alarm_entries(earlier.value, board, next))
    minutes.push(Frozen.of(next))
    boards.push(Frozen.of(board))
  }
}

fn next_board(before: Board, house: Greenhouse, actions: [Event]) -> Board {
  claim every crop: Crop {
    requests_at(house.minute, crop, actions) returns _
      and result.bay(crop).follows(
        before.bay(crop),
        house.minute,
        house.bay(crop).decision,
        requests_at(house.minute, crop, actions),
      )
  }

  current = actions.filter(event => event.minute == house.minute)
  Board {
    bays: Crop.all.map(
      crop => before.bay(crop)
        .next(house.minute, house.bay(crop).decision, requests_for(crop, current))
    ),
  }
}

pub fn requests_at(minute: Int, crop: Crop, actions: [Event]) -> List<Request> {
  requests_for(crop, actions.filter(event => event.minute == minute))
}

fn requests_for(crop: Crop, actions: [Event]) -> List<Request> {
  actions.filter_map(action => match action.change {
    :alarms(request) if action.crop == crop => some(request)
    else => none
  })
}

// What happens to the greenhouse itself. A minute's mishaps come before the grower's actions.
pub fn events_at(minute: Int, actions: [Event]) -> List<Event> {
  physical_at(minute, mishaps()) + physical_at(minute, actions)
}

internal fn physical_at(minute: Int, events: [Event]) -> List<Event> {
  events.filter(event => event.minute == minute).filter(event => event.change is not :alarms(_))
}
