// The week as far as it has been played. Every minute is kept, so the clock can go back to any.
import ./clock { Minute }
import ./control/crops { Crop }
import ./world/bay { Change }
import ./world/greenhouse { Event, Greenhouse, mishaps }

pub type Week {
  pub readonly now: Minute,
  // What the grower has done, which includes later minutes once the clock has been turned back.
  pub readonly actions: List<Event>,
  minutes: List<Frozen<Greenhouse>>,
}
  claim @now < @minutes.size
  // No minute is skipped or repeated, however fast the clock runs.
  claim every minute in 0..@minutes.size { @minutes[minute].minute == minute }

pub fn Week.new(now: Minute, actions: [Event]) -> Week {
  claim result.now == now

  var minutes = List<Frozen<Greenhouse>>()
  play(edit minutes, now, actions)
  Week { now, actions, minutes }
}

pub fn Week.go_to(edit self, minute: Minute) {
  claim @now == minute

  play(edit @minutes, minute, @actions)
  @now = minute
}

// Makes a change now. Any actions at later minutes belonged to another future, and are dropped.
pub fn Week.act(edit self, crop: Crop, change: Change) {
  now = @now
  @actions.retain(action => action.minute <= now)
  @actions.push(Event { minute: now, crop, change })
  @minutes.truncate(now)
  play(edit @minutes, now, @actions)
}

pub fn Week.at(self, minute: Int) -> Frozen<Greenhouse> {
  require 0 <= minute <= @now
  claim result.minute == minute

  @minutes[minute]
}

pub fn Week.is_over(self) -> Bool { @now == clock.last_minute }
pub fn Week.actions_ahead(self) -> Int { @actions.count(action => action.minute > @now) }

fn play(edit minutes: List<Frozen<Greenhouse>>, until: Minute, actions: [Event]) {
  proved require every minute in 0..minutes.size { minutes[minute].minute == minute }
  claim until < minutes.size
  claim every minute in 0..minutes.size { minutes[minute].minute == minute }

  events = mishaps + actions
  while minutes.size <= until {
    next = if minutes.last() is some(latest) { latest.next(events) } else { Greenhouse(events) }
    minutes.push(Frozen.of(next))
  }
}
