// The week as far as it has been played. Every minute is kept, so the clock can go back to any.
import ./clock { Minute }
import ./control/crops { Crop }
import ./journal { Entry }
import ./world/bay { Change }
import ./world/greenhouse { Event, Greenhouse, mishaps }

pub type Week {
  pub readonly now: Minute,
  // What the grower has done, which includes later minutes once the clock has been turned back.
  pub readonly actions: List<Event>,
  entries: List<Entry>,
  minutes: List<Frozen<Greenhouse>>,
}
  claim @now < @minutes.size
  // No minute is skipped or repeated, however fast the clock runs.
  claim every minute in 0..@minutes.size { @minutes[minute].minute == minute }

pub fn Week.new(now: Minute, actions: [Event]) -> Week {
  claim result.now == now

  var minutes = List<Frozen<Greenhouse>>(), entries = List<Entry>()
  play(edit minutes, edit entries, now, actions)
  Week { now, actions, entries, minutes }
}

pub fn Week.go_to(edit self, minute: Minute) {
  claim @now == minute

  play(edit @minutes, edit @entries, minute, @actions)
  @now = minute
}

// Makes a change now. Any actions at later minutes belonged to another future, and are dropped.
pub fn Week.act(edit self, crop: Crop, change: Change) {
  now = @now
  @actions.retain(action => action.minute <= now)
  @actions.push(Event { minute: now, crop, change })
  @minutes.truncate(now)
  @entries.retain(entry => entry.minute < now)
  play(edit @minutes, edit @entries, now, @actions)
}

pub fn Week.at(self, minute: Int) -> Frozen<Greenhouse> {
  require 0 <= minute <= @now
  claim result.minute == minute

  @minutes[minute]
}

// Moves on to the next minute that has an alert, or else to the end of the week.
pub fn Week.go_to_next_alert(edit self) {
  while not @is_over() {
    @go_to(@now + 1)
    if @entries.any(entry => entry.minute == @now and entry.kind == :alert) { return }
  }
}

pub fn Week.entries_so_far(self) -> List<Entry> { @entries.filter(entry => entry.minute <= @now) }
pub fn Week.is_over(self) -> Bool { @now == clock.last_minute }
pub fn Week.actions_ahead(self) -> Int { @actions.count(action => action.minute > @now) }

fn play(
  edit minutes: List<Frozen<Greenhouse>>,
  edit entries: List<Entry>,
  until: Minute,
  actions: [Event],
) {
  proved require every minute in 0..minutes.size { minutes[minute].minute == minute }
  claim until < minutes.size
  claim every minute in 0..minutes.size { minutes[minute].minute == minute }

  events = mishaps + actions
  while minutes.size <= until {
    next = if minutes.last() is some(latest) { latest.next(events) } else { Greenhouse(events) }
    entries.append(journal.entries(minutes.last(), next, actions))
    minutes.push(Frozen.of(next))
  }
}
