// Playing the week, and the other ways to move its clock.
import widgets/toasts
import ../clock
import ../week { Ring }
import ./changes
import ./desk
import ./forms

const tick = 100ms

pub table Speed | label: Str | minutes_a_tick: Int {
  slow          | "10 min/s" | 1
  steady        | "1 h/s"    | 6
  fast          | "4 h/s"    | 24
}

pub var is_playing = false
pub var speed = Speed.steady

// The rings of the minute in which Play was pressed, which it goes on from.
var heard: List<Ring> = []

// The clock waits while a form is being filled in, or a change is being asked about. So the
// change is made at the minute that the grower chose, and the end that it states stays true.
task run_clock {
  run while @is_playing and not forms.is_any_open and not changes.act.running

  loop {
    await sleep(tick)
    stopped_at = desk.play_on(clock.within_week(desk.week.now + @speed.minutes_a_tick), @heard)
    @heard = []
    if stopped_at is some(ring) { desk.choose(ring.crop) }
    if stopped_at is not none or desk.week.is_over() { @is_playing = false }
  }
}

pub fn play_or_pause() {
  @is_playing = not @is_playing and not desk.week.is_over()
  @heard = desk.week.rings_now()
}

internal fn set_playing(should_play: Bool) { @is_playing = should_play }
pub fn set_speed(chosen: Speed) { @speed = chosen }

pub fn go_to(minute: Int) {
  desk.go_to(clock.within_week(minute))
  if desk.week.is_over() { @is_playing = false }
}

pub fn skip(minutes: Int) { go_to(desk.week.now + minutes) }

pub fn go_to_next_alert() {
  @is_playing = false
  desk.go_to_next_alert()
  alerts = desk.week.entries_so_far()
    .filter(entry => entry.minute == desk.week.now and entry.kind == :alert)
  for alert in alerts {
    if alert.crop is some(crop) { desk.choose(crop) }
    toasts.show("{alert.place()}: {alert.text}", kind: :warning)
  }
}
