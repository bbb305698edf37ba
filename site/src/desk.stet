// The page's state, and all the ways to change it.
import widgets/dialog
import widgets/toasts
import ./alarms/alarm { Alarm }
import ./alarms/limits { Limits }
import ./clock { Minute }
import ./control/crops { Crop }
import ./control/equipment { Device }
import ./experiments { Experiment }
import ./saving/damage
import ./saving/formats { Bookmark, opening_minute }
import ./saving/save
import ./week { Ring, Week }
import ./world/bay { Change }
import ./world/greenhouse { Event }

const tick = 100ms

pub table Speed | label: Str | minutes_a_tick: Int {
  slow          | "10 min/s" | 1
  steady        | "1 h/s"    | 6
  fast          | "4 h/s"    | 24
}

// The save takes a moment to read, and until then there's no week to show.
pub var is_open = false
pub var week = Week(0, [])
pub var is_playing = false
pub var speed = Speed.steady
pub var crop = save.bookmark.crop

// The rings of the minute in which Play was pressed, which it goes on from.
var heard: List<Ring> = []

pub var overriding: Device? = none
pub var is_setting_limits = false

pub live house = @week.at(@week.now)
pub live board = @week.board_at(@week.now)
pub live chosen_bay = @house.bay(@crop)

// The clock waits while a form is being filled in, or a change is being asked about. So the
// change is made at the minute that the grower chose, and the end that it states stays true.
task run_clock {
  run while @is_playing and @overriding is none and not @is_setting_limits and not act.running

  loop {
    await sleep(tick)
    stopped_at = @week.play_on(clock.within_week(@week.now + @speed.minutes_a_tick), @heard)
    @heard = []
    if stopped_at is some(ring) { @crop = ring.crop }
    if stopped_at is not none or @week.is_over() { @is_playing = false }
  }
}

task save_bookmark {
  run while @is_open
  restart on @week.now, @crop

  save.set_bookmark(Bookmark { now: @week.now, crop: @crop })
}

task open_week {
  await until not save.is_loading
  follow_save()
  @week.go_to(save.bookmark.now)
  @is_open = true
}

// Brings the week into line with the save, which another tab may have changed.
pub fn follow_save() {
  actions = save.read_actions()
  if actions != @week.actions { @week = Week(@week.now, actions) }
}

fn make_change(crop: Crop, change: Change) {
  dropped: List<Event> = if change is :alarms(_) { [] } else { @week.actions_ahead() }
  @week.act(crop, change)
  damage.clear_away()
  save.write([Event { minute: @week.now, crop, change }], dropped)
  follow_save()
}

fn replace_week(now: Minute, actions: [Event]) {
  replaced = replace(edit @week, Week(now, actions))
  damage.clear_away()
  save.write(actions, replaced.actions)
  follow_save()
}

pub fn go_to(minute: Int) {
  @week.go_to(clock.within_week(minute))
  if @week.is_over() { @is_playing = false }
}

pub fn go_to_next_alert() {
  @is_playing = false
  @week.go_to_next_alert()
  alerts =
    @week.entries_so_far().filter(entry => entry.minute == @week.now and entry.kind == :alert)
  for alert in alerts {
    @crop = alert.crop else @crop
    toasts.show("{alert.place()}: {alert.text}", kind: :warning)
  }
}

pub fn play_or_pause() {
  @is_playing = not @is_playing and not @week.is_over()
  @heard = @week.rings_now()
}

pub fn skip(minutes: Int) { go_to(@week.now + minutes) }
pub fn set_speed(chosen: Speed) { @speed = chosen }
pub fn choose(chosen: Crop) { @crop = chosen }

// Makes a change to the chosen bay, at the current minute.
pub action act(change: Change) {
  skip if running

  while not @week.actions_ahead().is_empty() {
    asked_about = @week.actions_ahead()
    if not await may_drop(asked_about) { return }

    // Another tab may have added a change meanwhile, or put one in another's place.
    if @week.drops_only(asked_about) { break }
  }

  dropped = @week.actions_ahead().size
  make_change(@crop, change)
  if dropped > 0 {
    toasts.show("The week takes a new course from here, without your {later_changes(dropped)}.")
  }
}

fn may_drop(actions: [Event]) -> Bool {
  claim if result { dialog.confirm returned true }

  await dialog.confirm(
    "Drop {later_changes(actions.size)}?",
    detail: "This change takes the week on a new course from {clock.stamp(@week.now)}. What you did after that, in any bay or tab, will be lost.",
    accept: "Drop and continue",
    decline: "Keep this week",
    is_destructive: true,
  )
}

fn later_changes(count: Int) -> Text { count.with_noun("later change", "later changes") }

// A change to the alarms drops no later one, so there's nothing to ask.
pub fn acknowledge(ringing: Alarm) {
  make_change(ringing.crop, :alarms(:acknowledge(ringing.trouble, ringing.raised)))
}

pub fn set_limits(chosen: Limits) { make_change(@crop, :alarms(:set_limits(chosen))) }

pub fn open_limits() { @is_setting_limits = true }
pub fn close_limits() { @is_setting_limits = false }
pub fn open_override(device: Device) { @overriding = device }
pub fn close_override() { @overriding = none }

pub action start_over() {
  skip if running

  if await may_discard_changes() {
    replace_week(opening_minute, [])
    @is_playing = false
  }
}

pub action run(experiment: Experiment) {
  skip if running

  if not await may_discard_changes() { return }
  replace_week(experiment.minute, experiment.actions())
  @crop = experiment.crop

  // An experiment with no changes is a challenge, and waits for the grower's move.
  @is_playing = not experiment.changes.is_empty()
  Window.scroll_to("desk")
}

// An experiment's own changes are a click away, so they aren't worth asking about.
fn may_discard_changes() -> Bool {
  loop {
    actions = copy @week.actions
    if actions.is_empty() or experiments.all.any(experiment => experiment.actions() == actions) {
      return true
    }

    is_accepted = await dialog.confirm(
      "Start a fresh week?",
      detail: "Your changes to this one will be lost.",
      accept: "Start fresh",
      decline: "Keep this week",
    )

    // Another tab may have made a change meanwhile, which the answer wasn't about.
    if not is_accepted or @week.actions == actions { return is_accepted }
  }
}
