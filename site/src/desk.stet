// The page's state, and all the ways to change it.
import storage
import widgets/dialog
import widgets/toasts
import ./alarms/alarm { Alarm }
import ./alarms/limits { Limits }
import ./clock { Minute }
import ./control/crops { Crop }
import ./control/equipment { Device }
import ./experiments { Experiment }
import ./saved { Bookmark, Saved, opening_minute }
import ./week { Ring, Week }
import ./world/bay { Change }
import ./world/greenhouse { Event }

const tick = 100ms

pub table Speed | label: Str | minutes_a_tick: Int {
  slow          | "10 min/s" | 1
  steady        | "1 h/s"    | 6
  fast          | "4 h/s"    | 24
}

live slot = storage.slot("greenhouse", Saved {}, on.outside_change: follow_other_tab())

live bookmark =
  storage.slot("greenhouse-bookmark", Bookmark { now: @slot.value.now, crop: @slot.value.crop })

pub var week = Week(@bookmark.value.now, @slot.value.actions)
pub var is_playing = false
pub var speed = Speed.steady
pub var crop = @bookmark.value.crop

// The rings of the minute in which Play was pressed, which it goes on from.
var heard: List<Ring> = []

pub var overriding: Device? = none
pub var is_setting_limits = false

pub live house = @week.at(@week.now)
pub live board = @week.board_at(@week.now)
pub live chosen_bay = @house.bay(@crop)

// The clock waits while a form is being filled in, or a change is being asked about. So the
// change is made at the minute that the grower chose, and the end that it states stays true.
task run_clock {
  run while @is_playing and @overriding is none and not @is_setting_limits and not act.running

  loop {
    await sleep(tick)
    stopped_at = @week.play_on(clock.within_week(@week.now + @speed.minutes_a_tick), @heard)
    @heard = []
    if stopped_at is some(ring) { @crop = ring.crop }
    if stopped_at is not none or @week.is_over() { @is_playing = false }
  }
}

task save_bookmark {
  restart on @week.now, @crop

  @bookmark.set(Bookmark { now: @week.now, crop: @crop })
}

// This looks only as the page opens, since a save that's damaged later leaves the week as it is.
task report_unreadable_save {
  if @slot.is_unreadable {
    toasts.show(
      "Your saved week couldn't be read, so this is a fresh one, without your changes.",
      kind: :warning,
      duration: 0s,
    )
  }
}

fn save_actions() { @slot.set(Saved { ..@slot.value, actions: @week.actions }) }

// A tab that kept its own actions would erase the other's at its next change.
fn follow_other_tab() {
  if @slot.found is some(found) and found.actions != @week.actions {
    @week = Week(@week.now, found.actions)
  }
}

pub fn go_to(minute: Int) {
  @week.go_to(clock.within_week(minute))
  if @week.is_over() { @is_playing = false }
}

pub fn go_to_next_alert() {
  @is_playing = false
  @week.go_to_next_alert()
  alerts =
    @week.entries_so_far().filter(entry => entry.minute == @week.now and entry.kind == :alert)
  for alert in alerts {
    @crop = alert.crop else @crop
    toasts.show("{alert.place()}: {alert.text}", kind: :warning)
  }
}

pub fn play_or_pause() {
  @is_playing = not @is_playing and not @week.is_over()
  @heard = @week.rings_now()
}

pub fn skip(minutes: Int) { go_to(@week.now + minutes) }
pub fn set_speed(chosen: Speed) { @speed = chosen }
pub fn choose(chosen: Crop) { @crop = chosen }

// Makes a change to the chosen bay, at the current minute.
pub action act(change: Change) {
  skip if running

  while not @week.actions_ahead().is_empty() {
    asked_about = @week.actions_ahead()
    if not await may_drop(asked_about) { return }

    // Another tab may have added a change meanwhile, or put one in another's place.
    if @week.drops_only(asked_about) { break }
  }

  dropped = @week.actions_ahead().size
  @week.act(@crop, change)
  save_actions()
  if dropped > 0 {
    toasts.show("The week takes a new course from here, without your {later_changes(dropped)}.")
  }
}

fn may_drop(actions: [Event]) -> Bool {
  claim if result { dialog.confirm returned true }

  await dialog.confirm(
    "Drop {later_changes(actions.size)}?",
    detail: "This change takes the week on a new course from {clock.stamp(@week.now)}. What you did after that, in any bay or tab, will be lost.",
    accept: "Drop and continue",
    decline: "Keep this week",
    is_destructive: true,
  )
}

fn later_changes(count: Int) -> Text { count.with_noun("later change", "later changes") }

// A change to the alarms drops no later one, so there's nothing to ask.
pub fn acknowledge(ringing: Alarm) {
  @week.act(ringing.crop, :alarms(:acknowledge(ringing.trouble, ringing.raised)))
  save_actions()
}

pub fn set_limits(chosen: Limits) {
  @week.act(@crop, :alarms(:set_limits(chosen)))
  save_actions()
}

pub fn open_limits() { @is_setting_limits = true }
pub fn close_limits() { @is_setting_limits = false }
pub fn open_override(device: Device) { @overriding = device }
pub fn close_override() { @overriding = none }

pub action start_over() {
  skip if running

  if await may_discard_changes() {
    @week = Week(opening_minute, [])
    save_actions()
    @is_playing = false
  }
}

pub action run(experiment: Experiment) {
  skip if running

  if not await may_discard_changes() { return }
  @week = Week(experiment.minute, experiment.actions())
  save_actions()
  @crop = experiment.crop

  // An experiment with no changes is a challenge, and waits for the grower's move.
  @is_playing = not experiment.changes.is_empty()
  Window.scroll_to("desk")
}

// An experiment's own changes are a click away, so they aren't worth asking about.
fn may_discard_changes() -> Bool {
  actions = copy @week.actions
  if actions.is_empty() or experiments.all.any(experiment => experiment.actions() == actions) {
    return true
  }

  await dialog.confirm(
    "Start a fresh week?",
    detail: "Your changes to this one will be lost.",
    accept: "Start fresh",
    decline: "Keep this week",
  )
}
