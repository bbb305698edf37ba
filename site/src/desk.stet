// The page's state, and all the ways to change it.
import json
import page
import storage
import widgets/dialog
import widgets/toasts
import ./alarms/alarm { Alarm }
import ./alarms/limits { Limits }
import ./clock { Minute }
import ./control/crops { Crop }
import ./control/equipment { Device }
import ./experiments { Experiment }
import ./saved { Bookmark, Saved, SavedAction, opening_minute }
import ./week { Ring, Week }
import ./world/bay { Change }
import ./world/greenhouse { Event }

const tick = 100ms
const slot_key = "greenhouse"

pub table Speed | label: Str | minutes_a_tick: Int {
  slow          | "10 min/s" | 1
  steady        | "1 h/s"    | 6
  fast          | "4 h/s"    | 24
}

live records = storage.records<SavedAction>("greenhouse-actions", on.outside_change: follow_save())
live slot = storage.slot(slot_key, Saved {}, on.outside_change: follow_save())

live bookmark =
  storage.slot("greenhouse-bookmark", Bookmark { now: @slot.value.now, crop: @slot.value.crop })

// The slot's actions, as of when it could last be read.
var older_actions: List<Event> = []

// The records take a moment to read, and until then there's no week to show.
pub var is_open = false
pub var week = Week(0, [])
pub var is_playing = false
pub var speed = Speed.steady
pub var crop = @bookmark.value.crop

// The rings of the minute in which Play was pressed, which it goes on from.
var heard: List<Ring> = []

pub var overriding: Device? = none
pub var is_setting_limits = false

pub live house = @week.at(@week.now)
pub live board = @week.board_at(@week.now)
pub live chosen_bay = @house.bay(@crop)

// The clock waits while a form is being filled in, or a change is being asked about. So the
// change is made at the minute that the grower chose, and the end that it states stays true.
task run_clock {
  run while @is_playing and @overriding is none and not @is_setting_limits and not act.running

  loop {
    await sleep(tick)
    stopped_at = @week.play_on(clock.within_week(@week.now + @speed.minutes_a_tick), @heard)
    @heard = []
    if stopped_at is some(ring) { @crop = ring.crop }
    if stopped_at is not none or @week.is_over() { @is_playing = false }
  }
}

task save_bookmark {
  run while @is_open
  restart on @week.now, @crop

  @bookmark.set(Bookmark { now: @week.now, crop: @crop })
}

task open_week {
  await until not @records.is_loading
  follow_save()
  @week.go_to(@bookmark.value.now)
  @is_open = true

  // This looks only as the page opens, since a slot that's damaged later leaves the week as it is.
  if @slot.is_unreadable and @records.unreadable.is_empty() { report_unreadable_save() }
}

task watch_for_unreadable_records {
  run while @is_open and (@records.is_unavailable or not @records.unreadable.is_empty())
  restart on @records.unreadable

  report_unreadable_save()
}

fn report_unreadable_save() {
  text = if @week.actions.is_empty() {
    "Your saved week couldn't be read, so this is a fresh one, without your changes."
  } else {
    "Some of your saved changes couldn't be read, so this week is without them."
  }

  toasts.show(text, kind: :warning, duration: 0s)
}

fn follow_save() {
  if @slot.found is some(found) { @older_actions = found.actions }
  actions = @older_actions + saved.in_order(@records.all)
  if actions != @week.actions { @week = Week(@week.now, actions) }
}

// A busy tab hears of the others' actions late. So it saves just what it has added and dropped, and
// never its whole week.
fn save(added: [Event], dropped: [Event]) {
  // The grower has been told of what couldn't be read.
  for key in copy @records.unreadable { @records.remove(key) }
  mend_slot()

  gone = Set.of(dropped)
  for key, record in copy @records.all {
    if gone.has(record.action) { @records.remove(key) }
  }

  if @older_actions.any(action => gone.has(action)) {
    @slot.change(it => it.actions.retain(action => not gone.has(action)))
  }

  for action in added {
    order = saved.next_order(@records.all, Clock.now())
    @records.set(page.uuid(), SavedAction { order, action })
  }

  follow_save()
}

// Puts the older actions that are on show, if any, in place of a slot that's damaged or gone.
fn mend_slot() {
  @slot.read_again()
  is_gone = @slot.found is none and not @older_actions.is_empty()
  if not @slot.is_unreadable and not is_gone { return }

  // The slot skips a value that it already holds, even over damage, so this is written directly.
  // The slot is then set too, or after a failed save it would take the text for another tab's.
  mended = Saved { ..@slot.value, actions: @older_actions }
  is_mended = Storage.set(:local, slot_key, json.encode(mended))
  @slot.set(mended)

  // Removing takes no room. But if there's something to lose, the damage stays to be warned of.
  if not is_mended and @older_actions.is_empty() { _ = Storage.set(:local, slot_key, none) }
}

fn make_change(crop: Crop, change: Change) {
  dropped: List<Event> = if change is :alarms(_) { [] } else { @week.actions_ahead() }
  @week.act(crop, change)
  save([Event { minute: @week.now, crop, change }], dropped)
}

fn replace_week(now: Minute, actions: [Event]) {
  replaced = replace(edit @week, Week(now, actions))
  save(actions, replaced.actions)
}

pub fn go_to(minute: Int) {
  @week.go_to(clock.within_week(minute))
  if @week.is_over() { @is_playing = false }
}

pub fn go_to_next_alert() {
  @is_playing = false
  @week.go_to_next_alert()
  alerts =
    @week.entries_so_far().filter(entry => entry.minute == @week.now and entry.kind == :alert)
  for alert in alerts {
    @crop = alert.crop else @crop
    toasts.show("{alert.place()}: {alert.text}", kind: :warning)
  }
}

pub fn play_or_pause() {
  @is_playing = not @is_playing and not @week.is_over()
  @heard = @week.rings_now()
}

pub fn skip(minutes: Int) { go_to(@week.now + minutes) }
pub fn set_speed(chosen: Speed) { @speed = chosen }
pub fn choose(chosen: Crop) { @crop = chosen }

// Makes a change to the chosen bay, at the current minute.
pub action act(change: Change) {
  skip if running

  while not @week.actions_ahead().is_empty() {
    asked_about = @week.actions_ahead()
    if not await may_drop(asked_about) { return }

    // Another tab may have added a change meanwhile, or put one in another's place.
    if @week.drops_only(asked_about) { break }
  }

  dropped = @week.actions_ahead().size
  make_change(@crop, change)
  if dropped > 0 {
    toasts.show("The week takes a new course from here, without your {later_changes(dropped)}.")
  }
}

fn may_drop(actions: [Event]) -> Bool {
  claim if result { dialog.confirm returned true }

  await dialog.confirm(
    "Drop {later_changes(actions.size)}?",
    detail: "This change takes the week on a new course from {clock.stamp(@week.now)}. What you did after that, in any bay or tab, will be lost.",
    accept: "Drop and continue",
    decline: "Keep this week",
    is_destructive: true,
  )
}

fn later_changes(count: Int) -> Text { count.with_noun("later change", "later changes") }

// A change to the alarms drops no later one, so there's nothing to ask.
pub fn acknowledge(ringing: Alarm) {
  make_change(ringing.crop, :alarms(:acknowledge(ringing.trouble, ringing.raised)))
}

pub fn set_limits(chosen: Limits) { make_change(@crop, :alarms(:set_limits(chosen))) }

pub fn open_limits() { @is_setting_limits = true }
pub fn close_limits() { @is_setting_limits = false }
pub fn open_override(device: Device) { @overriding = device }
pub fn close_override() { @overriding = none }

pub action start_over() {
  skip if running

  if await may_discard_changes() {
    replace_week(opening_minute, [])
    @is_playing = false
  }
}

pub action run(experiment: Experiment) {
  skip if running

  if not await may_discard_changes() { return }
  replace_week(experiment.minute, experiment.actions())
  @crop = experiment.crop

  // An experiment with no changes is a challenge, and waits for the grower's move.
  @is_playing = not experiment.changes.is_empty()
  Window.scroll_to("desk")
}

// An experiment's own changes are a click away, so they aren't worth asking about.
fn may_discard_changes() -> Bool {
  loop {
    actions = copy @week.actions
    if actions.is_empty() or experiments.all.any(experiment => experiment.actions() == actions) {
      return true
    }

    is_accepted = await dialog.confirm(
      "Start a fresh week?",
      detail: "Your changes to this one will be lost.",
      accept: "Start fresh",
      decline: "Keep this week",
    )

    // Another tab may have made a change meanwhile, which the answer wasn't about.
    if not is_accepted or @week.actions == actions { return is_accepted }
  }
}
