// The changes that the grower can make, and the questions that come first if others would be lost.
// The claims in app.stet hold the page to asking them.
import widgets/dialog
import widgets/toasts
import ../alarms/alarm { Alarm }
import ../alarms/limits { Limits }
import ../clock
import ../experiments { Experiment }
import ../saving/formats { opening_minute }
import ../world/bay { Change }
import ../world/greenhouse { Event }
import ./desk
import ./player

// Makes a change to the chosen bay, at the current minute.
pub action act(change: Change) {
  skip if running

  while not desk.week.actions_ahead().is_empty() {
    asked_about = desk.week.actions_ahead()
    if not await may_drop(asked_about) { return }

    // Another tab may have added a change meanwhile, or put one in another's place.
    if desk.week.drops_only(asked_about) { break }
  }

  dropped = desk.week.actions_ahead().size
  desk.make_change(desk.crop, change)
  if dropped > 0 {
    toasts.show("The week takes a new course from here, without your {later_changes(dropped)}.")
  }
}

fn may_drop(actions: [Event]) -> Bool {
  claim if result { dialog.confirm returned true }

  await dialog.confirm(
    "Drop {later_changes(actions.size)}?",
    detail: "This change takes the week on a new course from {clock.stamp(desk.week.now)}. What you did after that, in any bay or tab, will be lost.",
    accept: "Drop and continue",
    decline: "Keep this week",
    is_destructive: true,
  )
}

fn later_changes(count: Int) -> Text { count.with_noun("later change", "later changes") }

// A change to the alarms drops no later one, so there's nothing to ask.
pub fn acknowledge(ringing: Alarm) {
  desk.make_change(ringing.crop, :alarms(:acknowledge(ringing.trouble, ringing.raised)))
}

pub fn set_limits(chosen: Limits) { desk.make_change(desk.crop, :alarms(:set_limits(chosen))) }

pub action start_over() {
  skip if running

  if await may_discard_changes() {
    desk.replace_week(opening_minute, [])
    player.set_playing(false)
  }
}

pub action run(experiment: Experiment) {
  skip if running

  if not await may_discard_changes() { return }
  desk.replace_week(experiment.minute, experiment.actions())
  desk.choose(experiment.crop)

  // An experiment with no changes is a challenge, and waits for the grower's move.
  player.set_playing(not experiment.changes.is_empty())
  Window.scroll_to("desk")
}

// An experiment's own changes are a click away, so they aren't worth asking about.
fn may_discard_changes() -> Bool {
  loop {
    actions = copy desk.week.actions
    if actions.is_empty() or experiments.all.any(experiment => experiment.actions() == actions) {
      return true
    }

    is_accepted = await dialog.confirm(
      "Start a fresh week?",
      detail: "Your changes to this one will be lost.",
      accept: "Start fresh",
      decline: "Keep this week",
    )

    // Another tab may have made a change meanwhile, which the answer wasn't about.
    if not is_accepted or desk.week.actions == actions { return is_accepted }
  }
}
