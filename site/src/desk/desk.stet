// The week and the bay that the page shows, which are kept in step with the save. The views read
// them here, move the clock through player.stet, and make changes through changes.stet.
import ../clock { Minute }
import ../control/crops { Crop }
import ../saving/damage
import ../saving/formats { Bookmark }
import ../saving/save
import ../week { Ring, Week }
import ../world/bay { Change }
import ../world/greenhouse { Event }

// The save takes a moment to read, and until then there's no week to show.
pub var is_open = false
pub var week = Week(0, [])
pub var crop = save.bookmark.crop

pub live house = @week.at(@week.now)
pub live board = @week.board_at(@week.now)
pub live chosen_bay = @house.bay(@crop)

task save_bookmark {
  run while @is_open
  restart on @week.now, @crop

  save.set_bookmark(Bookmark { now: @week.now, crop: @crop })
}

task open_week {
  await until not save.is_loading
  follow_save()
  @week.go_to(save.bookmark.now)
  @is_open = true
}

// Brings the week into line with the save, which another tab may have changed.
pub fn follow_save() {
  actions = save.read_actions()
  if actions != @week.actions { @week = Week(@week.now, actions) }
}

internal fn make_change(crop: Crop, change: Change) {
  dropped: List<Event> = if change is :alarms(_) { [] } else { @week.actions_ahead() }
  @week.act(crop, change)
  keep([Event { minute: @week.now, crop, change }], dropped)
}

internal fn replace_week(now: Minute, actions: [Event]) {
  replaced = replace(edit @week, Week(now, actions))
  keep(actions, replaced.actions)
}

// The grower has been told of any damage, so their next change ends it.
fn keep(added: [Event], dropped: [Event]) {
  damage.clear_away()
  save.write(added, dropped)
  follow_save()
}

pub fn choose(chosen: Crop) { @crop = chosen }

internal fn go_to(minute: Minute) { @week.go_to(minute) }
internal fn go_to_next_alert() { @week.go_to_next_alert() }
internal fn play_on(until: Minute, heard: [Ring]) -> Ring? { @week.play_on(until, heard) }
