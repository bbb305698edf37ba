// Damage is whatever was saved and can't be read. The grower is warned of it on each visit, until
// their next change clears it away.
import json
import widgets/toasts
import ../desk/desk
import ./formats { OldSave }
import ./old_save
import ./save

// This looks only as the page opens, since later damage to the old save leaves the week as it is.
// If a record is damaged too, its warning does for both.
task warn_of_old_save {
  run while desk.is_open

  if old_save.slot.is_unreadable and save.records.unreadable.is_empty() { warn() }
}

task warn_of_records {
  run while desk.is_open and (save.records.is_unavailable or not save.records.unreadable.is_empty())
  restart on save.records.unreadable

  warn()
}

fn warn() {
  text = if desk.week.actions.is_empty() {
    "Your saved week couldn't be read, so this is a fresh one, without your changes."
  } else {
    "Some of your saved changes couldn't be read, so this week is without them."
  }

  toasts.show(text, kind: :warning, duration: 0s)
}

// Every action that could be read stays.
pub fn clear_away() {
  for key in copy save.records.unreadable { save.records.remove(key) }
  mend_old_save()
}

// If the old save is damaged or gone, this puts back those of its actions that are on show, if any.
fn mend_old_save() {
  old_save.slot.read_again()
  is_gone = old_save.slot.found is none and not old_save.actions.is_empty()
  if not old_save.slot.is_unreadable and not is_gone { return }

  // Stet's slot skips a value that it already holds, even over damage, so this is written directly.
  // The slot is then set too, or after a failed save it would take the text for another tab's.
  mended = OldSave { ..old_save.slot.value, actions: old_save.actions }
  is_mended = Storage.set(:local, old_save.key, json.encode(mended))
  old_save.slot.set(mended)

  // Removing takes no room. But if there's something to lose, the damage stays to be warned of.
  if not is_mended and old_save.actions.is_empty() { _ = Storage.set(:local, old_save.key, none) }
}
