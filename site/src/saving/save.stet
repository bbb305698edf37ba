// The week as it's kept in the browser: a record for each of the grower's actions, and a bookmark.
import page
import storage
import ../desk/desk
import ../world/greenhouse { Event }
import ./formats { Bookmark, SavedAction }
import ./old_save

internal live records =
  storage.records<SavedAction>("greenhouse-actions", on.outside_change: desk.follow_save())

live bookmark_slot = storage.slot("greenhouse-bookmark", old_save.bookmark)

pub live is_loading = @records.is_loading
pub live bookmark = @bookmark_slot.value

pub fn set_bookmark(latest: Bookmark) { @bookmark_slot.set(latest) }

// Every action that this tab has heard of, in the order that they were made.
pub fn read_actions() -> List<Event> { old_save.read_actions() + formats.in_order(@records.all) }

// A busy tab hears of the others' actions late. So it writes just what it has added and dropped,
// and never its whole week.
pub fn write(added: [Event], dropped: [Event]) {
  gone = Set.of(dropped)
  for key, record in copy @records.all {
    if gone.has(record.action) { @records.remove(key) }
  }

  old_save.drop(gone)
  for action in added {
    order = formats.next_order(@records.all, Clock.now())
    @records.set(page.uuid(), SavedAction { order, action })
  }
}
