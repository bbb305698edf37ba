// The old save is the one text in which older versions of the page kept the whole week. It still
// opens, and its actions can be dropped, but none is added to it.
import storage
import ../desk/desk
import ../world/greenhouse { Event }
import ./formats { Bookmark, OldSave }

internal const key = "greenhouse"

internal live slot = storage.slot(key, OldSave {}, on.outside_change: desk.follow_save())

// These are as of when it could last be read, so damage takes none of them off the page.
internal var actions: List<Event> = []

// This stands in until a bookmark is saved.
internal live bookmark = Bookmark { now: @slot.value.now, crop: @slot.value.crop }

internal fn read_actions() -> List<Event> {
  if @slot.found is some(found) { @actions = found.actions }
  @actions
}

internal fn drop(gone: Set<Event>) {
  if @actions.any(action => gone.has(action)) {
    @slot.change(it => it.actions.retain(action => not gone.has(action)))
  }
}
