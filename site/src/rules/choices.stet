// What the person has decided about a list, short of editing it.
import json { Json }
import ./catalog { Catalog }
import ./duplicates { Group }
import ./homes { Suggestion }
import ./outline { Bookmark }

pub data Choices {
  // The bookmarks that were chosen to stay, whatever becomes of their groups.
  kept: Set<Bookmark> = Set(),
  // Each of these is a stray, and a folder that was turned down for it.
  declined: Set<(Bookmark, Int)> = Set(),
}

pub Choices is Json

pub fn Choices.keep(edit self, group: Group, chosen: [Bookmark]) {
  for bookmark in group.bookmarks() { @kept.swap_remove(bookmark) }
  for bookmark in chosen { @kept.add(bookmark) }
}

// Returns none if all of the copies stay.
pub fn Choices.keeper_of(self, group: Group, catalog: Catalog) -> Int? {
  // A copy that was chosen to stay is never marked to go.
  claim every it in group.bookmarks() {
    if @kept.has(it) { result is none or result == it.id }
  }

  match group.bookmarks().filter(bookmark => @kept.has(bookmark)) {
    [] => group.best(catalog)
    [only] => only.id
    else => none
  }
}

pub fn Choices.decline(edit self, offer: Suggestion) { @declined.add((offer.stray, offer.folder)) }

pub fn Choices.has_declined(self, offer: Suggestion) -> Bool {
  @declined.has((offer.stray, offer.folder))
}
