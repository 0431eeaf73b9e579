// What the person has decided about a list, short of editing it.
import json { Json }
import ./address { OwnTag }
import ./catalog { Catalog, Filed }
import ./duplicates { Group }
import ./homes { Suggestion }
import ./outline { Bookmark }

pub data Choices {
  // The bookmarks that were chosen to stay, whatever becomes of their groups.
  kept: Set<Bookmark> = Set(),
  // Each of these is a stray, and a folder that was turned down for it.
  declined: Set<(Bookmark, Int)> = Set(),
  // The bookmarks for which "Leave it here" was chosen, wherever they are now.
  left: Set<Bookmark> = Set(),
  // The members of the proposals that got "No thanks".
  dismissed: Set<Bookmark> = Set(),
}

pub Choices is Json

pub fn Choices.keep(edit self, group: Group, chosen: [Bookmark]) {
  for bookmark in group.bookmarks() { @kept.swap_remove(bookmark) }
  for bookmark in chosen { @kept.add(bookmark) }
}

// Returns none if all of the copies stay.
pub fn Choices.keeper_of(self, group: Group, catalog: Catalog, tags: [OwnTag]) -> Int? {
  // A copy that was chosen to stay is never marked to go.
  claim every it in group.bookmarks() {
    if @kept.has(it) { result is none or result == it.id }
  }

  match group.bookmarks().filter(bookmark => @kept.has(bookmark)) {
    [] => group.best(catalog, tags)
    [only] => only.id
    else => none
  }
}

// The ids of the copies that stay. The keeper comes first, so that it's the one that the record
// names.
pub fn Choices.staying(self, group: Group, catalog: Catalog, tags: [OwnTag]) -> List<Int> {
  claim every it in group.copies {
    if @kept.has(it.bookmark) or is_left(self, it, catalog) { result.has(it.bookmark.id) }
  }

  keeper = @keeper_of(group, catalog, tags) else return group.copies.map(it => it.bookmark.id)
  others = group.copies.filter(it => it.bookmark.id != keeper and @is_left_in_place(it, catalog))
  [keeper] + others.map(it => it.bookmark.id)
}

pub fn Choices.decline(edit self, offer: Suggestion) { @declined.add((offer.stray, offer.folder)) }

pub fn Choices.has_declined(self, offer: Suggestion) -> Bool {
  @declined.has((offer.stray, offer.folder))
}

pub fn Choices.dismiss(edit self, members: [Bookmark]) { @dismissed.extend(members) }

pub fn Choices.leave(edit self, strays: [Bookmark]) { @left.extend(strays) }

// The mark counts only where the bookmark would otherwise be a stray.
pub fn Choices.is_left_in_place(self, filed: Filed, catalog: Catalog) -> Bool {
  claim result == is_left(self, filed, catalog)

  catalog.is_in_catch_all(filed) and @left.has(filed.bookmark)
}

pub spec fn is_left(chosen: Choices, filed: Filed, catalog: Catalog) -> Bool {
  chosen.left.has(filed.bookmark)
    and catalog.places.get(filed.folder) is some(it)
    and it.is_catch_all
}

// Whether `ask_again` has anything to take back.
pub fn Choices.has_answered(self, bookmark: Bookmark) -> Bool {
  @left.has(bookmark) or @dismissed.has(bookmark) or @declined.any(it => it.0 == bookmark)
}

pub fn Choices.ask_again(edit self, bookmark: Bookmark) {
  @left.swap_remove(bookmark)
  @dismissed.swap_remove(bookmark)
  @declined.retain(it => it.0 != bookmark)
}
