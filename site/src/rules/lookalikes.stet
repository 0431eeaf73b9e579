// Finds the folders that are worth merging or deleting.
import text_search
import unicode
import ./catalog { Catalog, Place }
import ./words { singular }

const paddings: List<Text> = [
  "my", "old", "more", "other", "misc", "copy", "imported", "stuff", "-",
]

// Groups the folders that have nearly one name and sit side by side, with the likeliest home first.
// "Python › Books" and "History › Books" aren't side by side, and so are left alone.
pub fn lookalikes(catalog: Catalog) -> List<List<Place>> {
  var groups = Map<(Int, List<Text>), List<Place>>()
  for place in catalog.folders() {
    subject = subject_of(place.name)
    if subject.is_empty() { continue }
    edit group = groups.get_or_insert((catalog.home_above(place.id), subject), [])

    // "Bookmarks › Other bookmarks" counts as being at the top, but isn't beside "Bookmarks".
    if not group.any(earlier => place.trail.has(earlier.id)) { group.push(place) }
  }

  groups.values()
    .filter(group => group.size >= 2)
    .map(group => group.sorted_by(place => (place.trail.size, place.name.size)))
}

fn subject_of(name: Str) -> List<Text> {
  folded = text_search.fold(name)
  var subject = List<Text>()
  for word in unicode.words(folded) {
    bare = word.trim_chars(ascii_set("()"))

    // A browser numbers its copies as in "Taxes (2)", but "Taxes 2024" is a subject of its own.
    is_copy_number = bare != word and bare.size <= 2 and bare.to_int() is not none
    if not is_copy_number and not paddings.has(bare) { subject.push(singular(bare)) }
  }

  subject
}

// The outermost folders that have no bookmark at any level.
pub fn empty_folders(catalog: Catalog) -> List<Place> {
  catalog.folders().filter(
    place => place.count == 0
      and (place.trail.size == 1 or catalog.places[place.parent()].count > 0)
  )
}
