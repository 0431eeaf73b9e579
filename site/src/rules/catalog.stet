// Where everything in an outline is, laid out flat for searching and showing.
import text_search
import ./outline { Bookmark, Folder, times_in, times_in_item, top_id }

// Folders with these names say nothing about what's in them.
const catch_all_names: List<Text> = [
  "bookmarks", "bookmarks bar", "bookmarks menu", "bookmarks toolbar", "other bookmarks",
  "mobile bookmarks", "my bookmarks", "favorites", "favourites", "favorites bar", "other favorites",
  "imported", "unsorted", "unfiled", "misc", "new folder",
]

pub fn is_catch_all_name(name: Str) -> Bool { catch_all_names.has(text_search.fold(name)) }

// A folder. `trail` has the ids of the folders on the way down to it, and then its own, and `count`
// is the number of bookmarks in it at any level.
pub data Place {
  key id: Int,
  name: Text,
  path: Text,
  trail: List<Int> = [],
  count: Int = 0,
  is_catch_all: Bool,
}

pub fn Place.parent(self) -> Int { @trail.get(@trail.size - 2) else top_id }

pub data Filed { bookmark: Bookmark, folder: Int }
pub data Catalog { places: Map<Int, Place> = Map(), bookmarks: Map<Int, Filed> = Map() }

pub fn Catalog.of(top: Folder) -> Catalog {
  // The catalog makes up no bookmark, and has an entry for each one's id.
  claim every id, filed in result.bookmarks {
    filed.bookmark.id == id and times_in(top, filed.bookmark) > 0
  }

  claim every it: Bookmark {
    if times_in(top, it) > 0 { result.bookmarks.has(it.id) }
  }

  var catalog = Catalog {}
  _ = catalog.add(top, Place {
    id: top_id,
    name: "Top level",
    path: "Top level",
    is_catch_all: true,
  })

  catalog
}

// Returns how many bookmarks the folder holds.
fn Catalog.add(edit self, folder: Folder, place: Place) -> Int {
  claim every id, filed in @bookmarks {
    (old @bookmarks).get(id) == filed
      or (filed.bookmark.id == id and times_in(folder, filed.bookmark) > 0)
  }

  claim every it: Bookmark {
    if times_in(folder, it) > 0 or (old @bookmarks).has(it.id) { @bookmarks.has(it.id) }
  }

  @places[place.id] = place
  var count = 0
  for at, item in folder.items {
    invariant every it: Bookmark {
      is_done = folder.items[..at].sum(done => times_in_item(done, it)) > 0
      if is_done or (old @bookmarks).has(it.id) { @bookmarks.has(it.id) }
    }

    match item {
      :bookmark(bookmark) => {
        @bookmarks[bookmark.id] = Filed { bookmark, folder: place.id }
        count += 1
      }
      :folder(child) => count += @add(child, place_inside(place, child))
    }
  }

  @places[place.id].count = count
  count
}

fn place_inside(outer: Place, folder: Folder) -> Place {
  Place {
    id: folder.id,
    name: folder.name,
    path: if outer.id == top_id { folder.name } else { "{outer.path} › {folder.name}" },
    trail: outer.trail + [folder.id],
    is_catch_all: outer.is_catch_all and is_catch_all_name(folder.name),
  }
}

pub fn Catalog.folders(self) -> List<Place> { @places.values().filter(place => place.id != top_id) }

pub fn Catalog.path(self, folder: Int) -> Text { @places[folder].path }

// The top level counts as a catch-all. A bookmark in one is either a stray or left in place.
pub fn Catalog.is_in_catch_all(self, filed: Filed) -> Bool { @places[filed.folder].is_catch_all }

pub fn Catalog.in_catch_alls(self) -> List<Filed> {
  @bookmarks.values().filter(filed => @is_in_catch_all(filed))
}

// `left` has the bookmarks for which "Leave it here" was chosen, wherever they are now.
pub fn Catalog.strays(self, left: Set<Bookmark>) -> List<Filed> {
  claim every filed in result { not left.has(filed.bookmark) }

  @bookmarks.values().filter(filed => @is_in_catch_all(filed) and not left.has(filed.bookmark))
}

pub fn Catalog.totals(self, left: Set<Bookmark>) -> Text {
  bookmarks = @bookmarks.size.with_noun("bookmark", "bookmarks")
  folders = @folders().size.with_noun("folder", "folders")
  "{bookmarks}, {folders}, {@strays(left).size.with_noun("stray", "strays")}"
}

// Whether `folder` is `outer` itself, or is somewhere inside it.
pub fn Catalog.is_within(self, folder: Int, outer: Int) -> Bool {
  @places.get(folder) is some(place) and place.trail.has(outer)
}

// A catch-all folder is no home, so the folders in one count as being at the top.
pub fn Catalog.home_above(self, folder: Int) -> Int {
  parent = @places[folder].parent()
  if @places[parent].is_catch_all { top_id } else { parent }
}

pub fn Catalog.parent_of(self, id: Int) -> Int? {
  if @bookmarks.get(id) is some(filed) { filed.folder } else { @places.get(id)?.parent() }
}

pub fn Catalog.label(self, id: Int) -> Text? {
  if @bookmarks.get(id) is some(filed) {
    filed.bookmark.label()
  } else {
    (try @places.get(id)).name
  }
}
