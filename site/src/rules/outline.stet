// The tree of folders and bookmarks. Each way to change it says what becomes of every bookmark,
// which is what the library's claims are built from.
import json { Json }

// The outline itself is a folder with this id and no name.
pub const top_id = 0

// Folders nest no deeper than this, so that a saved outline can always be read back.
pub const max_levels = 20

pub data Bookmark { key id: Int, title: Text, address: Text }
pub data Folder { id: Int = top_id, name: Text = "", items: List<Item> = [] }
pub type Item = bookmark(Bookmark) | folder(Folder)

pub Bookmark is Json
pub Folder is Json
pub Item is Json

pub fn Bookmark.label(self) -> Str {
  if @title.is_blank() { @address } else { @title }
}

pub fn Item.id(self) -> Int {
  match self {
    :bookmark(bookmark) => bookmark.id
    :folder(folder) => folder.id
  }
}

// How many times a bookmark occurs in an item, at any level.
pub spec fn times_in_item(item: Item, wanted: Bookmark) -> Int {
  claim result >= 0

  match item {
    :bookmark(bookmark) => if bookmark == wanted { 1 } else { 0 }
    :folder(folder) => folder.items.sum(child => times_in_item(child, wanted))
  }
}

pub spec fn times_in(folder: Folder, wanted: Bookmark) -> Int {
  folder.items.sum(child => times_in_item(child, wanted))
}

// How many times a bookmark is directly in the folder whose id is `holder`. `parent` holds the
// item.
pub spec fn times_held_item(item: Item, parent: Int, holder: Int, wanted: Bookmark) -> Int {
  match item {
    :bookmark(bookmark) => if parent == holder and bookmark == wanted { 1 } else { 0 }
    :folder(folder) => folder.items.sum(child => times_held_item(child, folder.id, holder, wanted))
  }
}

pub spec fn times_held(folder: Folder, holder: Int, wanted: Bookmark) -> Int {
  folder.items.sum(child => times_held_item(child, folder.id, holder, wanted))
}

// A route has an item's position in each folder on the way down to it.
pub fn Folder.route_to(self, id: Int) -> List<Int>? {
  if id == @id { return [] }
  for position, item in @items {
    if item.id() == id { return [position] }
    :folder(child) = item else continue
    if child.route_to(id) is some(rest) { return [position] + rest }
  }

  none
}

pub fn Folder.item_at(self, route: [Int]) -> Item {
  claim every it: Bookmark { times_in_item(result, it) <= times_in(self, it) }

  if route.size == 1 { return @items[route[0]] }
  :folder(child) = @items[route[0]] else panic("a route only goes through folders")
  child.item_at(route[1..])
}

pub fn Folder.take_at(edit self, route: [Int]) -> Item {
  claim every it: Bookmark {
    times_in(self, it) + times_in_item(result, it) == times_in(old self, it)
  }

  if route.size == 1 { return @items.remove(route[0]) }
  :folder(child) = edit @items[route[0]] else panic("a route only goes through folders")
  child.take_at(route[1..])
}

// Puts an item at the end of the folder that the route leads to.
pub fn Folder.put_in(edit self, route: [Int], take item: Item) {
  claim every it: Bookmark {
    times_in(self, it) == times_in(old self, it) + times_in_item(item, it)
  }

  claim @id == old @id
  claim if item is :folder(added) and added.items.is_empty() {
    every holder: Int {
      every it: Bookmark {
        times_held(self, holder, it) == times_held(old self, holder, it)
      }
    }
  }

  if route.is_empty() { return @items.push(item) }
  :folder(child) = edit @items[route[0]] else panic("a route only goes through folders")
  child.put_in(route[1..], item)
}

pub fn Folder.rename_at(edit self, route: [Int], name: Str) {
  claim every it: Bookmark { times_in(self, it) == times_in(old self, it) }

  if route.is_empty() {
    @name = name
    return
  }

  :folder(child) = edit @items[route[0]] else panic("a route only goes through folders")
  child.rename_at(route[1..], name)
}

pub fn Folder.folder_at(self, route: [Int]) -> read Folder {
  if route.is_empty() { return self }
  :folder(child) = @items[route[0]] else panic("a route only goes through folders")
  child.folder_at(route[1..])
}

pub fn Folder.is_folder_at(self, route: [Int]) -> Bool {
  route.is_empty() or (@items[route[0]] is :folder(child) and child.is_folder_at(route[1..]))
}

pub fn Item.has_bookmarks(self) -> Bool {
  claim result or every it: Bookmark { times_in_item(self, it) == 0 }

  :folder(folder) = self else return true
  for child in folder.items {
    if child.has_bookmarks() { return true }
  }

  false
}

// How many levels of folders there are inside this one.
pub fn Folder.levels(self) -> Int {
  var deepest = 0
  for item in @items {
    if item is :folder(child) { deepest = max(deepest, child.levels() + 1) }
  }

  deepest
}
