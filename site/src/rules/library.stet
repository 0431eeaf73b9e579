// An outline with its record of removals. Only the functions here can change either. One that's
// refused may have done part of its work, so the page goes through `changes.changed`.
import json { Json }
import unicode
import ./address { Ignored, is_same_link }
import ./catalog { Catalog, is_catch_all_name }
import ./duplicates { Spare, exact_spares, spares_for }
import ./filing { Destination, gather, settle }
import ./lines { Line, nest, times_on_lines }
import ./merging { Join, absorb_at, namesake_in }
import ./outline { Bookmark, Folder, max_levels, times_held, times_in, top_id }
import ./record { Removal, Removed, successor }

pub type Refusal =
  | gone
  | inside_itself
  | too_deep
  | not_empty
  | left_in_place
  | blank_name
  | catch_all_name

pub type Library {
  pub readonly top: Folder = Folder {},
  pub readonly removals: List<Removal> = [],
  next_id: Int = 1,
}

pub Library is Json

pub fn Library.of(lines: [Line]) -> Library {
  claim if succeeds { result.removals.is_empty() }
  claim if succeeds {
    every it: Bookmark {
      times_in(result.top, it) == times_on_lines(lines, 1, 0, lines.size, it)
    }
  }

  Library { top: nest(lines, 1), next_id: lines.size + 1 }
}

pub fn Library.add_lines(edit self, lines: [Line]) {
  claim identical(@removals, old @removals)
  claim if succeeds {
    every it: Bookmark {
      times_in(@top, it)
        == times_in(old @top, it) + times_on_lines(lines, old @next_id, 0, lines.size, it)
    }
  }

  @top.items.append(nest(lines, @next_id).items)
  @next_id += lines.size
}

// No item that's made from now on gets this id.
pub fn Library.reserve(edit self, id: Int) { @next_id = max(@next_id, id + 1) }

// What one change has added to the record.
pub fn Library.removals_since(self, before: Library) -> List<Removal> {
  @removals[min(before.removals.size, @removals.size)..]
}

pub spec fn holds(library: Library, bookmark: Bookmark) -> Bool {
  times_in(library.top, bookmark) > 0
}

spec fn times_kept_or_recorded(library: Library, bookmark: Bookmark) -> Int {
  times_in(library.top, bookmark)
    + library.removals.count(removal => removal.bookmark() == bookmark)
}

// Each bookmark that has left the outline is in the record, and none is made up or repeated.
pub spec fn accounts_for_all(after: Library, before: Library) -> Bool {
  every it: Bookmark {
    times_kept_or_recorded(after, it) == times_kept_or_recorded(before, it)
  }
}

pub spec fn has_same_bookmarks(after: Library, before: Library) -> Bool {
  every it: Bookmark { holds(after, it) == holds(before, it) }
}

// Each address that was in the outline is still there, byte for byte, under each title that it had.
// A title may hold a second address, or the rest of one that had a space in it.
pub spec fn keeps_every_address(after: Library, before: Library) -> Bool {
  every it: Bookmark {
    if holds(before, it) {
      any kept: Bookmark {
        holds(after, kept) and kept.address == it.address and kept.title == it.title
      }
    }
  }
}

// Each link that was in the outline is still there, though perhaps in another disguise.
pub spec fn keeps_every_link(after: Library, before: Library, ignored: Ignored) -> Bool {
  every it: Bookmark {
    if holds(before, it) {
      any kept: Bookmark {
        holds(after, kept) and is_same_link(kept.address, it.address, ignored)
      }
    }
  }
}

// Merges two folders at every level, and drops the exact copies that then share a merged folder.
pub fn Library.merge(edit self, source: Int, target: Int) {
  claim if succeeds { keeps_every_address(self, old self) }
  claim if succeeds { accounts_for_all(self, old self) }

  before = Catalog.of(@top)
  merged = Set.of(@join_folders(source, target, before).map(join => join.target))
  after = Catalog.of(@top)
  for spare in exact_spares(after.bookmarks.values().filter(filed => merged.has(filed.folder))) {
    // A copy only goes while its twin is still in the outline, so no step loses an address.
    invariant keeps_every_address(self, old self) and accounts_for_all(self, old self)

    @remove_spare(spare, before, after.path(spare.kept.folder))
  }
}

// Removes every other copy of the links that these bookmarks have.
pub fn Library.keep_only(edit self, ids: [Int], ignored: Ignored) {
  claim if succeeds { keeps_every_link(self, old self, ignored) }
  claim if succeeds { accounts_for_all(self, old self) }

  catalog = Catalog.of(@top)
  keepers = ids.map(id => catalog.bookmarks.get(id) else fail Refusal.gone)
  for spare in spares_for(keepers, catalog.bookmarks.values(), ignored) {
    @remove_spare(spare, catalog, catalog.path(spare.kept.folder))
  }
}

fn Library.join_folders(edit self, source: Int, target: Int, before: Catalog) -> List<Join> {
  claim if succeeds { has_same_bookmarks(self, old self) }

  claim if succeeds { accounts_for_all(self, old self) }

  if not before.places.has(source) { fail Refusal.gone }
  @check_destination(source, target)
  :folder(folder) = @top.take_at(@route_to(source)) else fail Refusal.gone
  var joins = List<Join>()
  absorb_at(edit @top, @route_to(target), folder, edit joins)
  @check_levels()
  for join in joins {
    place = before.places[join.source]
    what = Removed.merged_folder(place.name, join.target, before.path(join.target))
    @removals.push(removal_of(join.source, what, before))
  }

  joins
}

fn Library.remove_spare(edit self, spare: Spare, before: Catalog, kept_in: Str) {
  claim if succeeds { holds(self, spare.kept.bookmark) }
  claim if succeeds {
    every it: Bookmark {
      it == spare.extra.bookmark or holds(self, it) == holds(old self, it)
    }
  }

  claim if succeeds { accounts_for_all(self, old self) }

  (extra, kept) = (spare.extra.bookmark, spare.kept.bookmark)
  if @top.take_at(@route_to(extra.id)) != :bookmark(extra) { fail Refusal.gone }
  if @top.item_at(@route_to(kept.id)) != :bookmark(kept) { fail Refusal.gone }
  @removals.push(removal_of(extra.id, :bookmark(extra, :same_link(kept.address, kept_in)), before))
}

pub fn Library.move(edit self, id: Int, folder: Int) {
  claim if succeeds {
    has_same_bookmarks(self, old self) and accounts_for_all(self, old self)
  }

  @check_destination(id, folder)
  item = @top.take_at(@route_to(id))
  @top.put_in(@route_to(folder), item)
  if item is :folder(_) { @check_levels() }
}

// Moves these bookmarks to the end of one folder, in outline order. Returns that folder's id.
pub fn Library.file(edit self, ids: Set<Int>, destination: Destination) -> Int {
  // Filing loses none, and moves exactly the bookmarks that were chosen.
  claim identical(@removals, old @removals)
  claim if succeeds {
    every it: Bookmark { times_in(@top, it) == times_in(old @top, it) }
  }

  claim if succeeds and destination is :existing(id) { result == id }
  claim if succeeds {
    every holder: Int {
      every it: Bookmark {
        once_moved = if holder == result { times_in(old @top, it) } else { 0 }
        times_held(@top, holder, it)
          == if ids.has(it.id) { once_moved } else { times_held(old @top, holder, it) }
      }
    }
  }

  chosen = Catalog.of(@top).bookmarks.values().filter(filed => ids.has(filed.bookmark.id))
  if chosen.is_empty() or chosen.size != ids.size { fail Refusal.gone }
  folder = match destination {
    :existing(id) => id
    :named(name) => @find_or_add_folder(unicode.trim(name), chosen[0].folder)
  }

  taken = gather(edit @top, ids)
  if not settle(edit @top, folder, taken) { fail Refusal.gone }
  folder
}

fn Library.find_or_add_folder(edit self, name: Str, parent: Int) -> Int {
  if name.is_empty() { fail Refusal.blank_name }
  if is_catch_all_name(name) { fail Refusal.catch_all_name }
  holder = @top.folder_at(@route_to_folder(parent))
  if namesake_in(holder, name) is some(position) { return holder.items[position].id() }
  @add_folder(name, parent)
  @next_id - 1
}

pub fn Library.rename(edit self, id: Int, name: Str) {
  claim if succeeds {
    has_same_bookmarks(self, old self) and accounts_for_all(self, old self)
  }

  @top.rename_at(@route_to_folder(id), name)
}

pub fn Library.add_folder(edit self, name: Str, parent: Int) {
  claim if succeeds {
    has_same_bookmarks(self, old self) and accounts_for_all(self, old self)
  }

  @top.put_in(@route_to_folder(parent), :folder(Folder { id: @next_id, name }))
  @next_id += 1
  @check_levels()
}

// Deletes one bookmark, or a folder that has no bookmarks at any level.
pub fn Library.delete(edit self, id: Int) {
  claim if succeeds { accounts_for_all(self, old self) }

  if id == top_id { fail Refusal.gone }
  before = Catalog.of(@top)
  item = @top.take_at(@route_to(id))
  if item is :bookmark(bookmark) {
    return @removals.push(removal_of(id, :bookmark(bookmark, :deleted), before))
  }

  if item.has_bookmarks() { fail Refusal.not_empty }
  for place in before.folders() {
    if place.trail.has(id) {
      @removals.push(removal_of(place.id, :empty_folder(place.name), before))
    }
  }
}

// Takes a bookmark off the record, and returns it to the outline.
pub fn Library.put_back(edit self, id: Int) {
  claim if succeeds {
    keeps_every_address(self, old self) and accounts_for_all(self, old self)
  }

  position = @removals.find_where(removal => removal.id == id) else fail Refusal.gone
  removal = @removals.remove(position)
  bookmark = removal.bookmark() else fail Refusal.gone
  @top.put_in(@top.route_to(successor(@removals, removal.folder)) else [], :bookmark(bookmark))
}

fn Library.route_to(self, id: Int) -> List<Int> { @top.route_to(id) else fail Refusal.gone }

fn Library.route_to_folder(self, id: Int) -> List<Int> {
  route = @route_to(id)
  if not @top.is_folder_at(route) { fail Refusal.gone }
  route
}

fn Library.check_destination(self, id: Int, folder: Int) {
  if @route_to_folder(folder).starts_with(@route_to(id)) { fail Refusal.inside_itself }
}

fn Library.check_levels(self) {
  if @top.levels() > max_levels { fail Refusal.too_deep }
}

fn removal_of(id: Int, take what: Removed, catalog: Catalog) -> Removal {
  folder = catalog.parent_of(id) else fail Refusal.gone
  Removal { id, what, folder, from: catalog.path(folder) }
}
