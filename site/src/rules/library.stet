// An outline with its record of removals. Only the functions here can change either.
import json { Json }
import ./address { Ignored, is_same_link }
import ./catalog { Catalog, Filed }
import ./lines { Line, nest }
import ./merging { Join, absorb_at }
import ./outline { Bookmark, Folder, max_levels, times_in, top_id }
import ./record { Removal, Removed }

pub type Refusal = gone | inside_itself | too_deep

pub type Library {
  pub readonly top: Folder = Folder {},
  pub readonly removals: List<Removal> = [],
  next_id: Int = 1,
}

pub Library is Json

pub fn Library.of(lines: [Line]) -> Library {
  Library { top: nest(lines, 1), next_id: lines.size + 1 }
}

pub spec fn holds(library: Library, bookmark: Bookmark) -> Bool {
  times_in(library.top, bookmark) > 0
}

spec fn times_kept_or_recorded(library: Library, bookmark: Bookmark) -> Int {
  times_in(library.top, bookmark)
    + library.removals.count(removal => removal.bookmark() == bookmark)
}

// Each bookmark that has left the outline is in the record, and none is made up or repeated.
pub spec fn accounts_for_all(after: Library, before: Library) -> Bool {
  every it: Bookmark {
    times_kept_or_recorded(after, it) == times_kept_or_recorded(before, it)
  }
}

// Each address that was in the outline is still there, byte for byte.
pub spec fn keeps_every_address(after: Library, before: Library) -> Bool {
  every it: Bookmark {
    if holds(before, it) {
      any kept: Bookmark { holds(after, kept) and kept.address == it.address }
    }
  }
}

// Merges two folders at every level, and drops the exact copies that then share a merged folder.
pub fn Library.merge(edit self, source: Int, target: Int) {
  claim if succeeds { keeps_every_address(self, old self) }
  claim if succeeds { accounts_for_all(self, old self) }

  joins = @join_folders(source, target)
  catalog = Catalog.of(@top)
  for (extra, kept) in exact_copies(catalog, Set.of(joins.map(join => join.target))) {
    invariant keeps_every_address(self, old self) and accounts_for_all(self, old self)

    @remove_copy(extra, kept, catalog)
  }
}

fn Library.join_folders(edit self, source: Int, target: Int) -> List<Join> {
  claim if succeeds {
    every it: Bookmark { holds(self, it) == holds(old self, it) }
  }

  claim if succeeds { accounts_for_all(self, old self) }

  before = Catalog.of(@top)
  if not before.places.has(source) { fail Refusal.gone }
  check_destination(before, source, target)
  :folder(folder) = @top.take_at(@route_to(source)) else fail Refusal.gone
  var joins = List<Join>()
  absorb_at(edit @top, @route_to(target), folder, edit joins)
  if @top.levels() > max_levels { fail Refusal.too_deep }
  for join in joins {
    invariant accounts_for_all(self, old self)

    place = before.places[join.source]
    what = Removed.merged_folder(place.name, before.path(join.target))
    @removals.push(removal_of(join.source, what, before))
  }

  joins
}

// Pairs each bookmark in these folders with an earlier one beside it that has the same address.
fn exact_copies(catalog: Catalog, folders: Set<Int>) -> List<(Filed, Filed)> {
  claim every pair in result { pair.0.bookmark.address == pair.1.bookmark.address }

  var firsts = Map<(Int, Text), Filed>(), pairs = List<(Filed, Filed)>()
  for _, filed in catalog.bookmarks {
    invariant every spot, first in firsts { first.bookmark.address == spot.1 }

    if not folders.has(filed.folder) { continue }
    spot = (filed.folder, Text(filed.bookmark.address))
    if firsts.get(spot) is some(first) { pairs.push((filed, first)) } else { firsts[spot] = filed }
  }

  pairs
}

fn Library.remove_copy(edit self, extra: Filed, kept: Filed, catalog: Catalog) {
  claim if succeeds { holds(self, kept.bookmark) }
  claim if succeeds {
    every it: Bookmark {
      it == extra.bookmark or holds(self, it) == holds(old self, it)
    }
  }

  claim if succeeds { accounts_for_all(self, old self) }

  if @top.take_at(@route_to(extra.bookmark.id)) != :bookmark(extra.bookmark) { fail Refusal.gone }
  if @top.item_at(@route_to(kept.bookmark.id)) != :bookmark(kept.bookmark) { fail Refusal.gone }
  what =
    Removed.bookmark(extra.bookmark, :same_link(kept.bookmark.address, catalog.path(kept.folder)))
  @removals.push(removal_of(extra.bookmark.id, what, catalog))
}

fn Library.route_to(self, id: Int) -> List<Int> { @top.route_to(id) else fail Refusal.gone }

fn check_destination(catalog: Catalog, id: Int, folder: Int) {
  if not catalog.places.has(folder) { fail Refusal.gone }
  if id == top_id or catalog.is_within(folder, id) { fail Refusal.inside_itself }
}

fn removal_of(id: Int, take what: Removed, catalog: Catalog) -> Removal {
  folder = catalog.parent_of(id) else fail Refusal.gone
  Removal { id, what, folder, from: catalog.path(folder) }
}
