// Finds the bookmarks that are one link in different disguises.
import ./address {
  Ignored, OwnTag, Parts, is_same_link, is_tracking_tag, link_of, loose_link_of, parts_of,
}
import ./catalog { Catalog, Filed }
import ./outline { Bookmark }

const address_marks = ascii_set("/.:?")

pub data Group { copies: List<Filed> } where copies.size >= 2

pub fn Group.id(self) -> Int { @copies[0].bookmark.id }

pub fn Group.bookmarks(self) -> List<Bookmark> { @copies.map(filed => filed.bookmark) }

pub fn groups_of(bookmarks: [Filed], ignored: Ignored) -> List<Group> {
  claim every group in result {
    every a in group.copies {
      every b in group.copies {
        is_same_link(a.bookmark.address, b.bookmark.address, ignored)
      }
    }
  }

  claim every group in result {
    every filed in group.copies { bookmarks.has(filed) }
  }

  // No copy is missed.
  claim every a in bookmarks {
    every b in bookmarks {
      if a != b and is_same_link(a.bookmark.address, b.bookmark.address, ignored) {
        any group in result { group.copies.has(a) and group.copies.has(b) }
      }
    }
  }

  found = by_link(bookmarks, ignored)
  var groups = List<Group>()
  for _, copies in found {
    invariant every link, done in found {
      _rest.has(link) or done.size < 2 or any group in groups { group.copies == done }
    }

    if copies.size >= 2 { groups.push(Group { copies }) }
  }

  groups
}

fn by_link(bookmarks: [Filed], ignored: Ignored) -> Map<Parts, List<Filed>> {
  claim every link, copies in result {
    every filed in copies {
      link_of(filed.bookmark.address, ignored) == link and bookmarks.has(filed)
    }
  }

  claim every filed in bookmarks {
    result.get(link_of(filed.bookmark.address, ignored)) is some(copies) and copies.has(filed)
  }

  var found = Map<Parts, List<Filed>>()
  for filed in bookmarks {
    found.get_or_insert(link_of(filed.bookmark.address, ignored), []).push(filed)
  }

  found
}

// A pasted row leaves a second address, or the rest of one that has a space, in its title. So if
// such titles differ, these may be different pages after all.
pub fn Group.is_doubtful(self, tags: [OwnTag]) -> Bool {
  @copies.any(filed => filed.bookmark.title != @copies[0].bookmark.title)
    and @copies.any(filed => may_have_address_in_title(filed.bookmark, tags))
}

fn may_have_address_in_title(bookmark: Bookmark, tags: [OwnTag]) -> Bool {
  link = loose_link_of(bookmark.address, tags)

  // A browser names a page that has no title after its address.
  is_own = ["", "https://"].any(scheme => loose_link_of("{scheme}{bookmark.title}", tags) == link)
  not is_own
    and bookmark.title.words()
      .list()
      .any(word => word.trim_end_chars(address_marks).cut_in(address_marks).1 is not none)
}

// The copy to keep unless the person picks another, or none if they have to pick. Being filed
// matters most, since that took work.
pub fn Group.best(self, catalog: Catalog, tags: [OwnTag]) -> Int? {
  if @is_doubtful(tags) { return none }
  best = @copies.min_by(filed => {
    parts = parts_of(filed.bookmark.address)
    tag_count = parts.parameters.count(parameter => is_tracking_tag(parameter, parts.site(), tags))
    (
      catalog.is_in_catch_all(filed),
      tag_count,
      parts.scheme == "http://",
      filed.bookmark.title.is_blank(),
    )
  })

  best?.bookmark.id else panic("a group is never empty")
}

// A bookmark to remove, and the one that stands in for it.
pub data Spare { extra: Filed, kept: Filed }

// The other copies of each of the bookmarks that are to be kept.
pub fn spares_for(keepers: [Filed], bookmarks: [Filed], ignored: Ignored) -> List<Spare> {
  claim every spare in result {
    is_same_link(spare.kept.bookmark.address, spare.extra.bookmark.address, ignored)
  }

  kept_by_link = by_link(keepers, ignored)
  var spares = List<Spare>()
  for extra in bookmarks {
    chosen = kept_by_link.get(link_of(extra.bookmark.address, ignored)) else continue
    if not chosen.has(extra) { spares.push(Spare { extra, kept: chosen[0] }) }
  }

  spares
}

// The bookmarks that have the very same title and address as an earlier one in their own folder.
pub fn exact_spares(bookmarks: [Filed]) -> List<Spare> {
  claim every spare in result { spare.kept.bookmark.address == spare.extra.bookmark.address }
  claim every spare in result { spare.kept.bookmark.title == spare.extra.bookmark.title }

  var firsts = Map<(Int, Text, Text), Filed>(), spares = List<Spare>()
  for extra in bookmarks {
    invariant every spot, first in firsts {
      first.bookmark.address == spot.1 and first.bookmark.title == spot.2
    }

    spot = (extra.folder, Text(extra.bookmark.address), Text(extra.bookmark.title))
    if firsts.get(spot) is some(kept) {
      spares.push(Spare { extra, kept })
    } else {
      firsts[spot] = extra
    }
  }

  spares
}
