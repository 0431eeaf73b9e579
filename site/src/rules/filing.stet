// Gathers bookmarks from all over an outline, and puts them in one folder.
import ./outline { Bookmark, Folder, times_held, times_held_item, times_in, times_in_item }

// A folder that's `named` is looked for, or else made, in the one that holds the first bookmark.
pub type Destination = existing(folder: Int) | named(Text)

// Takes out the bookmarks that have these ids, and returns them in outline order.
pub fn gather(edit folder: Folder, ids: Set<Int>) -> List<Bookmark> {
  claim folder.id == old folder.id
  claim every it: Bookmark {
    times_in(folder, it) + result.count(one => one == it) == times_in(old folder, it)
      and result.count(one => one == it)
        == if ids.has(it.id) { times_in(old folder, it) } else { 0 }
  }

  claim every holder: Int {
    every it: Bookmark {
      times_held(folder, holder, it)
        == if ids.has(it.id) { 0 } else { times_held(old folder, holder, it) }
    }
  }

  items = replace(edit folder.items, [])
  var taken = List<Bookmark>()
  for at, item in items {
    invariant every it: Bookmark {
      seen = items[..at].sum(done => times_in_item(done, it))
      times_in(folder, it) + taken.count(one => one == it) == seen
        and taken.count(one => one == it) == if ids.has(it.id) { seen } else { 0 }
    }

    invariant every holder: Int {
      every it: Bookmark {
        seen = items[..at].sum(done => times_held_item(done, folder.id, holder, it))
        times_held(folder, holder, it) == if ids.has(it.id) { 0 } else { seen }
      }
    }

    match item {
      :bookmark(bookmark) if ids.has(bookmark.id) => taken.push(bookmark)
      :bookmark(_) => folder.items.push(item)
      :folder(child) => {
        var rest = child
        taken.append(gather(edit rest, ids))
        folder.items.push(:folder(rest))
      }
    }
  }

  taken
}

// Puts the bookmarks at the end of the folder whose id is `target`. Returns false if there's none.
pub fn settle(edit folder: Folder, target: Int, bookmarks: [Bookmark]) -> Bool {
  claim folder.id == old folder.id
  claim result or identical(folder, old folder)
  claim if result {
    every it: Bookmark {
      times_in(folder, it) == times_in(old folder, it) + bookmarks.count(one => one == it)
    }
  }

  claim if result {
    every holder: Int {
      every it: Bookmark {
        added = if holder == target { bookmarks.count(one => one == it) } else { 0 }
        times_held(folder, holder, it) == times_held(old folder, holder, it) + added
      }
    }
  }

  if folder.id == target {
    for bookmark in bookmarks { folder.items.push(:bookmark(bookmark)) }
    return true
  }

  for at in 0..folder.items.size {
    :folder(child) = edit folder.items[at] else continue
    if settle(edit child, target, bookmarks) { return true }
  }

  false
}
