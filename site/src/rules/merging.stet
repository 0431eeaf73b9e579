// Pours one folder into another, at every level.
import unicode
import ./outline { Bookmark, Folder, Item, times_in, times_in_item }

// The folder `source` is gone, and what it held is now in `target`.
pub data Join { key source: Int, target: Int }

// Subfolders with the same name are merged in turn. Each merge is added to `joins`.
pub fn absorb(edit target: Folder, source: Folder, edit joins: List<Join>) {
  claim every it: Bookmark {
    times_in(target, it) == times_in(old target, it) + times_in(source, it)
  }

  joins.push(Join { source: source.id, target: target.id })
  for at, item in source.items {
    invariant every it: Bookmark {
      times_in(target, it)
        == times_in(old target, it) + source.items[..at].sum(done => times_in_item(done, it))
    }

    if item is :folder(child) and namesake_in(target, child.name) is some(position) {
      :folder(twin) = edit target.items[position] else panic("a namesake is a folder")
      absorb(edit twin, child, edit joins)
    } else {
      target.items.push(item)
    }
  }
}

// The same, for the folder that a route leads to.
pub fn absorb_at(edit top: Folder, route: [Int], source: Folder, edit joins: List<Join>) {
  claim every it: Bookmark {
    times_in(top, it) == times_in(old top, it) + times_in(source, it)
  }

  if route.is_empty() { return absorb(edit top, source, edit joins) }
  :folder(child) = edit top.items[route[0]] else panic("a route only goes through folders")
  absorb_at(edit child, route[1..], source, edit joins)
}

pub fn namesake_in(folder: Folder, name: Str) -> Int? {
  wanted = unicode.name_key(name)
  folder.items.find_where(item => item is :folder(child) and unicode.name_key(child.name) == wanted)
}
