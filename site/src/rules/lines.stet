// An outline as a flat list of lines, which is what each file format is read into and written from.
import ./outline { Bookmark, Folder, Item, max_levels, times_in, times_in_item }

// A line with no address is a folder, and holds the lines after it that are indented further.
pub data Line { indent: Int, title: Text, address: Text? = none } where indent >= 0
pub data TooManyLevels {}

// This is 1 if a line from `start` up to `end` has this bookmark's id, title and address.
pub spec fn times_on_lines(
  lines: [Line],
  first_id: Int,
  start: Int,
  end: Int,
  it: Bookmark,
) -> Int {
  at = it.id - first_id
  if not (start <= at < end and 0 <= at < lines.size) { return 0 }
  if lines[at].title == it.title and lines[at].address == it.address { 1 } else { 0 }
}

// The items are numbered in the order of their lines, from `first_id`.
pub fn nest(lines: [Line], first_id: Int) -> Folder {
  // The outline has each line's bookmark once, and no others.
  claim if succeeds {
    every it: Bookmark {
      times_in(result, it) == times_on_lines(lines, first_id, 0, lines.size, it)
    }
  }

  var next = 0
  Folder { items: read_items(lines, edit next, first_id, -1, 0) }
}

fn read_items(
  lines: [Line],
  edit next: Int,
  first_id: Int,
  outer_indent: Int,
  level: Int,
) -> List<Item> {
  require 0 <= next <= lines.size
  claim if succeeds { old next <= next <= lines.size }
  claim if succeeds and next < lines.size { lines[next].indent <= outer_indent }
  claim if succeeds {
    every it: Bookmark {
      result.sum(item => times_in_item(item, it))
        == times_on_lines(lines, first_id, old next, next, it)
    }
  }

  if level > max_levels { fail TooManyLevels {} }
  var items = List<Item>()
  while lines.get(next) is some(line) and line.indent > outer_indent {
    id = first_id + next
    next += 1
    if line.address is some(address) {
      items.push(:bookmark(Bookmark { id, title: line.title, address }))
    } else {
      inside = read_items(lines, edit next, first_id, line.indent, level + 1)
      items.push(:folder(Folder { id, name: line.title, items: inside }))
    }
  }

  items
}

spec fn has_line_for(lines: [Line], bookmark: Bookmark) -> Bool {
  any line in lines {
    line.title == bookmark.title and line.address == bookmark.address
  }
}

pub fn flatten(folder: Folder, indent: Int = 0) -> List<Line> {
  claim every it: Bookmark {
    if times_in(folder, it) > 0 { has_line_for(result, it) }
  }

  var lines = List<Line>()
  for item in folder.items {
    match item {
      :bookmark(bookmark) =>
        lines.push(Line { indent, title: bookmark.title, address: bookmark.address })
      :folder(child) => {
        lines.push(Line { indent, title: child.name })
        lines.append(flatten(child, indent: indent + 1))
      }
    }
  }

  lines
}
