// An outline as a flat list of lines, which is what each file format is read into and written from.
import ./outline { Bookmark, Folder, Item, max_levels }

// A line with no address is a folder, and holds the lines after it that are indented further.
pub data Line { indent: Int, title: Text, address: Text? = none }
pub data TooManyLevels {}

// The items are numbered in the order of their lines, from `first_id`.
pub fn nest(lines: [Line], first_id: Int) -> Folder {
  var next = 0
  Folder { items: read_items(lines, edit next, first_id, -1, 0) }
}

fn read_items(
  lines: [Line],
  edit next: Int,
  first_id: Int,
  outer_indent: Int,
  level: Int,
) -> List<Item> {
  if level > max_levels { fail TooManyLevels {} }
  var items = List<Item>()
  while lines.get(next) is some(line) and line.indent > outer_indent {
    id = first_id + next
    next += 1
    if line.address is some(address) {
      items.push(:bookmark(Bookmark { id, title: line.title, address }))
    } else {
      inside = read_items(lines, edit next, first_id, line.indent, level + 1)
      items.push(:folder(Folder { id, name: line.title, items: inside }))
    }
  }

  items
}

pub fn flatten(folder: Folder, indent: Int = 0) -> List<Line> {
  var lines = List<Line>()
  for item in folder.items {
    match item {
      :bookmark(bookmark) =>
        lines.push(Line { indent, title: bookmark.title, address: bookmark.address })
      :folder(child) => {
        lines.push(Line { indent, title: child.name })
        lines.append(flatten(child, indent: indent + 1))
      }
    }
  }

  lines
}
