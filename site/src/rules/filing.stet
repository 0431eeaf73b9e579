// Gathers bookmarks from all over an outline, and puts them in one folder.
import ./outline { Bookmark, Folder, Item }

// A folder that's `named` is looked for, or else made, in the one that holds the first bookmark.
pub type Destination = existing(folder: Int) | named(Text)

// Takes out the bookmarks that have these ids, and returns them in outline order.
pub fn gather(edit folder: Folder, ids: Set<Int>) -> List<Bookmark> {
  var taken = List<Bookmark>()
  for item in replace(edit folder.items, []) {
    match item {
      :bookmark(bookmark) if ids.has(bookmark.id) => taken.push(bookmark)
      :bookmark(_) => folder.items.push(item)
      :folder(child) => {
        var rest = child
        taken.append(gather(edit rest, ids))
        folder.items.push(:folder(rest))
      }
    }
  }

  taken
}
