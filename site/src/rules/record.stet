// The record of everything that has left the outline.
import json { Json }
import ./outline { Bookmark }

// `kept` is the address of the bookmark that stayed, and `kept_in` is where that was at the time.
pub type Reason = same_link(kept: Text, kept_in: Text) | deleted

pub type Removed =
  | bookmark(bookmark: Bookmark, reason: Reason)
  | merged_folder(name: Text, target: Int, into: Text)
  | empty_folder(name: Text)

// `from` is the path that the folder `folder` had at the time.
pub data Removal { key id: Int, what: Removed, folder: Int, from: Text }

pub Reason is Json
pub Removed is Json
pub Removal is Json

pub fn Removal.bookmark(self) -> Bookmark? {
  if @what is :bookmark(bookmark, _) { bookmark } else { none }
}

pub fn Removal.title(self) -> Text {
  match @what {
    :bookmark(bookmark, _) => bookmark.label()
    :merged_folder(name, _, _) | :empty_folder(name) => name
  }
}

pub fn Removal.why(self) -> Text {
  match @what {
    :bookmark(bookmark, :same_link(kept, kept_in)) if kept == bookmark.address =>
      "Exact copy of one kept in {kept_in}"
    :bookmark(_, :same_link(kept, kept_in)) => "Same link as {kept}, kept in {kept_in}"
    :bookmark(_, :deleted) => "Deleted by hand"
    :merged_folder(_, _, into) => "Folder merged into {into}"
    :empty_folder(_) => "Empty folder deleted"
  }
}

// The folder that this one has become part of, through any number of merges.
pub fn successor(removals: [Removal], folder: Int) -> Int {
  var current = folder
  for removal in removals {
    if removal.id == current and removal.what is :merged_folder(_, target, _) { current = target }
  }

  current
}

pub fn write(removals: [Removal]) -> Text { removals.map(removal => write_one(removal)).join("\n") }

fn write_one(removal: Removal) -> Text {
  address = if removal.bookmark() is some(bookmark) {
    "  Address: {bookmark.address}\n"
  } else {
    ""
  }

  "{removal.title()}\n{address}  Was in: {removal.from}\n  Why: {removal.why()}\n"
}
