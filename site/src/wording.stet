// What the page says about a change.
import ./rules/catalog { Catalog }
import ./rules/changes { Change }
import ./rules/library { Refusal }
import ./rules/outline { top_id }
import ./rules/own_tags { TagRefusal }
import ./rules/record { Removal }

pub table excuse(refusal: Refusal) -> Str {
  :gone           => "That's no longer in the outline."
  :inside_itself  => "A folder can't go inside itself."
  :too_deep       => "That would nest folders too deeply."
  :not_empty      => "Only a folder with no bookmarks can be deleted."
  :left_in_place  => "That bookmark has been left in place."
  :blank_name     => "A folder needs a name."
  :catch_all_name => "That's a catch-all name, so these would still be strays."
}

pub table tag_excuse(refusal: TagRefusal) -> Str {
  :blank_name      => "A tag needs a name."
  :bad_name        => "A name can only have the letters A to Z, digits, “_”, “-” and “.”."
  :blank_site      => "A tag needs a site, such as booking.com."
  :bad_site        => "Give the site as the outline shows it, with no space, “/”, “?”, “#” or “*”."
  :already_ignored => "That tag is already ignored on that site."
}

// `before` is the outline as it was, and `removals` is what the change added to the record.
pub fn news(change: Change, before: Catalog, removals: [Removal]) -> Text {
  match change {
    :merge([source], target) =>
      "Merged {quoted(before, source)} into {quoted(before, target)}. {merge_effects(removals, 1)}"
    :merge(sources, target) => "Merged {sources.size} folders into {quoted(before, target)}. {merge_effects(removals, sources.size)}"
    :keep_only(_, _) => "Removed {removals.size.with_noun("copy", "copies")}."
    :move([move]) => "Moved {quoted(before, move.id)} to {quoted(before, move.folder)}."
    :move(moves) => "Moved {moves.size.with_commas()} bookmarks."
    :file(ids, destination) => {
      folder = match destination {
        :existing(id) => quoted(before, id)
        :named(name) => "“{name.trim()}”"
      }

      "Filed {ids.size.with_noun("bookmark", "bookmarks")} in {folder}."
    }
    :rename(id, name) => "Renamed {quoted(before, id)} to “{name}”."
    :add_folder(name, _) => "Added the folder “{name}”."
    :delete([id]) => "Deleted {quoted(before, id)}."
    :delete(_) => "Deleted {removals.size} empty folders."
    :put_back(_) => "Put the bookmark back."
  }
}

pub fn merge_effects(removals: [Removal], source_count: Int) -> Text {
  copies = removals.count(removal => removal.bookmark() is not none)
  joined = (removals.size - copies - source_count).with_noun("subfolder", "subfolders")
  "{joined} joined, {copies.with_noun("exact copy", "exact copies")} dropped."
}

pub fn quoted(index: Catalog, id: Int) -> Text {
  if id == top_id { return "the top level" }
  label = index.label(id) else ""
  if label.char_count() > 60 { "“{label.first_chars(60)}…”" } else { "“{label}”" }
}
