// Everything that a person can do to a library, short of loading another list.
import ./address { Ignored }
import ./catalog { Catalog }
import ./choices { Choices, is_left }
import ./filing { Destination }
import ./library { Library, Refusal, accounts_for_all, keeps_every_address, keeps_every_link }

pub type Change =
  | merge(sources: List<Int>, target: Int)
  | keep_only(ids: List<Int>, ignored: Ignored)
  | move(moves: List<Move>)
  | file(ids: List<Int>, destination: Destination)
  | rename(id: Int, name: Text)
  | add_folder(name: Text, parent: Int)
  | delete(ids: List<Int>)
  | put_back(id: Int)

pub data Move { id: Int, folder: Int }

// A change is made on a copy, so one that's refused partway leaves nothing half done.
pub fn changed(before: Library, change: Change) -> Library {
  claim if succeeds { accounts_for_all(result, before) }
  claim if succeeds {
    match change {
      :delete(_) => true
      :keep_only(_, ignored) => keeps_every_link(result, before, ignored)
      else => keeps_every_address(result, before)
    }
  }

  var after = before
  match change {
    :merge(sources, target) => {
      for source in sources { after.merge(source, target) }
    }
    :keep_only(ids, ignored) => after.keep_only(ids, ignored)
    :move(moves) => {
      for move in moves { after.move(move.id, move.folder) }
    }
    :file(ids, destination) => _ = after.file(Set.of(ids), destination)
    :rename(id, name) => after.rename(id, name)
    :add_folder(name, parent) => after.add_folder(name, parent)
    :delete(ids) => {
      for id in ids { after.delete(id) }
    }
    :put_back(id) => after.put_back(id)
  }

  after
}

// A change that's asked for under Strays or Duplicates, where what's left in place has to stay.
pub fn tidied(before: Library, change: Change, chosen: Choices) -> Library {
  claim if succeeds {
    was = Catalog.of(before.top)
    every id, filed in was.bookmarks {
      if is_left(chosen, filed, was) { Catalog.of(result.top).bookmarks.get(id) == filed }
    }
  }

  after = changed(before, change)
  if chosen.left.is_empty() { return after }
  (was, now) = (Catalog.of(before.top), Catalog.of(after.top))
  for id, filed in was.bookmarks {
    if chosen.is_left_in_place(filed, was) and now.bookmarks.get(id) != filed {
      fail Refusal.left_in_place
    }
  }

  after
}
