import json
import ./catalog { Catalog }
import ./helpers { library_of, outline_of }
import ./indented
import ./library { Refusal }
import ./outline { Bookmark, max_levels, top_id }

const small = "A\n  B\n    Rye | https://a.com\nC\nSoup | https://b.com"

fn after(changes: [Change]) -> Library {
  var library = library_of(small)
  for change in changes { library = changed(library, change) }
  library
}

test "bookmarks and folders can be moved, and folders added and renamed" {
  library = after([
    :add_folder("D", 4),
    :rename(2, "Bread"),
    :move([Move { id: 2, folder: 6 }, Move { id: 5, folder: 1 }]),
  ])
  expect outline_of(library)
    == "A\n  Soup | https://b.com\nC\n  D\n    Bread\n      Rye | https://a.com"
  expect library.removals.is_empty()
}

expect after([:move([Move { id: 1, folder: 2 }])]) fails Refusal.inside_itself
expect after([:delete([1])]) fails Refusal.not_empty
expect after([:delete([3]), :put_back(3), :put_back(3)]) fails Refusal.gone

test "filing keeps outline order and exact copies, in a folder that's made beside the first" {
  library = library_of(
    "Misc\n Rye | https://a.com\n Oat | https://o.com\nRye | https://a.com\nPie | https://p.com"
  )
  filed = changed(library, :file([5, 4, 2], :named(" Food ")))
  expect filed.removals.is_empty() and outline_of(filed) == """
    Misc
      Oat | https://o.com
      Food
        Rye | https://a.com
        Rye | https://a.com
        Pie | https://p.com
    """
}

expect after([:file([5], :named("c"))]) == after([:file([5], :existing(4))])
expect after([:file([5], :named(" \u{a0}"))]) fails Refusal.blank_name
expect after([:file([5], :named(" new FOLDER "))]) fails Refusal.catch_all_name
expect after([:file([], :named("D"))]) fails Refusal.gone

test "deleting an empty folder records the empty folders inside it too" {
  library = after([:delete([3, 1])])
  expect outline_of(library) == "C\nSoup | https://b.com"
  expect library.removals.map(it => "{it.title()}, {it.from}: {it.why()}") == [
    "Rye, A › B: Deleted by hand",
    "A, Top level: Empty folder deleted",
    "B, A: Empty folder deleted",
  ]
}

test "a bookmark is put back in its folder, or where that was merged, or else at the top" {
  expect after([:delete([3]), :put_back(3)]) == after([])
  merged = after([:delete([3]), :merge([2], 1), :merge([1], 4), :put_back(3)])
  expect outline_of(merged) == "C\n  Rye | https://a.com\nSoup | https://b.com"
  expect Catalog.of(after([:delete([3, 2]), :put_back(3)]).top).parent_of(3) == top_id
}

test "the deepest outline can be saved, and nothing makes it deeper" {
  deepest = library_of(
    List.filled_by(max_levels, n => "{" ".repeat(n)}F\n").join("")
      + "{" ".repeat(max_levels)}https://a.com\nG\n H"
  )
  expect json.decode<Library>(json.encode_deep(deepest)) == deepest
  change = each(
    Change.add_folder("G", 20),
    Change.file([21], :named("G")),
    Change.merge([22], 20),
    Change.move([Move { id: 22, folder: 20 }]),
  )
  expect changed(deepest, change) fails Refusal.too_deep
}

test "tidying is refused only if it would move or remove what's left in place" {
  library = library_of("Soup | https://b.com\nFood\n Soup | https://b.com\nPie | https://c.com")
  var chosen = Choices {}
  chosen.leave([1, 3].map(id => Bookmark { id, title: "Soup", address: "https://b.com" }))
  for change in [Change.move([Move { id: 1, folder: 2 }]), :keep_only([3], Ignored {})] {
    expect tidied(library, change, chosen) fails Refusal.left_in_place
  }

  for change in [Change.move([Move { id: 4, folder: 2 }]), :keep_only([1], Ignored {})] {
    expect tidied(library, change, chosen) == changed(library, change)
  }
}

type Few = Int where 0 <= it < 3
type SomeId = Int where 0 <= it < 12
type Row = folder(indent: Few, name: Few) | link(indent: Few, page: Few, is_tagged: Bool)

type Step =
  | merge(SomeId, SomeId)
  | keep(SomeId)
  | move(SomeId, SomeId)
  | delete(SomeId)
  | put_back(SomeId)
  | add(SomeId)

fn text_of(rows: [Row]) -> Text {
  rows
    .map(row => match row {
      :folder(indent, name) => "{" ".repeat(indent)}F{name}\n"
      :link(indent, page, is_tagged) =>
        " {" ".repeat(indent)}https://a.com/{page}{if is_tagged { "?gclid=1" } else { "" }}\n"
    })
    .join("")
}

fn change_for(step: Step) -> Change {
  match step {
    :merge(source, target) => :merge([source], target)
    :keep(id) => :keep_only([id], Ignored {})
    :move(id, folder) => :move([Move { id, folder }])
    :delete(id) => :delete([id])
    :put_back(id) => :put_back(id)
    :add(parent) => :add_folder("F0", parent)
  }
}

test "each folder and bookmark is always in the outline or the record, once" (
  first: List<Row>,
  second: List<Row>,
  steps: List<Step>,
) {
  var library = library_of(text_of(first)), total = first.size + second.size
  library.add_lines(indented.read(text_of(second)))
  for step in steps {
    library = changed(library, change_for(step)) catch _ { continue }
    if step is :add(_) { total += 1 }
    catalog = Catalog.of(library.top)
    ids = catalog.places.keys() + catalog.bookmarks.keys() + library.removals.map(it => it.id)
    expect ids.sorted() == List.filled_by(total + 1, id => id)
    expect outline_of(library).lines().size + library.removals.size == total
  }
}
