import ./helpers { library_of, outline_of }
import ./record

const kitchens = """
  Recipes
    Baking
      Bread
        Rye | https://a.com/rye
    Soup | https://a.com/soup
  Cooking
    BAKING
      bread
        Rye | https://a.com/rye
        Spelt | https://a.com/spelt
      Soup | https://a.com/soup
    Salads
    Soup | https://a.com/soup?utm_source=mail
  """

test "a merge joins subfolders at every level, and drops only exact copies that share a folder" {
  var library = library_of(kitchens)
  library.merge(6, 1)
  expect outline_of(library) == """
    Recipes
      Baking
        Bread
          Rye | https://a.com/rye
          Spelt | https://a.com/spelt
        Soup | https://a.com/soup
      Soup | https://a.com/soup
      Salads
      Soup | https://a.com/soup?utm_source=mail
    """
  expect record.write(library.removals).trim_end() == """
    Cooking
      Was in: Top level
      Why: Folder merged into Recipes

    BAKING
      Was in: Cooking
      Why: Folder merged into Recipes › Baking

    bread
      Was in: Cooking › BAKING
      Why: Folder merged into Recipes › Baking › Bread

    Rye
      Address: https://a.com/rye
      Was in: Cooking › BAKING › bread
      Why: Exact copy of one kept in Recipes › Baking › Bread
    """
}

test "a folder can be merged into the one that holds it" {
  var library = library_of("A\n  A\n    A\n      https://a.com\n    https://b.com")
  library.merge(2, 1)
  expect outline_of(library) == "A\n  A\n    https://a.com\n  https://b.com"
}

test "a folder can be merged into a later sibling" {
  var library = library_of("A\n  https://a.com\nB\nC")
  library.merge(1, 3)
  expect outline_of(library) == "B\n  https://a.com\nC"
}

test "a merge that makes no sense is refused" {
  (source, target, refusal) = each(
    (1, 1, Refusal.inside_itself),
    (1, 3, Refusal.inside_itself),
    (top_id, 1, Refusal.inside_itself),
    (1, 5, Refusal.gone),
    (5, 6, Refusal.gone),
    (99, 1, Refusal.gone),
  )
  var library = library_of(kitchens)
  library.merge(source, target) catch given {
    expect given == refusal
    return
  }

  panic("the merge was allowed")
}

test "keeping one copy removes the others wherever they are, and leaves other links alone" {
  var library = library_of(kitchens)
  library.keep_only([11], Ignored {})
  expect Catalog.of(library.top).bookmarks.keys() == [4, 9, 10, 11]
  expect library.removals.map(removal => "{removal.from}: {removal.why()}") == [
    "Recipes: Exact copy of one kept in Cooking › BAKING",
    "Cooking: Same link as https://a.com/soup, kept in Cooking › BAKING",
  ]
}

test "a merge leaves alone the copies in folders that it didn't join" {
  var library = library_of("A\nB\nC\n  https://a.com\n  https://a.com")
  library.merge(1, 2)
  expect outline_of(library) == "B\nC\n  https://a.com\n  https://a.com"
}

test "a merge keeps both of two rows that were read as one address" {
  row = each(
    "https://a.com/My Files/N",
    "https://a.com/?q=tax 202N",
    "Tax | www.a.com/N https://b.com",
    "Tax https://a.com/N via https://b.com",
  )
  var library = library_of("A\n {row.replace("N", "1")}\nB\n {row.replace("N", "2")}")
  library.merge(3, 1)
  expect Catalog.of(library.top).bookmarks.keys() == [2, 4]
}

test "a merge keeps two short links that differ only in letter case" {
  var library = library_of("A\n Song | youtu.be/AbC\nB\n Song | youtu.be/abc")
  library.merge(3, 1)
  expect outline_of(library) == "A\n  Song | youtu.be/AbC\n  Song | youtu.be/abc"
}

test "subfolders join however their accents were typed, but an accent still counts" {
  var library = library_of("A\n Crème\nB\n CRE\u{300}ME\n Creme")
  library.merge(3, 1)
  expect outline_of(library) == "A\n  Crème\n  Creme"
}
