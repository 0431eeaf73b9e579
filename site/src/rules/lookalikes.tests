import sim
import ./changes { changed }
import ./helpers { library_of }

fn found_in(list: Str) -> List<Text> {
  lookalikes(Catalog.of(library_of(list).top)).map(group => group.map(it => it.path).join(", "))
}

expect found_in("Imported\n My recipe\nRecipes (old)\nRECIPES\nRecipes (2)")
  == ["RECIPES, Recipes (2), Recipes (old), Imported › My recipe"]

expect found_in("Python\n Books\nHistory\n Books\nTaxes 2023\nTaxes 2024\nC\nC++\nOld\nStuff")
  .is_empty()

expect empty_folders(Catalog.of(library_of("A\n B\nC\n D\n https://a.com").top)).map(it => it.path)
  == ["A", "C › D"]

test "only these words are padding in a folder's name" {
  expected = ["my", "old", "more", "other", "misc", "copy", "imported", "stuff", "-"]
  expect paddings.join(" ") == expected.join(" ")
  for word in expected {
    expect found_in("Soup\nSoup {word}") == ["Soup, Soup {word}"]
  }
}

test "every merge on offer can be made, whichever folder stays" (indents: List<u8>) {
  names = ["Bookmarks", "Other bookmarks", "Old bookmarks", "Imported", "Food", "My food"]
  rows = indents.first_items(12).map(it => "{" ".repeat(it % 4)}{sim.one_of(names)}\n")
  library = library_of(rows.join(""))
  for group in lookalikes(Catalog.of(library.top)) {
    ids = group.map(place => place.id)
    for target in ids {
      expect changed(library, :merge(ids.filter(id => id != target), target)) succeeds
    }
  }
}
