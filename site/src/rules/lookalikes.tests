import ./helpers { library_of }

fn found_in(list: Str) -> List<Text> {
  lookalikes(Catalog.of(library_of(list).top)).map(group => group.map(it => it.path).join(", "))
}

expect found_in("Imported\n My recipe\nRecipes (old)\nRECIPES\nRecipes (2)")
  == ["RECIPES, Recipes (2), Recipes (old), Imported › My recipe"]

expect found_in("Python\n Books\nHistory\n Books\nTaxes 2023\nTaxes 2024\nC\nC++\nOld\nStuff")
  .is_empty()

expect empty_folders(Catalog.of(library_of("A\n B\nC\n D\n https://a.com").top)).map(it => it.path)
  == ["A", "C › D"]

test "only these words are padding in a folder's name" {
  expected = ["my", "old", "more", "other", "misc", "copy", "imported", "stuff", "-"]
  expect paddings.join(" ") == expected.join(" ")
  for word in expected {
    expect found_in("Soup\nSoup {word}") == ["Soup, Soup {word}"]
  }
}
