import ./helpers { library_of }

// This is written out again, so that a name can't come or go unnoticed.
const expected_catch_alls: List<Text> = [
  "Bookmarks", "Bookmarks bar", "Bookmarks Menu", "Bookmarks Toolbar", "Other bookmarks",
  "Mobile bookmarks", "My Bookmarks", "Favorites", "Favourites", "Favorites bar", "Other favorites",
  "Imported", "Unsorted", "Unfiled", "MISC", "New folder",
]

fn strays_in(list: Str) -> List<Int> {
  Catalog.of(library_of(list).top).strays(left: Set()).map(filed => filed.bookmark.id)
}

expect catch_all_names == expected_catch_alls.map(name => name.lower_ascii())

test "a bookmark is a stray only if every folder above it is a catch-all" {
  for name in expected_catch_alls {
    expect strays_in("{name}\n https://a.com\n {name}\n  https://b.com") == [2, 4]
    expect strays_in("{name}\n Food\n  https://a.com\nFood\n {name}\n  https://b.com").is_empty()
    expect strays_in("{name} wines\n https://a.com").is_empty()
  }
}
