import test_tabs { css, open_tab }

with test_tabs

test "each folder shows how many bookmarks it holds at any level" {
  tab = open_tab("/")
  expect tab.texts(css(".is-folder .name")) == [
    "Recipes", "Travel", "Programming", "Garden", "Recipes (old)", "Imported", "My recipes",
    "Travel stuff", "Not in a folder",
  ]
  expect tab.texts(css(".is-folder .count")) == ["6", "7", "5", "4", "5", "6", "4", "2", "18"]
}

test "a search shows matches inside closed folders, and afterward they're closed again" {
  tab = open_tab("/")
  before = tab.texts(css(".outline .name"))
  tab.type("Search the outline", "CARRIS")
  expect tab.texts(css(".outline .name")) == [
    "Travel", "Portugal", "Lisbon tram routes", "Lisbon airport bus", "Not in a folder", "Tram 28",
  ]
  tab.type("Search the outline", "zebra")
  expect tab.is_visible("Nothing matches that.")
  tab.type("Search the outline", "")
  expect tab.texts(css(".outline .name")) == before
}
