import test_tabs { css, open_tab }

with test_tabs

test "the page opens on an example, with its totals" {
  tab = open_tab("/")
  expect tab.texts(css("#totals")) == ["48 bookmarks, 18 folders, 15 strays"]
}
