import test_tabs { css, open_tab, wait }
import ./helpers { go_to }

with test_tabs

test "the page opens on an example, with its totals" {
  tab = open_tab("/")
  expect tab.texts(css("#totals")) == ["48 bookmarks, 18 folders, 15 strays"]
}

test "every stage fits a phone, where a supporter leads to the outline" {
  tab = open_tab("/")
  tab.resize(390, 800)
  tab.click("Merge these folders like Recipes")
  wait(10s)
  for stage in ["folders", "duplicates", "removals", "cleaned", "strays"] {
    go_to(tab, stage)
    for part in ["html", ".stages", ".stage"] { expect not tab.overflows_horizontally(css(part)) }
  }

  tab.click(css(".supporter .title", text: "Sourdough focaccia"))
  expect tab.texts(css(".outline [aria-selected='true'] .name")) == ["Sourdough focaccia"]
  tab.click("Tidy")
  expect tab.is_visible("Homes for strays")
}

test "clicking about at random breaks nothing" {
  set_time_limit(120s)
  tab = open_tab("/")
  go_to(tab, each("folders", "duplicates", "strays"))
  tab.run_random_steps(50)
}
