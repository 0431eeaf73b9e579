import test_tabs { css, open_tab }
import ./helpers { cleaned, tab_with, totals }

with test_tabs

test "the preview shows what each folder brings to each level, and the merge matches it" {
  tab = open_tab("/")
  expect tab.texts(css(".card h3"))
    == ["3 folders look like “Recipes”", "2 folders look like “Travel”"]
  expect tab.texts(css(".choice .share")) == ["6", "5", "4", "7", "2"]
  expect tab.texts(css(".branch .name, .branch .share")).join(" ")
    == "Recipes 1 1 2 Baking 1 1 Bread 2 1 Soups 2 1 Salads 1 Travel 2 1 Japan 3 1 Portugal 2"
  expect tab.texts(css(".effects")) == [
    "3 subfolders joined, 2 exact copies dropped.",
    "1 subfolder joined, 0 exact copies dropped.",
  ]
  tab.click("Merge these folders like Recipes")
  expect totals(tab) == "49 bookmarks, 13 folders, 18 strays"
  tab.click("Merge these folders like Travel")
  expect tab.texts(css(".empties")) == ["Imported"]
  tab.click("Delete empty folders")
  expect totals(tab) == "49 bookmarks, 10 folders, 18 strays"
  expect tab.is_visible("No folders look alike. You can still drag any two together.")
}

test "the person chooses which folder stays" {
  tab = tab_with("Soup\n  https://a.com\nOld soups\n  https://b.com")
  tab.click("Keep the folder Old soups")
  tab.click("Merge these folders like Soup")
  expect cleaned(tab) == "Old soups\n  https://b.com\n  https://a.com"
}

test "a double click doesn't also merge the card that slides under the pointer" {
  tab = tab_with("A\n https://a.com\nA\n https://b.com\nB\n https://c.com\nB\n https://d.com")
  tab.double_click("Merge these folders like A")
  expect totals(tab) == "4 bookmarks, 3 folders, 0 strays"
}

test "each bar is as long as its count, and has the color of the folder that it came from" {
  tab = tab_with("A\n https://a.com\nA\n https://b.com\n https://c.com\n https://d.com")
  bars = tab.bounding_boxes(css(".bar .share"))
  expect (bars[1].width / bars[0].width).to_fixed(1) == "3.0"
  for (n, hue) in [(1, "--hue: 185"), (2, "--hue: 60")] {
    for part in [".choice", ".bar .share"] {
      expect (tab.attribute(css("{part}:nth-of-type({n})"), "style") else "").contains(hue)
    }
  }
}

test "two exports that have a folder inside its look-alike can be merged" {
  tab = tab_with(["a", "b"].map(it => "Bookmarks\n Other bookmarks\n  https://{it}.com\n").join(""))
  expect tab.texts(css(".alert")).is_empty()
  tab.click("Merge these folders like Bookmarks")
  expect cleaned(tab) == "Bookmarks\n  Other bookmarks\n    https://a.com\n    https://b.com"
}
