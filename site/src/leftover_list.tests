import test_tabs { BrowserTab, css, open_tab }
import ./helpers { cleaned, go_to, tab_with, totals }

with test_tabs

const list = """
  Recipes
    Stew | https://a.com/1
  Butter chicken | https://b.com/2
  Tax return | https://c.com/3
  Pie | https://d.com/chicken
  """

const filter = "Filter by title or address"

fn opened(text: Str = list) -> BrowserTab {
  tab = tab_with(text)
  go_to(tab, "strays")
  tab
}

fn tick(tab: BrowserTab, id: Int) { tab.click(css("tr:has([data-stray='{id}']) input")) }

fn ticked(tab: BrowserTab) -> List<Text> { tab.texts(css("tr:has(:checked) .unplaced strong")) }

fn make_folder(tab: BrowserTab, name: Str) {
  tab.type(css("dialog input"), name)
  tab.click(css("dialog button", text: "Make the folder"))
}

test "the rows that match are ticked and filed, in a folder that's picked or named" {
  tab = opened()
  expect tab.texts(css(".unplaced .site")) == ["b.com", "c.com", "d.com"]
  tick(tab, 4)
  tab.type(filter, "chicken")
  tab.click("Tick all")
  tab.click("File in a folder…")
  tab.press("enter")
  expect tab.is_visible("Filed 2 bookmarks in “Recipes”.")
  filed = cleaned(tab)
  expect totals(tab) == "4 bookmarks, 1 folder, 1 stray" and filed == """
    Recipes
      Stew | https://a.com/1
      Butter chicken | https://b.com/2
      Pie | https://d.com/chicken
    Tax return | https://c.com/3
    """
  tab.click("Undo")
  expect cleaned(tab) == list
  go_to(tab, "strays")
  for id in [5, 3] { tick(tab, id) }
  tab.click("File in a new folder…")
  expect tab.is_focused("Folder name")
  make_folder(tab, " ")
  expect tab.is_visible("A folder needs a name.")
  make_folder(tab, "Misc")
  expect tab.is_visible("That's a catch-all name, so these would still be strays.")
  expect totals(tab) == "4 bookmarks, 1 folder, 3 strays" and not tab.is_disabled("Redo")
  make_folder(tab, "recipes")
  expect cleaned(tab) == filed
}

test "a row loses its tick when it's filtered out, and at a reload" {
  tab = opened()
  expect tab.is_disabled("File in a folder…")
  tab.click("Tick all")
  tab.type(filter, "CHICKEN")
  expect tab.texts(css(".unplaced strong, .ticked")) == ["2 ticked", "Butter chicken", "Pie"]
  tab.type(filter, "")
  expect ticked(tab) == ["Butter chicken", "Pie"]
  tab.reload()
  go_to(tab, "strays")
  expect ticked(tab).is_empty()
  tab.type(filter, "evidence")
  expect tab.count(css(".unplaced")) == 0
}

test "the ticked rows can be left in place, and a row that comes back has no tick" {
  tab = opened()
  for id in [3, 5] { tick(tab, id) }
  tab.click("Leave them here")
  expect tab.texts(css(".left strong")) == ["Butter chicken", "Pie"]
  tab.click("Ask me again: Pie")
  expect ticked(tab).is_empty()
  tick(tab, 4)
  tab.click("File in a folder…")
  tab.press("enter")
  tab.click("Undo")
  expect tab.texts(css(".unplaced strong")) == ["Tax return", "Pie"] and ticked(tab).is_empty()
}

test "no catch-all folder is offered, since the rows would still be strays" {
  tab = opened(text: "Unsorted\n Food\n  Misc\nhttps://a.com")
  tab.click("Tick all")
  tab.click("File in a folder…")
  expect tab.texts(css("[role='option']")) == ["Unsorted › Food", "Unsorted › Food › Misc"]
}

test "a tick doesn't pass to a bookmark that another tab puts in its place" {
  tab = opened()
  tab.click("Tick all")
  tab.click("File in a folder…")
  other = open_tab("/")
  other.click("Paste a list")
  other.paste("Your list", list.replace("c.com", "e.com"))
  other.click("Replace my list")
  expect tab.count(css("dialog")) == 0 and ticked(tab) == ["Butter chicken", "Pie"]
}
