import test_tabs { open_tab }
import ./helpers { cleaned, tab_with, totals }

with test_tabs

const example_totals = "48 bookmarks, 18 folders, 15 strays"

test "a step can be undone and redone by the toast, the buttons or the keys" {
  tab = tab_with("https://a.com")
  tab.click("Undo that")
  expect totals(tab) == example_totals and tab.is_disabled("Undo")
  tab.click("Redo")
  expect totals(tab) == "1 bookmark, 0 folders, 1 stray" and tab.is_disabled("Redo")
  tab.press("ctrl+z")
  expect totals(tab) == example_totals
  tab.press("ctrl+shift+z")
  expect cleaned(tab) == "https://a.com"
}

test "a toast goes once its step has been undone" {
  tab = tab_with("https://a.com")
  expect tab.is_visible("Undo that")
  tab.click("Undo")
  expect not tab.is_visible("Undo that")
}

test "the work is still there after a reload" {
  tab = tab_with("A\n  https://a.com")
  tab.reload()
  expect cleaned(tab) == "A\n  https://a.com"
}

test "two tabs share the list, and one can't undo the other's work" {
  first = tab_with("https://a.com")
  second = open_tab("/")
  for (tab, address) in [(first, "https://b.com"), (second, "https://c.com")] {
    tab.click("Paste a list")
    tab.type("Your list", address)
  }

  first.click("Add to my list")
  second.click("Add to my list")
  expect first.is_disabled("Undo") and not first.is_visible("Undo that")
  expect cleaned(first) == "https://a.com\nhttps://b.com\nhttps://c.com"
}
