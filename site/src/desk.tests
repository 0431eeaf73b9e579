import test_tabs { open_tab }
import ./helpers { cleaned, go_to, tab_with, totals }

with test_tabs

const example_totals = "51 bookmarks, 18 folders, 18 strays"

test "a step can be undone and redone by the toast, the buttons or the keys" {
  tab = tab_with("https://a.com")
  tab.click("Undo that")
  expect totals(tab) == example_totals and tab.is_disabled("Undo")
  tab.click("Redo")
  expect totals(tab) == "1 bookmark, 0 folders, 1 stray" and tab.is_disabled("Redo")
  tab.press("ctrl+z")
  expect totals(tab) == example_totals
  tab.press("ctrl+shift+z")
  expect cleaned(tab) == "https://a.com"
}

test "a toast goes once its step has been undone" {
  tab = tab_with("https://a.com")
  expect tab.is_visible("Undo that")
  tab.click("Undo")
  expect not tab.is_visible("Undo that")
}

test "the work is still there after a reload" {
  tab = tab_with("A\n  https://a.com")
  tab.reload()
  expect cleaned(tab) == "A\n  https://a.com"
}

test "two tabs share the list, and one can't undo the other's work" {
  first = tab_with("https://a.com")
  second = open_tab("/")
  for (tab, address) in [(first, "https://b.com"), (second, "https://c.com")] {
    tab.click("Paste a list")
    tab.type("Your list", address)
  }

  first.click("Add to my list")
  second.click("Add to my list")
  expect first.is_disabled("Undo") and not first.is_visible("Undo that")
  expect cleaned(first) == "https://a.com\nhttps://b.com\nhttps://c.com"
}

test "a list can be cleared from the browser, and a slip undone" {
  tab = tab_with("https://private.com")
  go_to(tab, "cleaned")
  tab.click("Clear my list")
  expect totals(tab) == example_totals
  expect tab.stored(:unsent, "work") is some(text) and not text.contains("private.com")
  tab.click("Undo that")
  expect cleaned(tab) == "https://private.com"
}

test "a saved list that can't be read is reported" {
  tab = open_tab("/")
  tab.store(:unsent, "work", "nonsense")
  expect tab.is_visible("Your saved list couldn't be read.")
}

test "a list that's too large to save can still be tidied and taken away" {
  tab = open_tab("/")
  tab.set_storage_full(true)
  tab.click("Paste a list")
  tab.paste("Your list", "A\n https://a.com\nA\n https://b.com")
  tab.click("Tidy this list")
  tab.click("Merge these folders like A")
  expect cleaned(tab) == "A\n  https://a.com\n  https://b.com"
}
