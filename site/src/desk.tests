import test_tabs { BrowserTab, css, open_tab }
import ./helpers { cleaned, go_to, paste, tab_with, totals }

with test_tabs

const example_totals = "51 bookmarks, 18 folders, 18 strays"

test "a step can be undone and redone by the toast, the buttons or the keys" {
  tab = tab_with("https://a.com")
  tab.click("Undo that")
  expect totals(tab) == example_totals and tab.is_disabled("Undo")
  tab.click("Redo")
  expect totals(tab) == "1 bookmark, 0 folders, 1 stray" and tab.is_disabled("Redo")
  tab.press("ctrl+z")
  expect totals(tab) == example_totals
  tab.press("ctrl+shift+z")
  expect cleaned(tab) == "https://a.com"
}

test "a toast goes once its step has been undone" {
  tab = tab_with("https://a.com")
  expect tab.is_visible("Undo that")
  tab.click("Undo")
  expect not tab.is_visible("Undo that")
}

test "the work is still there after a reload" {
  tab = tab_with("A\n  https://a.com")
  tab.reload()
  expect cleaned(tab) == "A\n  https://a.com"
}

test "two tabs share the list, and one can't undo the other's work" {
  first = tab_with("https://a.com")
  second = open_tab("/")
  for (tab, address) in [(first, "https://b.com"), (second, "https://c.com")] {
    tab.click("Paste a list")
    tab.type("Your list", address)
  }

  first.click("Add to my list")
  second.click("Add to my list")
  expect first.is_disabled("Undo") and not first.is_visible("Undo that")
  expect cleaned(first) == "https://a.com\nhttps://b.com\nhttps://c.com"
}

test "a list can be cleared from the browser, and a slip undone" {
  tab = tab_with("https://private.com")
  go_to(tab, "cleaned")
  tab.click("Clear my list")
  expect totals(tab) == example_totals
  expect tab.stored(:unsent, "work") is some(text) and not text.contains("private.com")
  tab.click("Undo that")
  expect cleaned(tab) == "https://private.com"
}

test "a saved list that can't be read is reported" {
  tab = open_tab("/")
  tab.store(:unsent, "work", "nonsense")
  expect tab.is_visible("Your saved list couldn't be read.")
}

test "a list that's too large to save can still be tidied and taken away" {
  tab = open_tab("/")
  tab.set_storage_full(true)
  tab.click("Paste a list")
  tab.paste("Your list", "A\n https://a.com\nA\n https://b.com")
  tab.click("Tidy this list")
  tab.click("Merge these folders like A")
  expect cleaned(tab) == "A\n  https://a.com\n  https://b.com"
}

const two_folders = "Recipes\n Soup | https://a.com/1\nRecipes (old)\n Pie | https://a.com/2"
const merged = "Recipes\n  Soup | https://a.com/1\n  Pie | https://a.com/2"
const merge_button = "Merge these folders like Recipes"

fn says_it_is_behind(tab: BrowserTab) -> Bool {
  tab.is_visible("The list has changed in another tab.")
}

// The first tab has added Big, and had no room to save it. There's room again now.
fn tabs_after_a_failed_save() -> (BrowserTab, BrowserTab) {
  (first, second) = (tab_with(two_folders), open_tab("/"))
  first.set_storage_full(true)
  paste(first, "Big | https://b.com/1", "Add to my list")
  first.set_storage_full(false)
  (first, second)
}

test "a tab that couldn't save never saves over what another has saved since" {
  set_time_limit(120s)
  (first, second) = tabs_after_a_failed_save()
  second.click(merge_button)
  paste(second, "Jam | https://a.com/3", "Add to my list")
  was_warned = says_it_is_behind(first)
  go_to(first, "cleaned")
  first.click("Download the list")
  expect first.downloads()[0].text().ends_with("Big | https://b.com/1\n")
  go_to(first, "folders")
  first.click(each("Undo", merge_button))
  first.reload()
  for tab in [second, first] {
    expect cleaned(tab) == "{merged}\nJam | https://a.com/3" and not says_it_is_behind(tab)
    go_to(tab, "removals")
    expect tab.texts(css(".fact")) == ["Recipes (old)", "Top level", "Folder merged into Recipes"]
  }

  expect was_warned
}

test "a tab that has missed nothing saves again once there's room" {
  set_time_limit(120s)
  (first, second) = tabs_after_a_failed_save()
  expect not says_it_is_behind(first)
  first.click(merge_button)
  for tab in [first, second] {
    expect cleaned(tab) == "{merged}\nBig | https://b.com/1" and not says_it_is_behind(tab)
    tab.reload()
    expect cleaned(tab) == "{merged}\nBig | https://b.com/1"
  }
}
