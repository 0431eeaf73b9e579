import test_tabs { css, open_tab, role }
import ./helpers { cleaned, row, tab_with }

with test_tabs

const list = "Food\n  Bread\n    Rye | https://a.com\nCooking\nSoup | https://b.com"

test "folders can be merged without a drag" {
  tab = tab_with(list)
  tab.press_in(css(".outline"), "home")
  tab.press("enter")
  tab.click("Merge into…")
  expect tab.texts(role(:option)) == ["Cooking"]
  tab.press("enter")
  expect not tab.is_visible("Merge into…")
  expect cleaned(tab) == "Cooking\n  Bread\n    Rye | https://a.com\nSoup | https://b.com"
}

test "a bookmark can be moved to a folder that's found by typing" {
  tab = tab_with(list)
  tab.click(row(5))
  tab.click("Move to…")
  expect tab.texts(role(:option)) == ["Food", "Food › Bread", "Cooking"]
  tab.type("Find a folder", "bre")
  tab.press("enter")
  expect cleaned(tab) == "Food\n  Bread\n    Rye | https://a.com\n    Soup | https://b.com\nCooking"
}

test "folders can be added and renamed, but not to a blank" {
  tab = tab_with("https://a.com")
  tab.click("New folder")
  tab.type("Name", "  ")
  tab.press("enter")
  expect tab.is_disabled("Save")
  tab.type("Name", " Fod ")
  tab.press("enter")
  tab.click(row(2))
  tab.click("Rename")
  expect tab.value("Name") == "Fod"
  tab.type("Name", "Food")
  tab.click("Save")
  tab.click("Add subfolder")
  tab.type("Name", "Pies")
  tab.click("Save")
  expect cleaned(tab) == "https://a.com\nFood\n  Pies"
}

test "only a folder with no bookmarks can be deleted" {
  tab = tab_with(list)
  tab.click(row(1))
  expect not tab.is_visible(role(:button, "Delete"))
  tab.click(row(4))
  tab.click("Delete")
  expect cleaned(tab) == list.replace("Cooking\n", "")
}

test "a web address is a link, and a script isn't" {
  tab = tab_with("https://a.com/x\nTrap javascript:alert(1)")
  tab.click(row(1))
  expect tab.attribute(css(".selection a"), "href") == "https://a.com/x"
  tab.click(row(2))
  expect tab.count(css(".selection a")) == 0 and tab.is_visible("javascript:alert(1)")
}

test "a question is dropped when another tab changes the list" {
  tab = tab_with(list)
  tab.click(row(1))
  tab.click("Rename")
  expect tab.is_visible("Save")
  open_tab("/").click("Delete empty folders")
  expect not tab.is_visible("Save")
}
