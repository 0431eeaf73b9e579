import test_tabs { BrowserTab, css }
import ./helpers { cleaned, go_to, record, row, tab_with }

with test_tabs

// Makes one removal of each kind.
fn tidied() -> BrowserTab {
  tab = tab_with("""
    Food
      Rye | https://a.com
    Old food
      Rye | https://a.com
    Empty
    Shared rye | https://a.com?gclid=1
    Junk | https://b.com
    https://c.com
    https://d.com
    """)
  tab.click("Merge these folders like Food")
  tab.click("Delete empty folders")
  go_to(tab, "duplicates")
  tab.click("Remove 1 spare copy")
  tab.click(row(7))
  tab.click("Delete")
  go_to(tab, "removals")
  tab
}

test "the record says what went, from where and why" {
  tab = tidied()
  expect tab.texts(css("[data-stage='removals'] + .badge")) == ["5"]
  expect record(tab) == [
    "Junk",
    "https://b.com",
    "Top level",
    "Deleted by hand",
    "Shared rye",
    "https://a.com?gclid=1",
    "Top level",
    "Same link as https://a.com, kept in Food",
    "Empty",
    "Top level",
    "Empty folder deleted",
    "Rye",
    "https://a.com",
    "Old food",
    "Exact copy of one kept in Food",
    "Old food",
    "Top level",
    "Folder merged into Food",
  ]
}

test "the tally adds up, and the list and the record can be downloaded" {
  tab = tidied()
  go_to(tab, "cleaned")
  expect tab.texts(css(".tally dd")) == ["6", "2", "1", "3"]
  tab.click("Download the list")
  tab.click("Download the record")
  files = tab.downloads()
  expect files.map(file => file.name) == ["bookmarks.txt", "removals.txt"]
  expect files[0].text() == "Food\n  Rye | https://a.com\nhttps://c.com\nhttps://d.com\n"
  expect files[1].text().split_text("\n\n").map(entry => Text(entry.lines()[0]))
    == ["Old food", "Rye", "Empty", "Shared rye", "Junk"]
}

test "a bookmark can be put back, even after a reload" {
  tab = tidied()
  tab.reload()
  go_to(tab, "removals")
  tab.click("Put back Rye")
  expect tab.texts(css("strong.fact")) == ["Junk", "Shared rye", "Empty", "Old food"]
  expect cleaned(tab).lines()[2] == "  Rye | https://a.com"
}

test "an undone removal leaves the record" {
  tab = tab_with("https://a.com")
  tab.click(row(1))
  tab.click("Delete")
  expect tab.is_visible("The outline is empty.")
  go_to(tab, "removals")
  tab.click("Undo")
  expect tab.is_visible("Nothing has been removed.") and tab.is_disabled("Download the record")
}
