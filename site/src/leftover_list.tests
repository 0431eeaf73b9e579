import test_tabs { BrowserTab, css, open_tab, wait }
import ./helpers { cleaned, file_in_new_folder, go_to, make_folder, paste, tab_at, tick, totals }

with test_tabs

const list = """
  Recipes
    Stew | https://a.com/1
  Butter chicken | https://b.com/2
  Tax return | https://c.com/3
  Pie | https://d.com/chicken
  """

const filter = "Filter by title or address"

fn ticked(tab: BrowserTab) -> List<Text> { tab.texts(css("tr:has(:checked) .unplaced strong")) }

test "the rows that match are ticked and filed, in a folder that's picked or named" {
  tab = tab_at("strays", list)
  expect tab.texts(css(".unplaced .site")) == ["b.com", "c.com", "d.com"]
  tick(tab, 4)
  tab.type(filter, "chicken")
  tab.click("Tick all")
  tab.click("File in a folder…")
  tab.press("enter")
  expect tab.is_visible("Filed 2 bookmarks in “Recipes”.")
  filed = cleaned(tab)
  expect totals(tab) == "4 bookmarks, 1 folder, 1 stray" and filed == """
    Recipes
      Stew | https://a.com/1
      Butter chicken | https://b.com/2
      Pie | https://d.com/chicken
    Tax return | https://c.com/3
    """
  tab.click("Undo")
  expect cleaned(tab) == list
  go_to(tab, "strays")
  for id in [5, 3] { tick(tab, id) }
  tab.click("File in a new folder…")
  expect tab.is_focused("Folder name")
  make_folder(tab, " ")
  expect tab.is_visible("A folder needs a name.")
  make_folder(tab, "Misc")
  expect tab.is_visible("That's a catch-all name, so these would still be strays.")
  expect totals(tab) == "4 bookmarks, 1 folder, 3 strays" and not tab.is_disabled("Redo")
  make_folder(tab, "recipes")
  expect cleaned(tab) == filed
}

test "a row loses its tick when it's filtered out, and at a reload" {
  tab = tab_at("strays", list)
  expect tab.is_disabled("File in a folder…")
  tab.click("Tick all")
  tab.type(filter, "CHICKEN")
  expect tab.texts(css(".unplaced strong, .ticked")) == ["2 ticked", "Butter chicken", "Pie"]
  tab.type(filter, "")
  expect ticked(tab) == ["Butter chicken", "Pie"]
  tab.reload()
  go_to(tab, "strays")
  expect ticked(tab).is_empty()
  tab.click("Tick all")
  tab.type(filter, "evidence")
  expect tab.count(css(".unplaced")) == 0 and tab.is_visible("Nothing matches that.")
  tab.type(filter, "")
  expect tab.count(css(".unplaced")) == 3 and ticked(tab).is_empty()
}

test "the ticked rows can be left in place, and a row that comes back has no tick" {
  tab = tab_at("strays", list)
  for id in [3, 5] { tick(tab, id) }
  tab.click("Leave them here")
  expect tab.texts(css(".left strong")) == ["Butter chicken", "Pie"]
  tab.click("Ask me again: Pie")
  expect ticked(tab).is_empty()
  tick(tab, 4)
  tab.click("File in a folder…")
  tab.press("enter")
  tab.click("Undo")
  expect tab.texts(css(".unplaced strong")) == ["Tax return", "Pie"] and ticked(tab).is_empty()
}

test "no catch-all folder is offered, since the rows would still be strays" {
  tab = tab_at("strays", "Unsorted\n Food\n  Misc\nhttps://a.com")
  tab.click("Tick all")
  tab.click("File in a folder…")
  expect tab.texts(css("[role='option']")) == ["Unsorted › Food", "Unsorted › Food › Misc"]
}

test "a row's own Choose a folder offers every other folder, even a catch-all" {
  tab = tab_at("strays", "Unsorted\n Mail | https://m.com/\nMisc\nWork")
  tab.click("Choose a folder for Mail")
  expect tab.texts(css("[role='option']")) == ["Top level", "Misc", "Work"]
  tab.click(css("[role='option']", text: "Misc"))
  expect totals(tab) == "1 bookmark, 3 folders, 1 stray"
  expect cleaned(tab) == "Unsorted\nMisc\n  Mail | https://m.com/\nWork"
}

test "a tick doesn't pass to a bookmark that another tab puts in its place" {
  tab = tab_at("strays", list)
  tab.click("Tick all")
  tab.click("File in a folder…")
  paste(open_tab("/"), list.replace("c.com", "e.com"), "Replace my list")
  expect tab.count(css("dialog")) == 0 and ticked(tab) == ["Butter chicken", "Pie"]
}

test "a thousand rows are ticked and filed, though few of them are drawn" {
  set_time_limit(120s)
  rows = List.filled_by(
    1000,
    n => "{List.filled_by(10, word => "w{n}x{word}").join(" ")} | https://s{n}.com/",
  )
  tab = tab_at("strays", rows.join("\n"))
  expect 0 < tab.count(css(".unplaced")) < 100
  tab.type(filter, "w999x")
  expect tab.texts(css(".unplaced .site")) == ["s999.com"]
  tab.type(filter, "")
  tab.click("Tick all")
  tab.click("File in a new folder…")
  make_folder(tab, "Later")
  expect totals(tab) == "1,000 bookmarks, 1 folder, 0 strays"
  expect cleaned(tab) == "Later\n  {rows.join("\n  ")}"
}

test "on a phone, long names fit, and every route to no strays works" {
  set_time_limit(120s)
  long = "unbroken".repeat(7)
  tab = tab_at(
    "strays",
    list + List.filled_by(3, n => "\n{long}{n} | https://{long}.com/{n}").join(""),
  )
  tab.resize(360, 800)
  wait(10s)
  tab.click("Leave it here: Pie")
  for part in ["html", ".stage", ".proposal", ".stage :has(> table)", ".left"] {
    expect not tab.overflows_horizontally(css(part))
  }

  tick(tab, 3)
  tab.click("File in a folder…")
  tab.click(css("[role='option']"))
  wait(10s)
  file_in_new_folder(tab, [4], "Money")
  wait(10s)
  tab.click("Make the folder")
  expect totals(tab) == "7 bookmarks, 3 folders, 0 strays"
}
