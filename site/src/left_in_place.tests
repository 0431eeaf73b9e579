import test_tabs { BrowserTab, css }
import ./helpers { cleaned, go_to, row, tab_with, totals }

with test_tabs

const good_food = """
  Bookmarks bar
    Good Food | https://g.com/
    Recipes
      Stew | https://g.com/1
      Tart | https://g.com/2
  Pie | https://g.com/3
  Flan | https://g.com/4
  """

fn leaving(title: Str, list: Str) -> BrowserTab {
  tab = tab_with(list)
  go_to(tab, "strays")
  tab.click("Leave it here: {title}")
  tab
}

fn listed(tab: BrowserTab) -> List<Text> {
  go_to(tab, "strays")
  tab.texts(css(".left strong, .left .whereabouts"))
}

test "a bookmark that's left is no stray and no evidence, and its mark follows it" {
  tab = leaving("Good Food", good_food)
  expect totals(tab) == "5 bookmarks, 2 folders, 2 strays"
  expect tab.texts(css("[data-stage='strays'] + .badge")) == ["2"]
  expect tab.texts(css(".stray .title, .supporter .title"))
    == ["Pie", "Stew", "Tart", "Flan", "Stew", "Tart"]
  tab.click("File all 2")
  tab.reload()
  expect totals(tab) == "5 bookmarks, 2 folders, 0 strays"
  expect cleaned(tab).starts_with("Bookmarks bar\n  Good Food | https://g.com/\n  Recipes\n")
  expect listed(tab) == ["Good Food", "Bookmarks bar"] and tab.is_visible("Left in place")
  tab.click(row(2))
  tab.click("Move to…")
  tab.type("Find a folder", "Recipes")
  tab.press("enter")
  expect listed(tab).is_empty() and not tab.is_visible("Left in place")
  tab.click("Undo")
  expect listed(tab) == ["Good Food", "Bookmarks bar"]
}

test "one that has no suggestion can be left too, and then deleted and put back" {
  tab = leaving("Mail", "Mail | https://m.com/\nNews | https://n.com/")
  expect tab.texts(css(".unplaced strong")) == ["News"]
  tab.click(row(1))
  tab.click("Delete")
  expect listed(tab).is_empty() and totals(tab) == "1 bookmark, 0 folders, 1 stray"
  go_to(tab, "removals")
  tab.click("Put back Mail")
  expect listed(tab) == ["Mail", "Not in a folder"]
}

test "asking again takes back all that was said of one bookmark, and nothing else" {
  tab = leaving("Good Food", good_food)
  expect not tab.is_visible("Ask me again: Pie")
  for button in ["Not there: Flan", "Not there: Pie", "Leave it here: Pie", "Ask me again: Pie"] {
    tab.click(button)
  }

  expect tab.texts(css(".stray .title")) == ["Pie"] and not tab.is_visible("Ask me again: Pie")
  expect tab.texts(css(".unplaced strong")) == ["Flan"] and tab.is_visible("Ask me again: Flan")
  expect listed(tab) == ["Good Food", "Bookmarks bar"]
}
