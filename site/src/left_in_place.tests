import test_tabs { BrowserTab, css, open_tab }
import ./helpers {
  cleaned, fates, go_to, left_rows, move_to, record, rename_selected, row, tab_at, tab_with, totals,
}

with test_tabs

const good_food = """
  Bookmarks bar
    Good Food | https://g.com/
    Recipes
      Stew | https://g.com/1
      Tart | https://g.com/2
  Pie | https://g.com/3
  Flan | https://g.com/4
  """

fn leaving(title: Str, list: Str) -> BrowserTab {
  tab = tab_at("strays", list)
  tab.click("Leave it here: {title}")
  tab
}

test "a bookmark that's left is no stray and no evidence, and its mark follows it" {
  tab = leaving("Good Food", good_food)
  expect totals(tab) == "5 bookmarks, 2 folders, 2 strays"
  expect tab.texts(css("[data-stage='strays'] + .badge")) == ["2"]
  expect tab.texts(css(".stray .title, .supporter .title"))
    == ["Pie", "Stew", "Tart", "Flan", "Stew", "Tart"]
  tab.click("File all 2")
  tab.reload()
  expect totals(tab) == "5 bookmarks, 2 folders, 0 strays"
  expect cleaned(tab).starts_with("Bookmarks bar\n  Good Food | https://g.com/\n  Recipes\n")
  expect left_rows(tab) == ["Good Food", "Bookmarks bar"] and tab.is_visible("Left in place")
  move_to(tab, 2, "Recipes")
  expect left_rows(tab).is_empty() and not tab.is_visible("Left in place")
  tab.click("Undo")
  expect left_rows(tab) == ["Good Food", "Bookmarks bar"]
}

test "one that has no suggestion can be left too, and then deleted and put back" {
  tab = leaving("Mail", "Mail | https://m.com/\nNews | https://n.com/")
  expect tab.texts(css(".unplaced strong")) == ["News"]
  tab.click(row(1))
  tab.click("Delete")
  expect left_rows(tab).is_empty() and totals(tab) == "1 bookmark, 0 folders, 1 stray"
  go_to(tab, "removals")
  tab.click("Put back Mail")
  expect left_rows(tab) == ["Mail", "Not in a folder"]
}

test "asking again takes back all that was said of one bookmark, and nothing else" {
  tab = leaving("Good Food", good_food)
  expect not tab.is_visible("Ask me again: Pie")
  for button in ["Not there: Flan", "Not there: Pie", "Leave it here: Pie", "Ask me again: Pie"] {
    tab.click(button)
  }

  expect tab.texts(css(".stray .title")) == ["Pie"] and not tab.is_visible("Ask me again: Pie")
  expect tab.texts(css(".unplaced strong")) == ["Flan"] and tab.is_visible("Ask me again: Flan")
  expect left_rows(tab) == ["Good Food", "Bookmarks bar"]
}

test "the mark counts only while the bookmark's folder has a catch-all name" {
  set_time_limit(120s)
  tab = leaving(
    "Mail",
    """
      Unsorted
        Mail | https://m.com/1
        Chat | https://m.com/2
      News | https://m.com/3
      """,
  )
  expect totals(tab) == "3 bookmarks, 1 folder, 2 strays"
  tab.click(row(1))
  rename_selected(tab, "Work")
  expect left_rows(tab).is_empty()
  expect tab.texts(css(".stray .title, .home, .supporter .title"))
    == ["News", "Work", "Mail", "Chat"]
  rename_selected(tab, "Misc")
  expect left_rows(tab) == ["Mail", "Misc"]
  expect tab.texts(css(".unplaced strong, .unplaced small"))
    == ["Chat", "Too little evidence", "News", "Too little evidence"]
}

const three_copies = """
  Bookmarks bar
    Mail | https://m.com/
  Work
    Mail | https://m.com/
  Unsorted
    Mail | https://m.com/
  """

// Leaves the first of the strays that are titled Mail.
fn leaving_mail(list: Str) -> BrowserTab {
  tab = tab_at("strays", list)
  tab.click(css("[data-stray='2'] button", text: "Leave it here"))
  tab
}

test "under Duplicates it always stays, and its copies are marked as if it weren't left" {
  tab = leaving_mail(three_copies)
  expect fates(tab) == ["Stays", "Stays", "Goes"]
  tab.click("Remove 1 spare copy")
  expect fates(tab) == ["Stays", "Stays"] and tab.is_disabled("Remove the rest: Mail")
  expect not tab.is_visible("Remove 1 spare copy")
  expect record(tab) == ["Mail", "https://m.com/", "Unsorted", "Exact copy of one kept in Work"]
  tab.click("Undo")
  go_to(tab, "duplicates")
  tab.click(css(".whereabouts", text: "Unsorted"))
  expect fates(tab) == ["Stays", "Goes", "Stays"]
  tab.click("Remove the rest: Mail")
  expect record(tab) == ["Mail", "https://m.com/", "Work", "Exact copy of one kept in Unsorted"]
}

test "under Duplicates only its row says that it's left in place, until it's asked about again" {
  tab = leaving_mail(three_copies)
  expect fates(tab) == ["Stays", "Stays", "Goes"]
  expect tab.texts(css(".choice")).map(it => it.contains("Left in place")) == [true, false, false]
  go_to(tab, "strays")
  tab.click("Ask me again: Mail")
  expect fates(tab) == ["Goes", "Stays", "Goes"] and not tab.is_visible("Left in place")
}

test "if it would have stayed anyway, its copy still goes" {
  tab = leaving_mail("Bookmarks bar\n Mail | https://m.com/\nMail | https://m.com/")
  expect fates(tab) == ["Stays", "Goes"] and tab.is_visible("Remove 1 spare copy")
}

test "once it's in a folder of one's own, it's a copy like any other" {
  tab = leaving_mail(three_copies)
  move_to(tab, 2, "Work")
  expect fates(tab) == ["Stays", "Goes", "Goes"] and not tab.is_visible("Left in place")
}

test "a dialog that was opened under Strays can't move what another tab has since left" {
  tab = tab_with("Work\nMail | https://m.com/")
  other = open_tab("/")
  for it in [tab, other] { go_to(it, "strays") }
  tab.click("Choose a folder for Mail")
  other.click("Leave it here: Mail")
  tab.press("enter")
  expect tab.is_visible("That bookmark has been left in place.")
  expect left_rows(tab) == ["Mail", "Not in a folder"]
}
