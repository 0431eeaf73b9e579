// What becomes of the five choices: "Keep them all", the copy that's picked to stay, "Not there",
// "No thanks" and "Leave it here".
import test_tabs { open_tab }
import ./choice_helpers {
  keep_all, one_offer, pick_home, three_soups, turn_down, turned_down, two_copies,
}
import ./helpers {
  card_headings, clear_list, fates, file_in_new_folder, go_to, offers, paste, tab_with, totals,
}

with test_tabs

test "the copies that were chosen still stay after a reload" {
  tab = tab_with(two_copies)
  keep_all(tab)
  tab.reload()
  expect fates(tab) == ["Stays", "Stays"] and not tab.is_visible("Remove 1 spare copy")
  pick_home(tab)
  tab.reload()
  expect fates(tab) == ["Goes", "Stays"] and tab.is_visible("Remove 1 spare copy")
}

test "a suggestion that was turned down isn't offered after a reload" {
  tab = tab_with(one_offer)
  expect offers(tab) == ["Tech"] and tab.is_visible("2 links there share “a.com”")
  turn_down(tab)
  tab.reload()
  expect offers(tab) == [turned_down]
}

test "adding keeps the choices, and replacing forgets them until it's undone" {
  tab = tab_with(two_copies)
  keep_all(tab)
  paste(tab, "News | https://n.com/", "Add to my list")
  expect fates(tab) == ["Stays", "Stays"]
  tab.click("Undo")
  expect fates(tab) == ["Stays", "Stays"] and totals(tab) == "2 bookmarks, 2 folders, 0 strays"
  paste(tab, two_copies, "Replace my list")
  expect fates(tab) == ["Stays", "Goes"]
  tab.click("Undo")
  expect fates(tab) == ["Stays", "Stays"]
}

test "clearing the list leaves no address behind in a choice" {
  tab = tab_with(two_copies + one_offer)
  keep_all(tab)
  turn_down(tab)
  clear_list(tab)
  text = tab.stored(:unsent, "work") else panic("the example is saved")
  expect not text.contains("//m.com") and not text.contains("//a.com")
  tab.click("Undo")
  expect fates(tab) == ["Stays", "Stays"] and offers(tab) == [turned_down]
}

const one_proposal = "https://p.com/1\nhttps://p.com/2\nhttps://p.com/3\nBank | https://b.com/"

test "No thanks and Leave it here go wherever the other choices do" {
  set_time_limit(120s)
  fresh: List<Text> = ["A new folder for “p.com”?", "No suggestion for 4 strays"]
  answered: List<Text> = ["No suggestion for 3 strays", "Left in place"]
  (tab, other) = (tab_with(one_proposal), open_tab("/"))
  paste(tab, two_copies, "Add to my list")
  expect card_headings(tab) == fresh and card_headings(other) == fresh
  tab.click("No thanks: p.com")
  other.click("Leave it here: Bank")
  other.reload()
  expect card_headings(tab) == answered and card_headings(other) == answered
  tab.click("Undo")
  expect card_headings(other) == answered and totals(other) == "4 bookmarks, 0 folders, 3 strays"
  paste(tab, two_copies, "Add to my list")
  expect card_headings(other) == answered
  paste(tab, one_proposal, "Replace my list")
  expect card_headings(other) == fresh
  tab.click("Undo")
  expect card_headings(other) == answered
  clear_list(tab)
  text = tab.stored(:unsent, "work") else panic("the example is saved")
  expect not text.contains("//p.com") and not text.contains("//b.com")
  tab.click("Undo")
  expect card_headings(tab) == answered and card_headings(other) == answered
}

test "choices can be made in a list that's too large to save" {
  tab = tab_with("https://old.com")
  tab.set_storage_full(true)
  paste(tab, two_copies + one_offer, "Replace my list")
  keep_all(tab)
  turn_down(tab)
  expect fates(tab) == ["Stays", "Stays"] and offers(tab) == [turned_down]
}

test "Not there stays with a folder that's undone, and doesn't pass to the next" {
  set_time_limit(120s)
  tab = tab_with(three_soups)
  file_in_new_folder(tab, [1, 2], "Travel")
  tab.click("Not there: Pea soup")
  tab.click("Undo")
  tab.click("Redo")
  expect offers(tab) == [turned_down]
  tab.click("Undo")
  if each(false, true) { tab.reload() }
  file_in_new_folder(tab, [1, 2], "Soups")
  expect offers(tab) == ["Soups"]
}

test "Not there in one tab outlasts the other's undo, and doesn't pass to a namesake" {
  set_time_limit(120s)
  (first, second) = (tab_with(three_soups), open_tab("/"))
  file_in_new_folder(first, [1, 2], "Travel")
  go_to(second, "strays")
  second.click("Not there: Pea soup")
  first.click("Undo")
  first.click("Redo")
  expect offers(first) == [turned_down] and offers(second) == [turned_down]
  first.click("Undo")
  file_in_new_folder(second, [1, 2], "Travel")
  expect offers(first) == ["Travel"] and offers(second) == ["Travel"]
}

test "a tab that was frozen can't redo a folder into another tab's Not there" {
  set_time_limit(120s)
  (frozen, other) = (tab_with(three_soups), open_tab("/", browser: "other"))
  file_in_new_folder(frozen, [1, 2], "Soups")
  frozen.click("Undo")
  other.store(:unsent, "work", frozen.stored(:unsent, "work"))
  file_in_new_folder(other, [1, 2], "Travel")
  other.click("Not there: Pea soup")
  other.click("Undo")
  expect not frozen.is_disabled("Redo")
  frozen.store(:unsent, "work", other.stored(:unsent, "work"))
  expect frozen.is_disabled("Redo")
}
