import random
import test_tabs { BrowserTab, css, open_tab }
import ./helpers {
  add_folder, cleaned, clear_list, go_to, left_rows, paste, record, says_it_is_behind, tab_with,
  totals,
}

with test_tabs

const example_totals = "51 bookmarks, 18 folders, 18 strays"

test "a step can be undone and redone by the toast, the buttons or the keys" {
  tab = tab_with("https://a.com")
  tab.click("Undo that")
  expect totals(tab) == example_totals and tab.is_disabled("Undo")
  tab.click("Redo")
  expect totals(tab) == "1 bookmark, 0 folders, 1 stray" and tab.is_disabled("Redo")
  tab.press("ctrl+z")
  expect totals(tab) == example_totals
  tab.press("ctrl+shift+z")
  expect cleaned(tab) == "https://a.com"
}

test "a toast goes once its step has been undone" {
  tab = tab_with("https://a.com")
  expect tab.is_visible("Undo that")
  tab.click("Undo")
  expect not tab.is_visible("Undo that")
}

test "the work is still there after a reload" {
  tab = tab_with("A\n  https://a.com")
  tab.reload()
  expect cleaned(tab) == "A\n  https://a.com"
}

test "two tabs share the list, and one can't undo the other's work" {
  first = tab_with("https://a.com")
  second = open_tab("/")
  for (tab, address) in [(first, "https://b.com"), (second, "https://c.com")] {
    tab.click("Paste a list")
    tab.type("Your list", address)
  }

  first.click("Add to my list")
  second.click("Add to my list")
  expect first.is_disabled("Undo") and not first.is_visible("Undo that")
  expect cleaned(first) == "https://a.com\nhttps://b.com\nhttps://c.com"
}

test "a list can be cleared from the browser, and a slip undone" {
  tab = tab_with("https://private.com")
  clear_list(tab)
  expect totals(tab) == example_totals
  expect tab.stored(:unsent, "work") is some(text) and not text.contains("private.com")
  tab.click("Undo that")
  expect cleaned(tab) == "https://private.com"
}

test "a saved list that can't be read is reported" {
  tab = open_tab("/")
  tab.store(:unsent, "work", "nonsense")
  expect tab.is_visible("Your saved list couldn't be read.")
}

test "a list that's too large to save can still be tidied and taken away" {
  tab = open_tab("/")
  tab.set_storage_full(true)
  paste(tab, "A\n https://a.com\nA\n https://b.com", "Tidy this list")
  tab.click("Merge these folders like A")
  expect cleaned(tab) == "A\n  https://a.com\n  https://b.com"
}

const two_folders = "Recipes\n Soup | https://a.com/1\nRecipes (old)\n Pie | https://a.com/2"
const merged = "Recipes\n  Soup | https://a.com/1\n  Pie | https://a.com/2"
const merge_button = "Merge these folders like Recipes"

// The first tab has added Big, and had no room to save it. There's room again now.
fn tabs_after_a_failed_save() -> (BrowserTab, BrowserTab) {
  (first, second) = (tab_with(two_folders), open_tab("/"))
  first.set_storage_full(true)
  paste(first, "Big | https://b.com/1", "Add to my list")
  first.set_storage_full(false)
  (first, second)
}

test "a tab that couldn't save never saves over what another has saved since" {
  set_time_limit(120s)
  (first, second) = tabs_after_a_failed_save()
  second.click(merge_button)
  paste(second, "Jam | https://a.com/3", "Add to my list")
  was_warned = says_it_is_behind(first)
  go_to(first, "cleaned")
  first.click("Download the list")
  expect first.downloads()[0].text().ends_with("Big | https://b.com/1\n")
  go_to(first, "folders")
  first.click(each("Undo", merge_button))
  first.reload()
  for tab in [second, first] {
    expect cleaned(tab) == "{merged}\nJam | https://a.com/3" and not says_it_is_behind(tab)
    expect record(tab) == ["Recipes (old)", "Top level", "Folder merged into Recipes"]
  }

  expect was_warned
}

test "a tab that has missed nothing saves again once there's room" {
  set_time_limit(120s)
  (first, second) = tabs_after_a_failed_save()
  expect not says_it_is_behind(first)
  first.click(merge_button)
  for tab in [first, second] {
    expect cleaned(tab) == "{merged}\nBig | https://b.com/1" and not says_it_is_behind(tab)
    tab.reload()
    expect cleaned(tab) == "{merged}\nBig | https://b.com/1"
  }
}

test "a tab hasn't missed anything if the same list is saved again, or none is left to erase" {
  tab = tab_with(two_folders)
  text = tab.stored(:unsent, "work") else panic("the list is saved")
  (stored, is_heard) = each<(Text?, Bool)>(("{text} ", true), (none, false))
  tab.store(:unsent, "work", stored, is_heard: is_heard)
  tab.click(merge_button)
  expect not says_it_is_behind(tab)
  tab.reload()
  expect cleaned(tab) == merged
}

test "a tab that's behind says so in either of a phone's panes, and can still be tidied" {
  set_time_limit(120s)
  (first, second) = tabs_after_a_failed_save()
  paste(second, "Jam | https://a.com/3", "Add to my list")
  first.resize(390, 800)
  first.click(merge_button)
  expect cleaned(first) == "{merged}\nBig | https://b.com/1" and says_it_is_behind(first)
  first.click("Browse")
  expect says_it_is_behind(first) and not first.overflows_horizontally(css("html"))
}

test "a tab that has missed a choice can't clear the saved list" {
  set_time_limit(120s)
  (first, second) = (tab_with("Bank | https://b.com/"), open_tab("/"))
  first.set_storage_full(true)
  paste(first, "Big | https://c.com/1", "Add to my list")
  first.set_storage_full(false)
  go_to(second, "strays")
  second.click("Leave it here: Bank")
  expect says_it_is_behind(first)
  clear_list(first)
  expect totals(first) == example_totals and says_it_is_behind(first)
  first.reload()
  for tab in [first, second] {
    expect totals(tab) == "1 bookmark, 0 folders, 0 strays" and not says_it_is_behind(tab)
    expect left_rows(tab) == ["Bank", "Not in a folder"]
  }
}

type Step = edit_list | choose | undo | redo | reload

// Returns false if there's nothing to undo or redo.
fn perform(tab: BrowserTab, step: Step) -> Bool {
  match step {
    :edit_list => add_folder(tab, "Spare")
    :choose => {
      go_to(tab, "strays")
      is_left = totals(tab).ends_with("0 strays")
      tab.click(if is_left { "Ask me again: Bank" } else { "Leave it here: Bank" })
    }
    :undo | :redo => {
      button = if step == :undo { "Undo" } else { "Redo" }
      if tab.is_disabled(button) { return false }
      tab.click(button)
    }
    :reload => tab.reload()
  }

  true
}

// `last_shown` is the latest saved text that a tab has shown.
data Side { last_shown: Text?, has_unsaved_work: Bool = false, is_behind: Bool = false }

// Each tab has a browser of its own, and the test carries the saves across, so that a tab can also
// sleep through one, as it does when it's frozen.
test "whatever fails or goes unheard, a tab saves exactly when it has room and has missed nothing" {
  set_time_limit(240s)
  tabs = [tab_with("Bank | https://b.com/"), open_tab("/", browser: "other")]
  tabs[0].reload()
  steps = Step.all[..] + [Step.edit_list, :choose, :undo]
  var latest = tabs[0].stored(:unsent, "work"), latest_totals = totals(tabs[0])
  tabs[1].store(:unsent, "work", latest)
  var sides = List.filled(2, Side { last_shown: latest }), rng = random.new(each(1, 2, 3, 4))
  for _ in 0..30 {
    (at, step) = (rng.below(2), steps[rng.below(steps.size)])
    (has_room, is_heard) = (rng.below(3) > 0, rng.below(3) > 0)
    (tab, other) = (tabs[at], tabs[1 - at])
    tab.set_storage_full(not has_room)
    was_taken = perform(tab, step)
    tab.set_storage_full(false)
    if not was_taken { continue }

    if step == :reload {
      sides[at] = Side { last_shown: latest }
    } else if sides[at].is_behind or sides[at].last_shown != latest {
      sides[at].is_behind = true
    } else if not has_room {
      sides[at].has_unsaved_work = true
    } else if tab.stored(:unsent, "work") != latest {
      (latest, latest_totals) = (tab.stored(:unsent, "work"), totals(tab))
      sides[at] = Side { last_shown: latest }
      other.store(:unsent, "work", latest, is_heard: is_heard)
      edit hearer = sides[1 - at]
      if is_heard and hearer.has_unsaved_work { hearer.is_behind = true }
      if is_heard and not hearer.is_behind { hearer.last_shown = latest }
    } else {
      sides[at].has_unsaved_work = false
    }

    expect tab.stored(:unsent, "work") == latest
    for which, side in sides {
      expect says_it_is_behind(tabs[which]) == side.is_behind
      if side == Side { last_shown: latest } { expect totals(tabs[which]) == latest_totals }
    }
  }
}
