// What the page tests share: ways to open the page, steps to take on it, and ways to read it back.
import test_tabs { BrowserTab, css, open_tab }

// Opens the page and pastes a list into it. Each item's id is the number of its line.
pub fn tab_with(list: Str) -> BrowserTab {
  tab = open_tab("/")
  paste(tab, list, "Tidy this list")
  tab
}

pub fn tab_at(stage: Str, list: Str) -> BrowserTab {
  tab = tab_with(list)
  go_to(tab, stage)
  tab
}

pub fn go_to(tab: BrowserTab, stage: Str) { tab.click(css("[data-stage='{stage}']")) }

pub fn paste(tab: BrowserTab, list: Str, button: Str) {
  tab.click("Paste a list")
  tab.paste("Your list", list)
  tab.click(button)
}

pub fn clear_list(tab: BrowserTab) {
  go_to(tab, "cleaned")
  tab.click("Clear my list")
}

// An item's row in the outline.
pub fn row(id: Int) -> Text { css("[data-item='{id}']") }

pub fn add_folder(tab: BrowserTab, name: Str) {
  tab.click("New folder")
  tab.type(css("dialog input"), name)
  tab.press("enter")
}

pub fn rename_selected(tab: BrowserTab, name: Str) {
  tab.click("Rename")
  tab.type("Name", name)
  tab.press("enter")
}

pub fn move_to(tab: BrowserTab, id: Int, folder: Str) {
  tab.click(row(id))
  tab.click("Move to…")
  tab.type("Find a folder", folder)
  tab.press("enter")
}

pub fn tick(tab: BrowserTab, id: Int) { tab.click(css("tr:has([data-stray='{id}']) input")) }

// Answers the dialog that "File in a new folder…" opens.
pub fn make_folder(tab: BrowserTab, name: Str) {
  tab.type(css("dialog input"), name)
  tab.click(css("dialog button", text: "Make the folder"))
}

pub fn file_in_new_folder(tab: BrowserTab, ids: [Int], name: Str) {
  go_to(tab, "strays")
  for id in ids { tick(tab, id) }
  tab.click("File in a new folder…")
  make_folder(tab, name)
}

pub fn totals(tab: BrowserTab) -> Text { tab.texts(css("#totals"))[0] }

pub fn says_it_is_behind(tab: BrowserTab) -> Bool {
  tab.is_visible("The list has changed in another tab.")
}

// This and the readers below leave the tab at the stage that they read.
pub fn texts_at(tab: BrowserTab, stage: Str, selector: Str) -> List<Text> {
  go_to(tab, stage)
  tab.texts(css(selector))
}

// "Stays" or "Goes", for each copy of each link.
pub fn fates(tab: BrowserTab) -> List<Text> { texts_at(tab, "duplicates", ".fate") }

// Each folder that's on offer, and then why each other stray has none.
pub fn offers(tab: BrowserTab) -> List<Text> { texts_at(tab, "strays", ".home, .unplaced small") }

pub fn card_headings(tab: BrowserTab) -> List<Text> { texts_at(tab, "strays", ".stage h3") }

// The title and the folder of each bookmark that's left in place.
pub fn left_rows(tab: BrowserTab) -> List<Text> {
  texts_at(tab, "strays", ".left strong, .left .whereabouts")
}

// Each removal's title, any address, its folder and its reason, the latest first.
pub fn record(tab: BrowserTab) -> List<Text> { texts_at(tab, "removals", ".fact") }

// The cleaned list, as the person would copy it.
pub fn cleaned(tab: BrowserTab) -> Text {
  go_to(tab, "cleaned")
  tab.click("Copy code")
  (tab.copied() else "").trim_end()
}
