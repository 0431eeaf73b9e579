import test_tabs { BrowserTab, css, open_tab }

// Opens the page and pastes a list into it. Each item's id is the number of its line.
pub fn tab_with(list: Str) -> BrowserTab {
  tab = open_tab("/")
  tab.click("Paste a list")
  tab.paste("Your list", list)
  tab.click("Tidy this list")
  tab
}

pub fn paste(tab: BrowserTab, list: Str, button: Str) {
  tab.click("Paste a list")
  tab.paste("Your list", list)
  tab.click(button)
}

// The cleaned list, as the person would copy it.
pub fn cleaned(tab: BrowserTab) -> Text {
  go_to(tab, "cleaned")
  tab.click("Copy code")
  (tab.copied() else "").trim_end()
}

pub fn totals(tab: BrowserTab) -> Text { tab.texts(css("#totals"))[0] }

pub fn row(id: Int) -> Text { css("[data-item='{id}']") }

pub fn go_to(tab: BrowserTab, stage: Str) { tab.click(css("[data-stage='{stage}']")) }
