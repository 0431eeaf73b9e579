// What becomes of "Keep them all", the copy that was picked to stay, and "Not there".
import test_tabs { BrowserTab, css }
import ./helpers { go_to, tab_with }

with test_tabs

const two_copies = "Work\n Mail | https://m.com/\nHome\n Mail | https://m.com/\n"
const one_offer = "Tech\n Jam | https://a.com/1\n Ink | https://a.com/2\nPaper | https://a.com/3\n"

fn fates(tab: BrowserTab) -> List<Text> {
  go_to(tab, "duplicates")
  tab.texts(css(".fate"))
}

// Each folder that's on offer, and then why each other stray has none.
fn offers(tab: BrowserTab) -> List<Text> {
  go_to(tab, "strays")
  tab.texts(css(".home, .unplaced small"))
}

fn keep_all(tab: BrowserTab) {
  go_to(tab, "duplicates")
  tab.click("Keep them all: Mail")
}

fn pick_home(tab: BrowserTab) {
  go_to(tab, "duplicates")
  tab.click(css(".whereabouts", text: "Home"))
}

fn turn_down(tab: BrowserTab) {
  go_to(tab, "strays")
  tab.click("Not there: Paper")
}

test "the copies that were chosen still stay after a reload" {
  tab = tab_with(two_copies)
  keep_all(tab)
  tab.reload()
  expect fates(tab) == ["Stays", "Stays"] and not tab.is_visible("Remove 1 spare copy")
  pick_home(tab)
  tab.reload()
  expect fates(tab) == ["Goes", "Stays"] and tab.is_visible("Remove 1 spare copy")
}

test "a suggestion that was turned down isn't offered after a reload" {
  tab = tab_with(one_offer)
  expect offers(tab) == ["Tech"] and tab.is_visible("2 links there share “a.com”")
  turn_down(tab)
  tab.reload()
  expect offers(tab) == ["You turned the suggestion down"]
}
