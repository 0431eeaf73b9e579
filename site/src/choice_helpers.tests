// The lists and steps that the tests of choices share.
import test_tabs { BrowserTab, css }
import ./helpers { go_to }

pub const two_copies = "Work\n Mail | https://m.com/\nHome\n Mail | https://m.com/\n"

pub const one_offer =
  "Tech\n Jam | https://a.com/1\n Ink | https://a.com/2\nPaper | https://a.com/3\n"

pub const three_soups =
  "Leek soup | https://soups.com/1\nMiso soup | https://soups.com/2\nPea soup | https://soups.com/3"

pub const turned_down = "You turned the suggestion down"

pub fn keep_all(tab: BrowserTab) {
  go_to(tab, "duplicates")
  tab.click("Keep them all: Mail")
}

pub fn pick_home(tab: BrowserTab) {
  go_to(tab, "duplicates")
  tab.click(css(".whereabouts", text: "Home"))
}

pub fn turn_down(tab: BrowserTab) {
  go_to(tab, "strays")
  tab.click("Not there: Paper")
}
