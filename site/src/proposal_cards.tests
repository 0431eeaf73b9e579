import test_tabs { BrowserTab, css, open_tab }
import ./helpers { card_headings, cleaned, go_to, paste, tab_at, tab_with, totals }

with test_tabs

const health = """
  Other bookmarks
    Couch to 5K | https://www.nhs.uk/c
    Wonderwall | https://tabs.com/w
    Knee exercises | https://nhs.uk/k
    Stretches | https://www.nhs.uk/s
  """

const tech = """
  Tech
    Jam | https://a.com/1
    Ink | https://a.com/2
  Paper | https://a.com/3
  Pens | https://a.com/4
  Glue | https://a.com/5
  """

// What each card's members share, and then their titles.
fn cards(tab: BrowserTab) -> List<Text> {
  tab.texts(css(".proposal h3, .member .title"))
    .map(it => Text(it.trim_prefix("A new folder for ")))
}

test "a proposal is named and made, in one step of undo" {
  tab = tab_at("strays", health)
  expect cards(tab) == ["“nhs.uk”?", "Couch to 5K", "Knee exercises", "Stretches"]
  expect tab.texts(css(".member mark")) == ["nhs.uk", "nhs.uk", "nhs.uk"]
  expect tab.value("Folder name") == "nhs.uk" and tab.count(css(".unplaced")) == 4
  tab.type("Folder name", "")
  tab.click("Make the folder")
  expect tab.is_visible("A folder needs a name.")
    and totals(tab) == "4 bookmarks, 1 folder, 4 strays"
  tab.type("Folder name", "Health")
  tab.click("Make the folder")
  expect cleaned(tab) == """
    Other bookmarks
      Wonderwall | https://tabs.com/w
      Health
        Couch to 5K | https://www.nhs.uk/c
        Knee exercises | https://nhs.uk/k
        Stretches | https://www.nhs.uk/s
    """
  go_to(tab, "removals")
  expect tab.is_visible("Nothing has been removed.")
  tab.click("Undo")
  expect cleaned(tab) == health
}

test "the cards follow the list as it grows, and a typed name stays with its own card" {
  tab = tab_at(
    "strays",
    """
      Rye sourdough starter | https://a.com/1
      Sourdough starters | https://b.com/2
      Starter for sourdough pizza dough | https://c.com/3
      Pizza dough | https://d.com/4
      Thin pizza dough | https://e.com/5
      """,
  )
  expect tab.value("Folder name") == "sourdough starter"
  expect tab.texts(css(".member mark")).join(" ")
    == "sourdough starter Sourdough starters Starter sourdough"
  sourdough = cards(tab)
  tab.type("Folder name", "Bread")
  paste(tab, "Owls | https://o.com/", "Add to my list")
  expect tab.value("Folder name") == "Bread"
  paste(tab, "Cold pizza dough | https://f.com/6", "Add to my list")
  expect tab.value("Folder name") == "pizza dough" and tab.count(css(".member")) == 4
  paste(tab, "Bikes | https://f.com/7\nKites | https://f.com/8", "Add to my list")
  expect cards(tab) == sourdough + ["“f.com”?", "Cold pizza dough", "Bikes", "Kites"]
}

test "strays that were turned down are proposed, until that's turned down too" {
  tab = tab_at("strays", tech)
  expect tab.count(css(".suggestion")) == 3 and cards(tab).is_empty()
  for title in ["Glue", "Pens", "Paper"] { tab.click("Not there: {title}") }
  expect cards(tab) == ["“a.com”?", "Paper", "Pens", "Glue"]
  tab.click("No thanks: a.com")
  tab.reload()
  go_to(tab, "strays")
  expect tab.count(css(".unplaced")) == 3 and cards(tab).is_empty()
  tab.click("Ask me again: Paper")
  expect tab.texts(css(".stray .title, .home")) == ["Paper", "Tech"] and cards(tab).is_empty()
}

test "a proposal needs three members that are neither left nor turned down" {
  tab = tab_at("strays", health)
  tab.click("Leave it here: Stretches")
  expect cards(tab).is_empty()
  tab.click("Ask me again: Stretches")
  tab.click("No thanks: nhs.uk")
  paste(tab, "Sleep | https://nhs.uk/z\nDiet | https://nhs.uk/d", "Add to my list")
  expect cards(tab).is_empty()
  tab.click("Ask me again: Stretches")
  expect cards(tab) == ["“nhs.uk”?", "Stretches", "Sleep", "Diet"]
}

test "the made-up list has a proposal after its suggestions, which File all doesn't take" {
  tab = open_tab("/")
  tab.resize(1300, 2400)
  go_to(tab, "strays")
  expect tab.texts(css(".stray .title, .proposal h3"))[3..]
    == ["Tram 28", "A new folder for “guitar chords”?"]
  tab.click("File all 4")
  expect totals(tab) == "51 bookmarks, 18 folders, 14 strays" and cards(tab).size == 4
  tab.click("When is a new folder proposed?")
  expect tab.screen().contains("in at least three different links")
}

test "every member can be scrolled to, and a typed name outlasts that but not its list" {
  set_time_limit(120s)
  list =
    health + List.filled_by(300, n => "\nPage {n} | https://s{max(n, 150) / 3}.com/{n}").join("")
  tab = tab_at("strays", list)
  name = css(".proposal:has([data-letter='n']) input")
  tab.type(name, "Health")
  var seen = Set<Text>()
  for _ in 0..20 {
    seen.extend(tab.texts(css(".member .title")))
    tab.scroll_by(css(".stage"), 0.0, 900.0)
  }

  expect seen.size == 303 and tab.count(css(".member")) < 100
  tab.scroll_by(css(".stage"), 0.0, -20_000.0)
  expect tab.value(name) == "Health"
  paste(tab, list, "Replace my list")
  expect tab.value(name) == "nhs.uk"
}

test "another site's name in a title's ending hides its words only in certain places" {
  set_time_limit(120s)
  (pattern, names) = each<(Text, List<Text>)>(
    ("$ - Vimeo Staff Picks | https://bit.ly/$", []),
    ("$ - Daily Guardian Report | https://youtube.com/watch?v=$", []),
    ("$ : Vimeo Staff Picks | https://bit.ly/$", ["Staff Picks"]),
    ("$ - Daily Vimeo Report | https://youtube.com/watch?v=$", ["Daily Report"]),
  )
  rows = ["paella", "gazpacho", "hipoteca"].map(it => pattern.replace("$", it))
  expect card_headings(tab_with(rows.join("\n")))
    == names.map(name => "A new folder for “{name}”?") + ["No suggestion for 3 strays"]
}
