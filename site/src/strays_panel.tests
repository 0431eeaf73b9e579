import test_tabs { css }
import ./helpers { card_headings, cleaned, go_to, offers, paste, row, tab_at, tab_with, totals }

with test_tabs

const list = """
  Food
    Soups
      Leek soup | https://a.com
      Pea soup | https://b.com
      Red onion soup | https://c.com
      Cold soups | https://d.com
      Fish and onion soup | https://e.com
      Croutons | https://f.com
  Trips
    Lisbon | https://rail.com/1
    Porto | https://rail.com/2
  Onion Soup | https://g.com
  Madrid | https://rail.com/3
  Onion soup on trains | https://rail.com/4
  Lisbon earthquake | https://h.com
  """

test "each suggestion shows its folder and its supporters, and weak evidence gets none" {
  tab = tab_at("strays", list)
  expect tab.texts(css("[data-stage='strays'] + .badge")) == ["4"]
  expect tab.texts(css(".stray .title, .home")) == ["Onion Soup", "Food › Soups", "Madrid", "Trips"]
  expect tab.texts(css(".because"))
    == ["5 links there share “Onion” or “Soup”", "2 links there share “rail.com”"]
  expect tab.texts(css(".supporter mark"))
    == ["onion", "soup", "onion", "soup", "soup", "soup", "rail.com", "rail.com"]
  tab.click("Show all 5")
  expect tab.texts(css(".supporter .title")) == [
    "Red onion soup",
    "Fish and onion soup",
    "Leek soup",
    "Pea soup",
    "Cold soups",
    "Lisbon",
    "Porto",
  ]
  expect tab.texts(css(".supporter mark"))[6] == "soups"
  expect tab.texts(css(".unplaced strong, .unplaced small")) == [
    "Onion soup on trains",
    "The evidence points to more than one folder",
    "Lisbon earthquake",
    "Too little evidence",
  ]
}

test "a supporter can be shown in the outline, even during a search" {
  tab = tab_at("strays", list)
  tab.type("Search the outline", "porto")
  tab.click(css(".supporter .title", text: "Pea soup"))
  expect tab.attribute(row(4), "aria-selected") == "true"
}

test "filing them all moves just those that have a suggestion" {
  tab = tab_at("strays", list)
  tab.click("File all 2")
  expect cleaned(tab).lines()[8..].join("\n") == """
        Onion Soup | https://g.com
    Trips
      Lisbon | https://rail.com/1
      Porto | https://rail.com/2
      Madrid | https://rail.com/3
    Onion soup on trains | https://rail.com/4
    Lisbon earthquake | https://h.com
    """
}

test "a suggestion can be taken, or turned down for a folder of one's own" {
  tab = tab_at("strays", list)
  tab.click("File it: Madrid")
  tab.click("Not there: Onion Soup")
  expect tab.count(css(".suggestion")) == 0 and tab.is_visible("You turned the suggestion down")
  tab.click("Choose a folder for Onion Soup")
  tab.press("enter")
  expect totals(tab) == "12 bookmarks, 3 folders, 2 strays"
  expect cleaned(tab).lines()[8] == "  Onion Soup | https://g.com"
}

test "one shared word gets no suggestion, and the page says why" {
  tab = tab_with("""
    House
      White bookcase | https://a.com/1
      White shelves | https://b.com/2
      White paint | https://c.com/3
    White bean soup | https://d.com/4
    """)
  expect offers(tab) == ["Too little evidence"]
  tab.click("What counts as evidence?")
  expect tab.screen().contains("It also takes the site, or two different words")
}

test "a list with no strays says so" {
  tab = tab_at("strays", "A\n https://a.com")
  expect tab.is_visible("Every bookmark has a home.")
}

test "what a general site puts in every title earns no suggestion and no proposal" {
  set_time_limit(120s)
  pattern = each(
    "$ - Buscar con Google | https://www.google.com/search?q=$",
    "$ : Free Download, Borrow, and Streaming : Internet Archive | https://archive.org/details/$",
    "drive.google.com/file/d/$/view | https://drive.google.com/file/d/$/view",
    "Reddit - Dive into anything | https://www.reddit.com/r/$/",
  )
  rows = ["paella", "gazpacho", "hipoteca"].map(it => pattern.replace("$", it))
  tab = tab_with("Recipes\n {rows[0]}\n {rows[1]}\n{rows[2]}")
  expect offers(tab) == ["Too little evidence"]
  paste(tab, rows.join("\n"), "Replace my list")
  expect card_headings(tab) == ["No suggestion for 3 strays"]
}

test "the rest of such a title still counts" {
  tab = tab_with("""
    Baking
      Sourdough starter - YouTube | https://www.youtube.com/watch?v=1
      GitHub - ann/sourdough-starter | https://github.com/ann/s
    sourdough starter - Buscar con Google | https://www.google.com/search?q=s
    """)
  go_to(tab, "strays")
  expect tab.texts(css(".home, .because"))
    == ["Baking", "2 links there share “sourdough” or “starter”"]
}
