import test_tabs { css, open_tab, wait }
import ./helpers { cleaned, go_to, tab_with, totals }

with test_tabs

test "the page opens on an example, with its totals" {
  tab = open_tab("/")
  expect tab.texts(css("#totals")) == ["51 bookmarks, 18 folders, 18 strays"]
}

test "the example in README.md runs as shown" {
  set_time_limit(120s)
  tab = tab_with("""
    Recipes
      Lentil soup | https://example.com/lentil-soup
    Old recipes
      Leek pie | https://example.com/leek-pie
    Lentil soup | https://example.com/lentil-soup?utm_source=mail
    Plum jam | https://example.com/plum-jam
    """)
  tab.click(css("button", text: "Merge these"))
  go_to(tab, "duplicates")
  tab.click("Remove 1 spare copy")
  go_to(tab, "strays")
  expect tab.texts(css(".home, .because")) == ["Recipes", "2 links there share “example.com”"]
  tab.click(css("button", text: "File it"))
  go_to(tab, "cleaned")
  tab.click("Download the list")
  tab.click("Download the record")
  files = tab.downloads()
  expect files[0].text().trim_end() == """
    Recipes
      Lentil soup | https://example.com/lentil-soup
      Leek pie | https://example.com/leek-pie
      Plum jam | https://example.com/plum-jam
    """
  expect files[1].text().trim_end() == """
    Old recipes
      Was in: Top level
      Why: Folder merged into Recipes

    Lentil soup
      Address: https://example.com/lentil-soup?utm_source=mail
      Was in: Top level
      Why: Same link as https://example.com/lentil-soup, kept in Recipes
    """
}

test "every stage fits a phone, where a supporter leads to the outline" {
  tab = open_tab("/")
  tab.resize(390, 800)
  tab.click("Merge these folders like Recipes")
  wait(10s)
  for stage in ["folders", "duplicates", "removals", "cleaned", "strays"] {
    go_to(tab, stage)
    for part in ["html", ".stages", ".stage"] { expect not tab.overflows_horizontally(css(part)) }
  }

  tab.click(css(".supporter .title", text: "Sourdough focaccia"))
  expect tab.texts(css(".outline [aria-selected='true'] .name")) == ["Sourdough focaccia"]
  tab.click("Tidy")
  expect tab.is_visible("Homes for strays")
}

test "clicking about at random breaks nothing" {
  set_time_limit(120s)
  tab = open_tab("/")
  go_to(tab, each("folders", "duplicates", "strays"))
  tab.run_random_steps(50)
}

// Twenty subjects have three folders each. Of the 2,000 strays, half are tagged copies.
fn years_of_links() -> Text {
  var list = ""
  for folder in 0..60 {
    subject = folder % 20
    list.add("Subject{subject} ({folder / 20 + 1})\n")
    for n in folder * 50..folder * 50 + 50 {
      list.add("  Notes on subject{subject}, topic{subject} w{n} | https://site{subject}.com/{n}\n")
    }
  }

  for n in 0..1000 {
    list.add("Shared w{n} | https://site{n / 50}.com/{n}?utm_source=mail\n")
    list.add("Further notes on subject{n % 20}, topic{n % 20} | https://elsewhere.com/{n}\n")
  }

  list
}

test "five thousand bookmarks can be tidied" {
  set_time_limit(120s)
  tab = tab_with(years_of_links())
  expect totals(tab) == "5,000 bookmarks, 60 folders, 2,000 strays"
  for subject in 0..20 { tab.click("Merge these folders like Subject{subject} (1)") }
  go_to(tab, "duplicates")
  tab.click("Remove 1,000 spare copies")
  go_to(tab, "strays")
  tab.click("File all 1,000")
  tab.reload()
  expect totals(tab) == "4,000 bookmarks, 20 folders, 0 strays"
  expect cleaned(tab).lines().size == 4020
}

test "in a small window, the outline gives way so that the record isn't cut off" {
  tab = open_tab("/")
  tab.resize(990, 800)
  tab.click("Merge these folders like Recipes")
  go_to(tab, "removals")
  (button, card) = (tab.bounding_box("Put back Red lentil soup"), tab.bounding_box(css(".card")))
  expect button.x + button.width <= card.x + card.width <= 990.0
  expect not tab.overflows_horizontally(css(".stages"))
}
