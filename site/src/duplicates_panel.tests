import test_tabs { BrowserTab, css }
import ./helpers { cleaned, go_to, row, tab_at, tab_with }

with test_tabs

const list = """
  Food
    Tagged | https://a.com/soup?id=1&utm_source=mail
    Plain | https://a.com/soup?id=1
    Other soup | https://a.com/soup?id=2
    Rye | https://b.com/rye
  Shared | https://a.com/soup?fbclid=x&id=1
  Rye again | https://b.com/rye
  Insecure | http://b.com/rye
  Wide | https://www.b.com/rye
  Slashed | https://b.com/rye/
  """

fn titles(tab: BrowserTab) -> Text {
  cleaned(tab).lines().map(line => line.cut('|').0.trim()).join(", ")
}

test "each group shows its copies, where they are, what's ignored and which one stays" {
  tab = tab_at("duplicates", list)
  expect tab.texts(css("[data-stage='duplicates'] + .badge")) == ["2"]
  expect tab.texts(css(".copy strong")) == ["Tagged", "Plain", "Shared", "Rye", "Rye again"]
  expect tab.texts(css(".whereabouts"))
    == ["Food", "Food", "Not in a folder", "Food", "Not in a folder"]
  expect tab.texts(css(".address del")) == ["&utm_source=mail", "?fbclid=x"]
  expect tab.texts(css(".fate")) == ["Goes", "Stays", "Goes", "Stays", "Goes"]
  tab.click("Remove 3 spare copies")
  expect tab.is_visible("No link is saved twice.")
  expect titles(tab) == "Food, Plain, Other soup, Rye, Insecure, Wide, Slashed"
}

test "the person can pick another copy, and settle just that group" {
  tab = tab_at("duplicates", list)
  tab.click(css(".copy strong", text: "Shared"))
  tab.click("Remove the rest: Tagged")
  expect titles(tab) == "Food, Other soup, Rye, Shared, Rye again, Insecure, Wide, Slashed"
}

test "a group that's to be kept whole is left alone, even after a visit to another stage" {
  tab = tab_at("duplicates", list)
  tab.click("Keep them all: Tagged")
  go_to(tab, "folders")
  go_to(tab, "duplicates")
  tab.click("Remove 1 spare copy")
  expect titles(tab) == "Food, Tagged, Plain, Other soup, Rye, Shared, Insecure, Wide, Slashed"
}

test "each switch brings in just its own disguise" {
  (label, left) = each(
    ("http or https", "Wide, Slashed"),
    ("A leading www.", "Insecure, Slashed"),
    ("A slash that ends the path", "Insecure, Wide"),
  )
  tab = tab_at("duplicates", list)
  tab.click(label)
  tab.click("Remove 4 spare copies")
  expect titles(tab) == "Food, Plain, Other soup, Rye, {left}"
}

test "the page lists the tracking tags, and ignores each one that it lists" {
  names = """
    utm_… fbclid gclid dclid gbraid wbraid msclkid yclid twclid ttclid igshid mc_cid mc_eid mkt_tok
    _hsenc _hsmi _ga _gl
    """.words()
    .list()
  untagged = "https://a.com/?p=1\nhttps://a.com/?p=2"
  tab = tab_at("duplicates", untagged + names.map(name => "\nhttps://a.com/?p=1&{name}=x").join(""))
  expect tab.texts(css(".tags code")).join(" ") == names.join(" ")
  tab.click("Remove 18 spare copies")
  expect cleaned(tab) == untagged
}

test "the switches add up, strike out just their own parts, and outlast a reload" {
  tab = tab_at("duplicates", "https://b.com/rye?p=1#top\nhttp://www.b.com/rye/?p=1#top")
  for label in ["http or https", "A leading www.", "A slash that ends the path"] {
    expect tab.is_visible("No link is saved twice.")
    tab.click(label)
  }

  tab.reload()
  go_to(tab, "duplicates")
  expect tab.texts(css(".address del")) == ["https://", "http://", "www.", "/"]
  tab.click("http or https")
  expect tab.is_visible("No link is saved twice.") and tab.is_checked("A leading www.")
}

test "rows that may be different pages stay, unless the person picks one" {
  tab = tab_at("duplicates", "https://a.com/Tax 2023.pdf\nhttps://a.com/Tax 2024.pdf\nb.com\nb.com")
  expect tab.texts(css(".fate")) == ["Stays", "Stays", "Stays", "Goes"]
  expect tab.count(css(".doubt")) == 1
  tab.click("Remove 1 spare copy")
  tab.click(css(".copy strong", text: "2024.pdf"))
  tab.click("Remove the rest: 2023.pdf")
  expect titles(tab) == "2024.pdf, b.com"
}

test "copies that were to be kept aren't marked to go after a merge" {
  tab = tab_at("duplicates", "Old food\n One https://a.com?gclid=1\nFood\n Two https://a.com")
  tab.click("Keep them all: One")
  go_to(tab, "folders")
  tab.click("Merge these folders like Food")
  go_to(tab, "duplicates")
  expect tab.texts(css(".fate")) == ["Stays", "Stays"]
}

test "a choice to keep holds as copies are reordered, leave, come back and join" {
  set_time_limit(120s)
  (choice, chosen) =
    each((Text("Keep them all: One"), "One Two"), (css(".copy strong", text: "One"), "One"))
  tab = tab_with("""
    Old food
      One | https://a.com?gclid=1
    Food
      Two | https://a.com
    Three | https://a.com
    Four | http://a.com
    """)
  go_to(tab, "duplicates")
  tab.click(choice)
  edits: List<List<Text>> = [
    [row(5), "Delete"],
    [css("[data-stage='removals']"), "Put back Three"],
    [css("[data-stage='folders']"), "Merge these folders like Food"],
    ["http or https"],
    ["Undo"],
  ]
  for targets in edits {
    for target in targets { tab.click(target) }
    go_to(tab, "duplicates")
    staying = tab.texts(css(".choice:has(.fate.success) strong"))
    for title in chosen.words() { expect staying.has(title) }
  }
}

test "a second address after a tracking tag isn't removed as part of it" {
  rows = [
    "",
    "?utm_source=news or https://b.com/y",
    "?utm_source=news https://b.com/y",
    "?utm_campaign=spring sale",
    "?utm_campaign=spring%20sale",
    "?utm_source=https://b.com/y",
  ].map(it => "Hotel | https://a.com/x{it}")
  tab = tab_at("duplicates", rows.join("\n"))
  expect tab.texts(css("[data-stage='duplicates'] + .badge")) == ["1"]
  expect tab.texts(css(".address del"))
    == ["?utm_campaign=spring%20sale", "?utm_source=https://b.com/y"]
  tab.click("Remove 2 spare copies")
  expect cleaned(tab) == rows[..4].join("\n")
}
