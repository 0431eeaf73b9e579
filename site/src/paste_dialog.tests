import test_tabs { BrowserTab, css, open_tab }
import ./helpers { cleaned, go_to, move_to, paste, row, tab_with, totals }

with test_tabs

test "a paste is described before it replaces the example" {
  tab = open_tab("/")
  tab.click("Paste a list")
  tab.type("Your list", "- Food\n\t- [Rye](https://a.com)\n\tSoup https://b.com\nhttps://c.com")
  expect tab.is_visible("Found 3 bookmarks, 1 folder, 1 stray.")
  tab.click("Tidy this list")
  expect cleaned(tab) == "Food\n  Rye | https://a.com\n  Soup | https://b.com\nhttps://c.com"
}

test "a paste that can't be used says why" {
  tab = open_tab("/")
  tab.click("Paste a list")
  expect tab.is_disabled("Tidy this list")
  tab.type("Your list", "milk\neggs")
  expect tab.is_visible("No line has an address, such as https://example.com.")
  expect tab.is_disabled("Tidy this list")
  tab.type("Your list", "")
  tab.paste("Your list", List.filled_by(21, n => "{" ".repeat(n)}F\n").join("") + "https://a.com")
  expect tab.screen().contains("Folders can only be 20 deep.") and tab.is_disabled("Tidy this list")
}

test "closing the dialog changes nothing, and keeps the draft" {
  tab = tab_with("https://a.com")
  tab.click("Paste a list")
  expect tab.value("Your list") == ""
  tab.type("Your list", "https://b.com")
  tab.click("Cancel")
  expect cleaned(tab) == "https://a.com"
  tab.click("Paste a list")
  expect tab.value("Your list") == "https://b.com"
}

test "a second list can be added to the first, or replace it" {
  (button, expected) = each(
    ("Add to my list", "2 bookmarks, 1 folder, 1 stray"),
    ("Replace my list", "1 bookmark, 1 folder, 0 strays"),
  )
  tab = tab_with("https://a.com")
  paste(tab, "B\n https://b.com", button)
  expect totals(tab) == expected
}

test "a browser's export can be opened after what's typed, and one can be downloaded" {
  tab = open_tab("/")
  tab.add_file(
    "export.html",
    "text/html",
    `<DL><DT><H3>A</H3><DL><DT><A HREF="https://a.com">Rye</A></DL></DL>`,
  )
  tab.add_file("photo.png", "image/png", [0xff, 0xfe, 0xfd])
  tab.click("Paste a list")
  tab.type("Your list", "https://b.com")
  tab.drop_files(css(".drop-zone"), ["photo.png"])
  expect tab.is_visible("That file couldn't be read as text.")
  tab.drop_files(css(".drop-zone"), ["export.html"])
  expect tab.value("Your list") == "https://b.com\nA\n  Rye | https://a.com\n"
  tab.click("Tidy this list")
  go_to(tab, "cleaned")
  tab.click("Download for a browser to import")
  expect tab.downloads()[0].text().lines()[4..].map(line => Text(line.trim())) == [
    "<DL><p>", `<DT><A HREF="https://b.com"></A>`, "<DT><H3>A</H3>",
    "<DL><p>", `<DT><A HREF="https://a.com">Rye</A>`, "</DL><p>", "</DL><p>",
  ]
}

test "a new list doesn't inherit the open folders or the choices of the last" {
  tab = tab_with("A\n One https://a.com\n Two https://a.com")
  tab.click(row(1))
  go_to(tab, "duplicates")
  tab.click("Keep them all: One")
  paste(tab, "B\n Three https://b.com\n Four https://b.com", "Replace my list")
  expect tab.texts(css(".outline .name")) == ["B"]
  expect tab.texts(css(".fate")) == ["Stays", "Goes"]
}

test "rows that are easy to misread keep their own addresses through a merge" {
  rows = ["Tax | www.a.com/My Files/N", "a.com/N | Amazon.com", "https://b.com/N Why https://?"]
  folders = ["1", "2"].map(n => "A\n {rows.join("\n ").replace("N", n)}")
  tab = tab_with(folders.join("\n"))
  tab.click("Merge these folders like A")
  expect cleaned(tab) == """
    A
      Tax | www.a.com/My Files/1
      Amazon.com | a.com/1
      Why https://? | https://b.com/1
      Tax | www.a.com/My Files/2
      Amazon.com | a.com/2
      Why https://? | https://b.com/2
    """
}

test "no row is lost beside a browser's file, or beside what only looks like one" {
  file = `<DL><DT><A HREF="https://a.com">Rye</A></DL>`
  tagged = "<meta> element | https://a.com\nLink | javascript:write('<a href=x>y</a>')"
  (text, expected) = each(
    ("{file}\nSoup | https://b.com", "Rye | https://a.com\nSoup | https://b.com"),
    ("Soup | https://b.com\n{file}", "Soup | https://b.com\nRye | https://a.com"),
    (tagged, tagged),
  )
  expect cleaned(tab_with(text)) == expected
}

test "addresses with unlisted schemes survive a merge, and are in both downloads as pasted" {
  tab = tab_with("""
    Music
      Song | spotify:track:AbC
      Radio | https://r.com/
    Tunes
      Song | spotify:track:abc
      sms:+44123
    """)
  expect totals(tab) == "4 bookmarks, 2 folders, 0 strays"
  tab.click(row(4))
  tab.click("Merge into…")
  tab.press("enter")
  go_to(tab, "duplicates")
  expect tab.is_visible("No link is saved twice.")
  go_to(tab, "cleaned")
  tab.click("Download the list")
  tab.click("Download for a browser to import")
  files = tab.downloads()
  expect files[0].text().trim_end() == """
    Music
      Song | spotify:track:AbC
      Radio | https://r.com/
      Song | spotify:track:abc
      sms:+44123
    """
  expect files[1].text().split_text(`HREF="`)[1..].map(rest => Text(rest.cut('"').0))
    == ["spotify:track:AbC", "https://r.com/", "spotify:track:abc", "sms:+44123"]
}

test "a folder whose name has a scheme's form comes back from the cleaned list, even when empty" {
  tab = tab_with("re:Invent\n  Talks | https://a.com/t\nNote: read later")
  expect totals(tab) == "1 bookmark, 2 folders, 0 strays"
  tab.type("Search the outline", "talks")
  move_to(tab, 2, "Top level")
  list = cleaned(tab)
  expect list == "[\"re:Invent\"]\nNote: read later\nTalks | https://a.com/t"
  paste(tab, list, "Replace my list")
  expect totals(tab) == "1 bookmark, 2 folders, 1 stray" and cleaned(tab) == list
}

test "the addresses in a browser's file arrive as written, and come back from its download" {
  addresses = [
    "https://hotels.com/find?city=4&reg_id=12",
    "https://n.org/a?u=3&amp_js_v=0.1",
    "https://law.org/v?act=3&sect_id=7&copy",
    "https://a.com/?a=1&#38",
  ]
  entries = addresses.map(it => "<DT><A HREF=\"{it}\">Page</A>\n").join("")
    + `<DT><A HREF="https://a.com/?a=1&amp;b=&#39;x&#39;&amp;amp;c">Fish &amp; chips</A>`
  expected =
    addresses.map(it => "Page | {it}\n").join("") + "Fish & chips | https://a.com/?a=1&b='x'&amp;c"
  tab = open_tab("/")
  open_export(tab, "export.html", "<DL><p>\n{entries}\n</DL><p>\n")
  tab.click("Tidy this list")
  expect cleaned(tab) == expected
  tab.click("Download for a browser to import")
  open_export(tab, "download.html", tab.downloads()[0].text())
  tab.click("Replace my list")
  expect cleaned(tab) == expected
}

fn open_export(tab: BrowserTab, name: Str, text: Str) {
  tab.add_file(name, "text/html", text)
  tab.click("Paste a list")
  tab.drop_files(css(".drop-zone"), [name])
}
