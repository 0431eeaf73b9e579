// This is written out again, so that a name can't come or go unnoticed.
const expected_sites = """
  amazon archive bbc ebay facebook github google instagram linkedin medium nytimes pinterest reddit
  theguardian tiktok twitter vimeo wikipedia x youtu youtube
  """

fn clues_for(title: Str, address: Str) -> List<Clue> {
  clues_of(Bookmark { id: 1, title, address })
}

expect general_sites.join(" ") == expected_sites.replace("\n", " ")

test "a site that covers everything is no clue, and nor is its name in a title" {
  for name in expected_sites.words() {
    for site in ["{name}.com", "www.{name}.co.uk", "en.{name.upper_ascii()}.org"] {
      expect clues_for("Rye - {name.upper_ascii()}", "https://{site}/1") == [Clue.word("rye")]
    }
  }
}

test "any other site is a clue, even if its name is much like one of those" {
  site = each("bbcgoodfood.com", "xkcd.com", "docs.python.org", "localhost:8080")
  expect clues_for("", "http://www.{site.upper_ascii()}/?q=rye#pie") == [Clue.site(site)]
}

test "a word is one clue however often it's said, and the path only stands in for a title" {
  address = "https://a.com/leek_soups?q=pie"
  expect clues_for("Rye, RYE and ryes", address) == [Clue.site("a.com"), :word("rye")]
  expect clues_for(each("", " ", address), address)
    == [Clue.site("a.com"), :word("leek"), :word("soup")]
}

test "an address that isn't a web page has no site" {
  address = each("javascript:go()", "mailto:ann@a.com", "file:///a/b", "ftp://a.com/b", "")
  expect clues_for("Rye", address) == [Clue.word("rye")]
}
