import sim

// This is written out again, so that a name can't come or go unnoticed.
const expected_sites = """
  amazon archive bbc bing duckduckgo ebay facebook github google instagram linkedin medium nytimes
  pinterest reddit theguardian tiktok twitter vimeo wikipedia x youtu youtube
  """

fn clues_for(title: Str, address: Str) -> List<Clue> {
  clues_of(Bookmark { id: 1, title, address })
}

expect GeneralSite.all.map(site => site.name).join(" ") == expected_sites.replace("\n", " ")

test "a site that covers everything is no clue, and nor is its name in a title" {
  for name in expected_sites.words() {
    for site in ["{name}.com", "www.{name}.co.uk", "en.{name.upper_ascii()}.org"] {
      expect clues_for("Rye - {name.upper_ascii()}", "https://{site}/1") == [Clue.word("rye")]
    }
  }
}

test "any other site is a clue, even if its name is much like one of those" {
  site = each("bbcgoodfood.com", "xkcd.com", "docs.python.org", "localhost:8080")
  expect clues_for("", "http://www.{site.upper_ascii()}/?q=rye#pie") == [Clue.site(site)]
}

test "a word is one clue however often it's said, and the path only stands in for a title" {
  address = "https://a.com/leek_soups?q=pie"
  expect clues_for("Rye, RYE and ryes", address) == [Clue.site("a.com"), :word("rye")]
  expect clues_for(each("", " ", address), address)
    == [Clue.site("a.com"), :word("leek"), :word("soup")]
}

test "an address that isn't a web page has no site" {
  address = each("javascript:go()", "mailto:ann@a.com", "file:///a/b", "ftp://a.com/b", "")
  expect clues_for("Rye", address) == [Clue.word("rye")]
}

// How these really title and address a page. # stands for its subject.
const general_pages: List<(Text, Text)> = [
  ("# - YouTube", "https://m.youtube.com/watch?v=#"),
  ("# - YouTube Music", "https://music.youtube.com/playlist?list=#"),
  ("# - The New York Times", "https://www.nytimes.com/interactive/2020/#.html"),
  ("# | The Guardian", "https://www.theguardian.com/world/2020/jan/01/#"),
  ("# - BBC Future", "https://www.bbc.com/future/article/#"),
  ("# - Wikipedia, the free encyclopedia", "https://en.wikipedia.org/wiki/#"),
  ("# — Wikipédia", "https://fr.wikipedia.org/wiki/#"),
  ("# - Google Search", "https://www.google.com/search?q=#"),
  ("# – Google Docs", "https://docs.google.com/document/d/#/edit"),
  ("GitHub - #", "https://github.com/ann/#/blob/master"),
  ("Amazon.com: #", "https://www.amazon.com/gp/product/#"),
  ("# / X", "https://x.com/ann/status/#"),
  ("# at DuckDuckGo", "https://duckduckgo.com/?q=#"),
  ("#", "https://bit.ly/#"),
  ("#", "https://t.co/#"),
  ("#", "https://goo.gl/maps/#"),
  ("#", "https://amzn.to/#"),
  ("#", "https://tinyurl.com/#"),
  ("#", "file:///Users/ann/Downloads/#.pdf"),
  ("#", "data:text/html,#"),
]

test "where a link may be about anything, its subject is its only clue" {
  subject = each("rye", "rye - leek", "leek | rye")
  for (title, address) in general_pages {
    clues = clues_for(title.replace("#", subject), address.replace("#", "rye"))

    // These two names aren't set off, so a subject's last part is in the ending that has them.
    counted = if title is "# / X" | "# at DuckDuckGo" { subject.cut(' ').0 } else { subject }
    expect clues == stems_of(counted).map(stem => Clue.word(stem))
    expect clues_for("", address.replace("#", "rye")).all(clue => clue == :word("rye"))
  }
}

// Each general site with what its titles call it, and the other names that some go by.
fn named_sites() -> List<(Text, Text)> {
  others: List<(Text, Text)> = [
    ("nytimes.com", "The New York Times"),
    ("theguardian.com", "the Guardian"),
    ("youtu.be", "YouTube"),
    ("x.com", "Twitter"),
    ("twitter.com", "X"),
    ("fr.wikipedia.org", "Wikipédia"),
  ]
  expected_sites.words().list().map(name => ("{name}.com", name.upper_ascii())) + others
}

const marks: List<Text> = [" - ", " – ", " — ", " | ", " : "]

fn drawn_words() -> Text {
  List.filled_by(Sim.below(3), _ => Text(sim.one_of(["buscar", "con", "suche", "la"]))).join(" ")
}

test "whatever a general site adds to a subject, the subject's words are the only clues" (
  has_phrase: Bool,
  has_ending: Bool,
) {
  (site, name) = sim.one_of(named_sites())
  subject = ["rye", "leek", "download", "dive"].filter(_ => Sim.below(2) == 0)
  var title = subject.join(sim.one_of(marks + [" "]))
  if has_phrase {
    phrase = sim.one_of(["Free Download, Borrow, and Streaming", "Dive into anything"])
    title = sim.one_of(["{title}{sim.one_of(marks)}{phrase}", "{phrase} {title}"])
  }

  if has_ending {
    title.add("{sim.one_of(marks)}{drawn_words()} {name} {drawn_words()}")
  }

  expect clues_for(title, "https://www.{site}/1") == subject.map(word => Clue.word(word))
}

test "a title that's only its own address on a general site has no clues" {
  starts = ["", "www.", "https://", "https://www.", "http://www."]
  for (site, _) in named_sites() {
    page = "{site}/file/view?q=rye#leek"
    for title in starts {
      for address in starts {
        expect clues_for("{title}{page}", "{address}{page}").is_empty()
      }
    }
  }
}

test "the rest of a title counts, and so do the same words on any other site" {
  (title, address, words) = each(
    ("Rye - rafting the Amazon", "https://youtube.com/1", "rye rafting"),
    ("Rye : Amazon rafting", "https://youtube.com/1", "rye rafting"),
    ("Rye - googled leek", "https://google.com/1", "rye googled leek"),
    ("Rye - leek: Internet Archive - pie", "https://archive.org/1", "rye leek internet pie"),
    ("Buscar con Google", "https://google.com/1", "buscar con"),
    ("Rye - YouTube Music", "https://google.com/1", "rye"),
    ("google.com/rye", "https://google.com/leek", "rye"),
    ("Leek google.com/rye", "https://google.com/rye", "leek rye"),
    ("Rye - Buscar con Google", "https://a.com/1", "rye buscar con"),
    ("Dive into anything", "https://a.com/1", "dive anything"),
    ("a.com/rye", "https://a.com/rye", "rye"),
    ("Rye - Buscar con Google", "https://bit.ly/1", "rye buscar con"),
  )
  expect clues_for(title, address).filter(clue => clue is :word(_))
    == words.words().list().map(word => Clue.word(word))
}
