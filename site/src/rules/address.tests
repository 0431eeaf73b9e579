import sim
import ./helpers { every_switch_on }

const soup = "https://example.com/soup?id=1&page=2#method"

test "tracking tags are ignored wherever they stand" {
  disguise = each(
    "https://example.com/soup?utm_source=mail&id=1&page=2#method",
    "https://example.com/soup?id=1&fbclid=abc&page=2#method",
    "https://example.com/soup?id=1&page=2&gclid&utm_campaign=a=b#method",
  )
  expect is_same_link(soup, disguise, Ignored {})
}

expect is_same_link("https://a.com/x", "https://a.com/x?utm_medium=social", Ignored {})

test "any other difference keeps two addresses apart, whatever is switched on" {
  other = each(
    "https://example.com/soup?id=2&page=2#method",
    "https://example.com/soup?page=2&id=1#method",
    "https://example.com/soup?id=1&page=2",
    "https://example.com/soup?id=1&page=2#method?utm_source=mail",
    "https://example.com/Soup?id=1&page=2#method",
    "https://example.com/%73oup?id=1&page=2#method",
    "https://example.com/soup//?id=1&page=2#method",
    "https://example.com:8080/soup?id=1&page=2#method",
    "https://m.example.com/soup?id=1&page=2#method",
    "ftp://example.com/soup?id=1&page=2#method",
    "example.com/soup?id=1&page=2#method",
    "https://example.com/soup?id=1&page=2&ref=main#method",
    "https://example.com/soup?id=1&page=2&utmost=1#method",
    "https://example.com/soup?id=1&page=2&gclid2=1#method",
    "https://example.com/soup?id=1&page=2&q=utm_source#method",
    "https://example.com/soup?id=1&page=2&utm_source=a;size=4#method",
    "https://example.com/soup?id=1&page=2&utm_source=a?size=4#method",
  )
  expect not is_same_link(soup, other, every_switch_on)
}

// This still fails if such a name is added both to the code's list and to the claims'.
test "a parameter that sites use to choose the page is never ignored" {
  letters = "abcdefghijklmnopqrstuvwxyz".char_list().map(letter => "{letter}")
  words = """
    id ids cid gid pid sid tid uid page page_id post article item product sku list index query search
    ref si source campaign medium content term tag lang hl gl ga url key token utm UTM_source GCLID
    """
  for name in letters + words.words().list().map(word => Text(word)) {
    expect not is_same_link("https://a.com/?{name}=1", "https://a.com/?{name}=2", every_switch_on)
  }
}

test "what looks like a tag inside a script or a document counts" {
  start = each(
    "javascript:open('https://a.com/?utm_source=bar','",
    "JavaScript:open('https://a.com/?utm_source=bar','",
    `data:text/html,<a href="https://a.com/?gclid=1">`,
  )
  expect not is_same_link("{start}one", "{start}two", every_switch_on)
}

const with_aid = Ignored { ..every_switch_on, tags: [OwnTag { name: "aid", site: "booking.com" }] }

test "a loose link leaves out all that any switch or tag could, and no more" {
  link = loose_link_of("https://booking.com/h?room=7", with_aid.tags)
  expect loose_link_of("http://www.booking.com/h/?aid=1&room=7&gclid=2", with_aid.tags) == link
  expect loose_link_of("https://booking.com/h?room=8", with_aid.tags) != link
  expect loose_link_of("https://booking.com/h?aid=1&room=7", []) != link
}

fn differs_by_tag(pattern: Str) -> Bool {
  is_same_link(pattern.replace("$", "1"), pattern.replace("$", "2"), with_aid)
}

test "a tag of one's own is ignored on its site, however the address starts" {
  start = each("https://www.booking.com/h", "http://Booking.COM", "booking.com/h")
  expect differs_by_tag("{start}?aid=$") and differs_by_tag("{start}?room=7&aid=$&gclid=$#map")
  expect is_same_link(start, "{start}?aid", with_aid)
}

test "it counts on any other site, under any other name, and where a fixed tag would" {
  pattern = each(
    "https://forum.org/read?aid=$",
    "https://secure.booking.com/a?aid=$",
    "https://notbooking.com/b?aid=$",
    "https://forum.org/booking.com?aid=$",
    "https://booking.com/c?AID=$",
    "https://booking.com/d?paid=$",
    "https://booking.com/e?aid=7;room=$",
    "https://booking.com/f?aid=7&room=$",
    "https://booking.com/g#?aid=$",
    "https://booking.com/h?aids=$",
    "https://booking.com/i?aid=7?room=$",
    "https://booking.com.forum.org/j?aid=$",
    "https://booking.com@forum.org/k?aid=$",
    "https://booking.com:8080/l?aid=$",
    "javascript:open('https://booking.com/?aid=$')",
  )
  expect not differs_by_tag(pattern)
}

test "no tag has any kind of space in it, though it may have an escaped one" {
  spaces = " \t\n\r\u{b}\u{c}\u{85}\u{a0}\u{1680}\u{2000}\u{2009}\u{200a}\u{200b}\u{2028}"
    + "\u{2029}\u{202f}\u{205f}\u{3000}\u{feff}"
  (start, rest) = each(
    ("aid=1", "$"),
    ("gclid=$", ""),
    ("utm_source=", "$"),
    ("utm_a", "b=$"),
    ("utm_term=à", "https://b.com/$"),
  )
  for space in spaces.chars {
    expect not differs_by_tag("booking.com/?{start}{space}{rest}")
  }

  for mark in ["%20", "+", "é"] { expect differs_by_tag("booking.com/?{start}{mark}{rest}") }
}

test "each switch ignores its own part" (ignored: Ignored) {
  expect is_same_link("https://a.com/x", "http://a.com/x", ignored) == ignored.scheme
  expect is_same_link("https://a.com/x", "https://www.a.com/x", ignored) == ignored.www
  expect is_same_link("https://a.com/x?n=1", "https://a.com/x/?n=1", ignored) == ignored.last_slash
}

const scraps: List<Text> = [
  "http://", "https://", "www.", "a.com", "/", "?", "&", "#", "gclid=1", "é",
]

type Scrap = Int where 0 <= it < 10

test "an address is shown whole" (picks: List<Scrap>, ignored: Ignored) {
  address = picks.map(pick => scraps[pick]).join("")
  expect pieces_of(address, ignored).map(piece => piece.text).join("") == address
}

// An address, beside the parts that it was built from. `counted` has those that no switch ignores.
data Built { address: Text, scheme: Text, www: Text, last_slash: Text, counted: List<Text> }

fn built(page: Str, parameters: [Text], fragment: Str, tags: [OwnTag]) -> Built {
  scheme = sim.one_of(["https://", "http://"])
  (www, last_slash) = (sim.one_of(["", "www."]), sim.one_of(["", "/"]))
  var tagged = parameters.list()
  for _ in 0..Sim.below(3) {
    tagged.insert(Sim.below(tagged.size + 1), sim.one_of(["utm_term=a=b", "gclid", "_ga=1/"]))
  }

  query = if tagged.is_empty() { "" } else { "?{tagged.join("&")}" }
  address = "{scheme}{www}{page}{last_slash}{query}{fragment}"
  own = tags.filter(tag => page == tag.site or page.starts_with("{tag.site}/"))
  others = parameters.filter(it => not own.any(tag => it.starts_with("{tag.name}=")))
  Built { address, scheme, www, last_slash, counted: [Text(page), Text(fragment)] + others }
}

test "two addresses are one link exactly when they were built from the same parts" (
  switches: Ignored,
) {
  tags = List.filled_by(Sim.below(3), _ => OwnTag {
    name: sim.one_of(["p", "q", "P"]),
    site: sim.one_of(["a.com", "www2.a.com"]),
  })

  ignored = Ignored { ..switches, tags }
  pages = ["a.com", "a.com/x", "a.com/X", "a.com/www.x", "a.com/x&gclid=1", "www2.a.com"]
  queries: List<List<Text>> = [
    [],
    [""],
    ["p=1"],
    ["p=2"],
    ["p=1", "q=/"],
    ["q=/", "p=1"],
    ["p=1", "p=1"],
  ]
  fragments = ["", "#", "#x", "#x/", "#x?gclid=1", "#x&gclid=1"]
  (page, query, fragment) = (sim.one_of(pages), sim.one_of(queries), sim.one_of(fragments))
  a = built(page, query, fragment, tags)
  others = [
    built(page, query, fragment, tags),
    built(sim.one_of(pages), query, fragment, tags),
    built(page, sim.one_of(queries), fragment, tags),
    built(page, query, sim.one_of(fragments), tags),
  ]
  for b in others {
    is_alike = a.counted == b.counted
      and (ignored.scheme or a.scheme == b.scheme)
      and (ignored.www or a.www == b.www)
      and (ignored.last_slash or a.last_slash == b.last_slash)
    expect is_same_link(a.address, b.address, ignored) == is_alike
  }
}
