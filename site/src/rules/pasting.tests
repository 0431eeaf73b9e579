// Builds rows from a known title and address, without the writer, and checks what's read from them.
import sim
import url
import ./address { Ignored }
import ./browser_file
import ./catalog { Catalog }
import ./changes { changed }
import ./duplicates { groups_of }
import ./helpers { library_of, outline_of }
import ./indented

// In a pattern, T stands for the title and A for the address. An address that's set off from its
// title may have spaces in it.
table Layout       | pattern: Str     | is_set_off: Bool {
  alone            | "A"              | false
  spaced           | "T A"            | false
  dashed           | "T — A"          | false
  colon            | "T: A"           | false
  angled           | "T <A>"          | false
  bracketed        | "T (A)"          | false
  address_first    | "A - T"          | false
  barred           | "T | A"          | true
  tabbed           | "T\tA"           | true
  barred_angled    | "T | <A>"        | true
  barred_first     | "A | T"          | true
  tabbed_first     | "A\tT"           | true
  table_row        | "| T | A |"      | true
  markdown         | "[T](A)"         | true
  markdown_angled  | "[T](<A>)"       | true
  markdown_tooltip | `[T](A "a tip")` | true
}

const title_words: List<Text> = [
  "soup", "Crème", "|", "-", "[PDF]", "(old)", ":)", `"best"`, "TCP/IP", "Node.js", "why?", "a,b",
  "at Amazon.com", "big data:", "metadata:x", "on javascript:", "https://", "file://", "://",
]

const full_starts: List<Text> = [
  "https://a.com/", "http://www.a.de:8080/", "HTTPS://A.COM/", "s3://a/", "chrome-extension://a/",
  "view-source:https://a.com/",
]

const bare_starts: List<Text> = [
  "www.a.de/", "a.com/", "a.org?", "a.net#", "a.edu/", "a.gov/", "a.io/", "a.dev/", "a.co.uk/",
  "about:a", "magnet:?", "mailto:a@a.com?", "place:a", "tel:1",
]

const address_scraps: List<Text> = [
  "x",
  "X",
  "é",
  "x/",
  "?n=1",
  "&",
  "#",
  "%20",
  ".",
  ",",
  ":",
  "-",
  "|x",
  "_(y)",
  "[1]",
  "'",
  `"`,
]

const spaced_scraps: List<Text> = [" x", "  x", " - x", " (2)", ` "y"x`, " b.com"]

// After a bare start, one of these is a second and surer address. indented.tests has those rows.
const second_addresses: List<Text> = [
  " data:x", " https://b.com", ",https://b.com", "=https://b.com",
]

fn drawn(scraps: [Text], gap: Str = "") -> Text {
  List.filled_by(Sim.below(4), _ => "{gap}{sim.one_of(scraps)}").join("")
}

fn drawn_title(layout: Layout) -> Text {
  if layout == :alone { return "" }

  // "A - Leek | pie" is the very row that `barred_first` makes from the address "A - Leek".
  words = title_words.filter(word => word != "|" or layout != :address_first)
  "Leek{drawn(words, gap: " ")} pie"
}

// Returns the two halves of an address.
fn drawn_halves(layout: Layout) -> (Text, Text) {
  start = sim.one_of(full_starts + bare_starts)
  var scraps = address_scraps + spaced_scraps
  if full_starts.has(start) or not layout.is_set_off { scraps += second_addresses }
  if not layout.is_set_off { scraps.retain(scrap => not scrap.has(' ')) }
  (start + drawn(scraps), drawn(scraps))
}

fn row_of(layout: Layout, title: Str, address: Str) -> Text {
  parts = layout.pattern.split_text("A").map(part => part.replace("T", title))
  "{sim.one_of(["", "- ", "* ", "+ ", "• "])}{parts.join(address)}"
}

fn bookmarks_in(list: Str) -> List<(Text, Text)> {
  Catalog.of(library_of(list).top).bookmarks
    .map((_, it) => (it.bookmark.title, it.bookmark.address))
}

test "the address that was pasted is the address in the outline" (layouts: List<Layout>) {
  for layout in layouts {
    title = drawn_title(layout)
    (start, end) = drawn_halves(layout)
    address = start + end
    expect bookmarks_in(row_of(layout, title, address)) == [(title, address)]
  }
}

test "a script or a file runs to the end of its row" (layouts: List<Layout>) {
  for layout in layouts.filter(it => it is :spaced | :dashed | :colon | :barred | :tabbed) {
    title = drawn_title(layout)
    start = sim.one_of(["javascript:go", "data:text/html,", "file:///a"])
    address = start + drawn(address_scraps + spaced_scraps + second_addresses + [" | x", "\tx"])
    expect bookmarks_in(row_of(layout, title, address)) == [(title, address)]
  }
}

test "rows whose addresses differ in one character are never taken for copies" (
  layouts: List<Layout>,
) {
  for layout in layouts {
    title = drawn_title(layout)
    (start, end) = drawn_halves(layout)
    rows = ["1", "2"].map(digit => row_of(layout, title, "{start}{digit}{end}"))
    merged = changed(library_of("A\n {rows[0]}\nB\n {rows[1]}"), :merge([3], 1))
    kept = Catalog.of(merged.top).bookmarks.values()
    expect kept.size == 2 and groups_of(kept, Ignored {}).is_empty()
  }
}

// These rows can be read in two ways, and what tells a pair apart may end up in their titles.
test "nor is one marked to go when its path has a space, or a second address follows it" (
  layouts: List<Layout>,
) {
  scraps = address_scraps + spaced_scraps + second_addresses
  for layout in layouts {
    title = drawn_title(layout)
    start = "{sim.one_of(full_starts + bare_starts)}x{drawn(scraps)}"
    end = drawn(scraps) + sim.one_of([" x/y", " x.pdf", " x?n=y", " https://b.com"])
    rows = ["1", "2"].map(digit => row_of(layout, title, "{start}{digit}{end}"))
    catalog = Catalog.of(library_of(rows.join("\n")).top)
    for group in groups_of(catalog.bookmarks.values(), Ignored {}) {
      expect group.best(catalog, []) is none
    }
  }
}

fn letters_of(text: Str) -> List<Char> {
  text.char_list().filter(it => it is 'a'..='z' | 'A'..='Z' | '0'..='9' | 'é' | '/' | '?').sorted()
}

// Only the marks that set an address off may go. Quotes are left out, since a tooltip goes too.
test "however odd a row is, its address is a piece of it, and no word is lost" (sizes: List<u8>) {
  marks: List<Text> = [" ", " | ", "\t", "[", "](", "(", ")", "<", ">", "javascript:", "\u{a0}"]
  scraps = (title_words + full_starts + bare_starts + address_scraps).filter(it => not it.has('"'))
  for size in sizes {
    row = List.filled_by(Int(size) % 8 + 1, _ => sim.one_of(marks) + drawn(scraps)).join("")
    for line in indented.read(row) {
      address = line.address else ""
      expect row.contains(address) and letters_of(line.title + address) == letters_of(row)
    }
  }
}

test "an address starts at its scheme and ends at its closing mark, whatever is stuck to them" (
  sizes: List<u8>,
) {
  scraps = address_scraps.filter(it => it != `"`)
  for _ in sizes {
    (opening, closing) = sim.one_of([("<", ">"), (`"`, `"`), ("(", ")"), ("—", " "), ("：", " ")])
    spaced = if opening is "<" | `"` { drawn(scraps, gap: " x") } else { "" }
    address = sim.one_of(full_starts) + drawn(scraps) + spaced
    (before, after) = (sim.one_of(["", "Leek", "Leek ", "A [b]"]), sim.one_of(["", ".", ", pie"]))
    expect bookmarks_in("{before}{opening}{address}{closing}{after}").map(it => it.1) == [address]
  }
}

test "a row with any site's address is a bookmark, in any letter case" (layouts: List<Layout>) {
  letters = "abcdefghijklmnopqrstuvwxyz".char_list()
  for layout in layouts {
    ending = List.filled_by(2 + Sim.below(3), _ => "{sim.one_of(letters)}").join("")
    starts: List<Text> = [
      "a.{ending}/", "b-2.é.{ending}?", "a.{ending}:81/", "10.0.0.1/", "localhost:3000/",
      "javascript:go('https://b.com')", "javascript:go()",
    ]
    start = sim.one_of(starts + full_starts + bare_starts)

    // A script runs to the end of its row.
    if start.starts_with("javascript:") and not layout.pattern.ends_with("A") { continue }
    scraps = if layout.is_set_off { address_scraps + spaced_scraps } else { address_scraps }
    address = sim.one_of([start, start.upper_ascii()]) + drawn(scraps)
    expect bookmarks_in(row_of(layout, "Leek", address)).map(it => it.1) == [address]
  }
}

fn downloaded(address: Str) -> Text {
  bookmarks_in(browser_file.as_list(browser_file.write(library_of(address).top)))[0].1
}

test "a browser gets each address whole, with the site that it was pasted with" (sizes: List<u8>) {
  sites: List<Text> = ["www.a.de", "a.com", "A.COM", "youtu.be", "10.0.0.1", "localhost"]
  with_scheme =
    full_starts + bare_starts.filter(it => it.has(':')) + ["javascript:a.b", "file:///a"]
  for _ in sizes {
    (site, end) = (sim.one_of(sites), drawn(["x", "/", "?to=https://b.com"]))
    bare = "{site}{sim.one_of(["/", "?", "#", ":81/"])}{end}"
    expect url.parse(downloaded(bare))?.normalized_host() == site.lower_ascii()
    expect downloaded(bare).ends_with(bare)
    full = sim.one_of(with_scheme) + end
    expect downloaded(full) == full
  }
}

fn drawn_word_with_scheme() -> Text {
  start = sim.one_of(["s", "Z", "spotify", "sms", "urn"]) + drawn(["a", "Q", "3", "+", "-", "."])
  "{start}:{drawn(address_scraps + ["+44", "@a.de", "<x>", "](x)"])}"
}

test "a word with any scheme is an address, alone or in the last column, and outlasts a merge" (
  sizes: List<u8>,
) {
  for _ in sizes {
    layout = sim.one_of([Layout.alone, :barred, :tabbed, :table_row])
    words = drawn(["soup", "Crème", "| x", "(old)", "re:Invent", "Note:"], gap: " ")
    title = if layout == :alone { "" } else { "Leek{words}" }
    start = drawn_word_with_scheme()
    addresses = ["k", "K"].map(end => start + end)
    rows = addresses.map(address => row_of(layout, title, address))
    merged = changed(library_of("A\n {rows[0]}\nB\n {rows[1]}"), :merge([3], 1))
    for download in [outline_of(merged), browser_file.as_list(browser_file.write(merged.top))] {
      expect bookmarks_in(download) == addresses.map(address => (title, address))
    }
  }
}
