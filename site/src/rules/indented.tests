import ./lines { TooManyLevels, flatten, nest }

fn tidied(text: Str) -> Text { write(flatten(nest(read(text), 1))) }

test "a bookmark can be written in any of the usual ways" {
  row = each(
    "Leek soup https://a.com/soup_(leek)",
    "Leek soup | https://a.com/soup_(leek)",
    "Leek soup\thttps://a.com/soup_(leek)",
    "Leek soup: https://a.com/soup_(leek)",
    "Leek soup,https://a.com/soup_(leek)",
    "Leek soup|https://a.com/soup_(leek)",
    "• Leek soup — <https://a.com/soup_(leek)>",
    `Leek soup – "https://a.com/soup_(leek)"`,
    "Leek soup (https://a.com/soup_(leek))",
    "- [Leek soup](https://a.com/soup_(leek))",
    "https://a.com/soup_(leek) - Leek soup\r\n",
  )
  expect read(row) == [Line { indent: 0, title: "Leek soup", address: "https://a.com/soup_(leek)" }]
}

test "a title may have bars, colons and the name of a site in it" {
  title = each("Soup | NYT Cooking", "Amazon.com: kettles", "javascript: the good parts")
  expect read("{title} https://a.com") == [Line { indent: 0, title, address: "https://a.com" }]
}

test "unusual addresses are kept whole" {
  address = each(
    "www.a.de/x",
    "a.com?q=1",
    "a.com/out?to=https://b.com",
    "mailto:ann@a.com",
    "javascript:open('https://a.com', 'a b')",
    "view-source:https://a.com",
    "https://web.archive.org/web/2019,1/https://a.com",
  )
  expect read("Odd | {address}") == [Line { indent: 0, title: "Odd", address }]
}

test "an address with a space in it isn't cut short" {
  (row, address) = each(
    ("Tax | https://a.com/My Files/2024.pdf", "https://a.com/My Files/2024.pdf"),
    ("https://a.com/My Files/2024.pdf\tTax", "https://a.com/My Files/2024.pdf"),
    (`[Tax](https://a.com/My Files/2024.pdf "A tooltip")`, "https://a.com/My Files/2024.pdf"),
    ("Tax file:///My Files/2024.pdf", "file:///My Files/2024.pdf"),
    ("Tax | javascript: void(1 | 2)", "javascript: void(1 | 2)"),
    ("Tax data:text/html, <a href= javascript:go()>", "data:text/html, <a href= javascript:go()>"),
  )
  expect read(row) == [Line { indent: 0, title: "Tax", address }]
}

fn only_row(row: Str) -> (Text, Text?) {
  [line] = read(row) else panic("that isn't one row")
  (line.title, line.address)
}

test "an address of any kind keeps its spaces in a column" {
  starts = """
    www.a.de a.com HTTPS://a.com s3://a chrome-extension://a git+ssh://a iris.beep://a mailto:a
    magnet:?tr=udp://a a.com/out?to=https://b.com
    """
  for start in starts.words() {
    address = "{start}/My Files/1.pdf"
    for row in ["Tax | {address}", "Tax | <{address}>", "| Tax | {address} |"] {
      expect only_row(row) == ("Tax", address)
    }
  }
}

test "a title isn't taken for an address, nor part of an address for a title" {
  (row, title, address) = each(
    ("Big data:a primer | https://a.com", "Big data:a primer", "https://a.com"),
    (
      "Books | javascript: a primer | https://a.com",
      "Books | javascript: a primer",
      "https://a.com",
    ),
    ("On javascript: a demo javascript:go()", "On javascript: a demo", "javascript:go()"),
    ("Tax\tjavascript: go()", "Tax", "javascript: go()"),
    ("Tax | https://a.com/?q=big data:1", "Tax", "https://a.com/?q=big data:1"),
    ("file:///a.pdf | Tax", "Tax", "file:///a.pdf"),
    ("https://a.com Why https://?", "Why https://?", "https://a.com"),
    ("AC/DC,https://a.com", "AC/DC", "https://a.com"),
    ("a.com?n=1,https://b.com", "", "a.com?n=1,https://b.com"),
    ("localhost:80/1,https://b.com", "", "localhost:80/1,https://b.com"),
    ("magnet:?xt=1,udp://b.com", "", "magnet:?xt=1,udp://b.com"),
  )
  expect only_row(row) == (title, address)
}

test "of several addresses the surest counts, then one with its own column, and then the last" {
  (row, title, address) = each(
    ("www.a.com/1 | Amazon.com", "Amazon.com", "www.a.com/1"),
    ("a.com/1 Buy at Amazon.com", "Buy at Amazon.com", "a.com/1"),
    ("Soup | www.b.de/ https://a.com", "Soup | www.b.de/", "https://a.com"),
    ("Soup | www.b.de/ data:x", "Soup | www.b.de/", "data:x"),
    ("https://a.com | About https://b.com", "About https://b.com", "https://a.com"),
    ("https://a.com | Why javascript:void(0)", "Why javascript:void(0)", "https://a.com"),
    ("https://a.com | about:config tips", "about:config tips", "https://a.com"),
    ("about:config tips | Blog https://a.com", "about:config tips | Blog", "https://a.com"),
    ("a.com | Amazon.com gift cards", "Amazon.com gift cards", "a.com"),
    ("https://b.com | https://a.com", "https://b.com", "https://a.com"),
    ("About https://b.com https://a.com", "About https://b.com", "https://a.com"),
  )
  expect only_row(row) == (title, address)
}

test "a common ending beats another, but a path or a column counts for more" {
  (row, title, address) = each(
    ("Soup a.com/1 b.de/2", "Soup b.de/2", "a.com/1"),
    ("Soup b.de/2 a.com", "Soup a.com", "b.de/2"),
    ("Soup a.com/1 | b.de/2", "Soup a.com/1", "b.de/2"),
  )
  expect only_row(row) == (title, address)
}

expect only_row("Soup mailto:a@a.com javascript:go()") == ("Soup mailto:a@a.com", "javascript:go()")
expect only_row("about:config | a.com/1") == ("a.com/1", "about:config")

test "a row that has lines under it is a bookmark only if its address is a sure one" {
  (row, title, address) = each<(Text, Text, Text?)>(
    ("Soup about:config", "Soup", "about:config"),
    ("Soup | a.com/1", "Soup", "a.com/1"),
    ("Soup a.com/1", "Soup a.com/1", none),
    ("Soup | b.de/2", "Soup | b.de/2", none),
  )
  expect read("{row}\n  https://a.com")[0] == Line { indent: 0, title, address }
}

test "a Markdown link ends at its own brackets" {
  (row, title, address) = each(
    ("[Tax](https://a.com/x[1](2))", "Tax", "https://a.com/x[1](2)"),
    ("[PDF] Tax | https://a.com/x[1](2)", "[PDF] Tax", "https://a.com/x[1](2)"),
    ("[Tax](https://a.com) - a note (old)", "Tax a note (old)", "https://a.com"),
    ("[Tax](https://a.com/My Files/1): a note", "Tax a note", "https://a.com/My Files/1"),
    ("[Tax](https://a.com/1) 2.pdf)", "Tax", "https://a.com/1) 2.pdf"),
    ("[Tax](https://a.com/(1)", "Tax", "https://a.com/(1"),
    ("[Tax :]](https://a.com/1 2)", "Tax :]", "https://a.com/1 2"),
    ("[Tax :]](<https://a.com/1 2>)", "Tax :]", "https://a.com/1 2"),
    ("[![Tax](https://b.com)](https://a.com)", "![Tax](https://b.com)", "https://a.com"),
    ("[Tax](a.de/1)", "Tax", "a.de/1"),
    ("[Tax](old) https://a.com", "[Tax](old)", "https://a.com"),
    (`[Tax](https://a.com/?q=a "b" c)`, "Tax", `https://a.com/?q=a "b" c`),
    (`[Tax](https://a.com/?q=a "b"c")`, "Tax", `https://a.com/?q=a "b"c"`),
    (`[Tax](https://a.com "A \"tip\"")`, "Tax", "https://a.com"),
    (`[Tax](javascript:name = "a")`, "Tax", `javascript:name = "a"`),
  )
  expect only_row(row) == (title, address)
}

// This row can be read in two ways. The longer address can't be mistaken for another.
expect only_row("https://a.com/x - Leek | pie") == ("pie", "https://a.com/x - Leek")

expect read("Soup | a.com/1\n  Pie | a.com/2")[0].address == "a.com/1"
expect tidied("A https://a.com\rB https://b.com") == "A | https://a.com\nB | https://b.com\n"

test "a line with no address is a folder" {
  name = each(
    "Recipes",
    "Node.js",
    "TCP/IP",
    "To do: later",
    "All about: soup",
    "The .com boom",
    "Note: read later",
    "ASP.NET",
    "Python 3.12",
    "Soups, e.g. leek",
    "JavaScript: books",
    "wait...what",
  )
  expect read(name) == [Line { indent: 0, title: name }]
}

test "an unlisted scheme only counts in one word that fills the last column or the row" {
  name = each(
    "Song spotify:track:1",
    "spotify:track:1 | Song",
    "Song | spotify:track 1",
    "Song|spotify:1",
    "Song | spotify:track\u{a0}1",
    "Song | <spotify:1>",
    "Note:",
    ":x",
    "10:30",
    "+a:b",
    "é:b",
    "aé:b",
    "a_b:c",
    "|",
  )
  expect only_row(name) == (name, none)
}

expect only_row("re:Invent") == ("", "re:Invent")
expect only_row("A\tB | a::") == ("A | B", "a::")
expect only_row("a.de | spotify:track:1") == ("spotify:track:1", "a.de")
expect read("Song | spotify:track:1\n  https://a.com")[0].address is none

expect read("Amazon.com\n  https://amazon.com/kettle")[0].address is none
expect read("node.js\n  https://a.com")[0].address is none
expect only_row("spiegel.de | node.js news") == ("node.js news", "spiegel.de")
expect only_row("a.com/1 | node.js/deno") == ("node.js/deno", "a.com/1")
expect only_row("Amazon.com | amzn.to/1") == ("Amazon.com", "amzn.to/1")
expect read("reddit.com/r/bread\n  https://a.com")[0].address is none

test "indents may be tabs or spaces, and needn't be even" {
  expect tidied(
    "   A\n\tB\n\n\t\thttps://b.com\n    https://a.com\n  https://top.com\n       https://also.com"
  ) == "A\n  B\n    https://b.com\n  https://a.com\nhttps://top.com\nhttps://also.com\n"
}

test "any kind of space indents by one, and a tab goes to the next multiple of four" {
  expect read("\u{a0}A\n\u{3000} B\n  \tC\n\t D").map(line => line.indent) == [1, 2, 4, 5]
  expect read("\u{2003}A\n\u{2002}\u{202f}B").map(line => line.indent) == [1, 2]
}

test "folders can be twenty deep, and no deeper" {
  twenty = List.filled_by(20, level => "{" ".repeat(level)}F\n").join("")
  expect nest(read(twenty), 1).levels() == 20
  expect nest(read("{twenty}{" ".repeat(20)}F"), 1) fails TooManyLevels {}
}

const scraps: List<Text> = [
  "a", " ", " | ", "- ", "https://a.com", "b.com", "javascript:x", "[", "](", ")", `["`, `"]`, "\n",
  "\u{a0}", "\u{feff}", ":",
]

type Scrap = Int where 0 <= it < 16

fn from_scraps(picks: [Scrap]) -> Text { picks.map(pick => scraps[pick]).join("") }

test "whatever is written is read back" (title: List<Scrap>, address: List<Scrap>?) {
  line = Line {
    indent: 0,
    title: from_scraps(title),
    address: address.map(picks => from_scraps(picks)),
  }

  expect read(write([line])) == [line]
}

test "the marks around an address aren't part of it, and nor is a title that's stuck to it" {
  (row, title, address) = each(
    ("Tax <https://a.com/My Files/1>", "Tax", "https://a.com/My Files/1"),
    (`Tax "file:///My Files/1"`, "Tax", "file:///My Files/1"),
    ("Tax (https://a.com/1), old", "Tax old", "https://a.com/1"),
    ("Tax(https://a.com/x_(1))", "Tax", "https://a.com/x_(1)"),
    ("See [Tax](https://a.com/1), old", "See [Tax] old", "https://a.com/1"),
    ("Tax (https://a.com/1 or so)", "Tax or so)", "https://a.com/1"),
    ("Tax—https://a.com/1", "Tax—", "https://a.com/1"),
    ("税：https://a.com/1", "税：", "https://a.com/1"),
  )
  expect only_row(row) == (title, address)
}
