import ./lines { TooManyLevels, flatten, nest }

fn tidied(text: Str) -> Text { write(flatten(nest(read(text), 1))) }

test "a bookmark can be written in any of the usual ways" {
  row = each(
    "Leek soup https://a.com/soup_(leek)",
    "Leek soup | https://a.com/soup_(leek)",
    "Leek soup\thttps://a.com/soup_(leek)",
    "Leek soup: https://a.com/soup_(leek)",
    "Leek soup,https://a.com/soup_(leek)",
    "Leek soup|https://a.com/soup_(leek)",
    "• Leek soup — <https://a.com/soup_(leek)>",
    "Leek soup (https://a.com/soup_(leek))",
    "- [Leek soup](https://a.com/soup_(leek))",
    "https://a.com/soup_(leek) - Leek soup\r\n",
  )
  expect read(row) == [Line { indent: 0, title: "Leek soup", address: "https://a.com/soup_(leek)" }]
}

test "a title may have bars, colons and the name of a site in it" {
  title = each("Soup | NYT Cooking", "Amazon.com: kettles", "javascript: the good parts")
  expect read("{title} https://a.com") == [Line { indent: 0, title, address: "https://a.com" }]
}

test "unusual addresses are kept whole" {
  address = each(
    "www.a.de/x",
    "a.com?q=1",
    "a.com/out?to=https://b.com",
    "mailto:ann@a.com",
    "javascript:open('https://a.com', 'a b')",
    "view-source:https://a.com",
    "https://web.archive.org/web/2019,1/https://a.com",
  )
  expect read("Odd | {address}") == [Line { indent: 0, title: "Odd", address }]
}

test "an address with a space in it isn't cut short" {
  (row, address) = each(
    ("Tax | https://a.com/My Files/2024.pdf", "https://a.com/My Files/2024.pdf"),
    ("https://a.com/My Files/2024.pdf\tTax", "https://a.com/My Files/2024.pdf"),
    (`[Tax](https://a.com/My Files/2024.pdf "A tooltip")`, "https://a.com/My Files/2024.pdf"),
    ("Tax file:///My Files/2024.pdf", "file:///My Files/2024.pdf"),
    ("Tax | javascript: void(1 | 2)", "javascript: void(1 | 2)"),
    ("Tax data:text/html, <a href= javascript:go()>", "data:text/html, <a href= javascript:go()>"),
  )
  expect read(row) == [Line { indent: 0, title: "Tax", address }]
}

test "a line with no address is a folder" {
  name = each("Recipes", "Node.js", "TCP/IP", "To do: later")
  expect read(name) == [Line { indent: 0, title: name }]
}

expect read("Amazon.com\n  https://amazon.com/kettle")[0].address is none

test "indents may be tabs or spaces, and needn't be even" {
  expect tidied(
    "   A\n\tB\n\n\t\thttps://b.com\n    https://a.com\n  https://top.com\n       https://also.com"
  ) == "A\n  B\n    https://b.com\n  https://a.com\nhttps://top.com\nhttps://also.com\n"
}

test "folders can be twenty deep, and no deeper" {
  twenty = List.filled_by(20, level => "{" ".repeat(level)}F\n").join("")
  expect nest(read(twenty), 1).levels() == 20
  expect nest(read("{twenty}{" ".repeat(20)}F"), 1) fails TooManyLevels {}
}

const scraps: List<Text> = [
  "a", " ", " | ", "- ", "https://a.com", "b.com", "javascript:x", "[", "](", ")", `["`, `"]`, "\n",
  "\u{a0}", "\u{feff}", ":",
]

type Scrap = Int where 0 <= it < 16

fn from_scraps(picks: [Scrap]) -> Text { picks.map(pick => scraps[pick]).join("") }

test "whatever is written is read back" (title: List<Scrap>, address: List<Scrap>?) {
  line = Line {
    indent: 0,
    title: from_scraps(title),
    address: address.map(picks => from_scraps(picks)),
  }

  expect read(write([line])) == [line]
}
