import ./catalog { Catalog }
import ./helpers { library_of }

// Each proposal's name, with the numbers of its members' rows.
fn proposed(rows: [Text], tags: List<OwnTag> = []) -> List<Text> {
  strays = Catalog.of(library_of(rows.join("\n")).top).strays(left: Set()).map(it => it.bookmark)
  proposals_for(strays, tags)
    .map(it => "{it.name()}: {it.members.map(one => "{one.id}").join(" ")}")
}

// Each title gets a site of its own.
fn titled(titles: [Text]) -> List<Text> {
  List.filled_by(titles.size, n => "{titles[n]} | https://s{n}.com/")
}

expect proposals_for([], []).is_empty()

test "two links are too few, but the copies of three are all members" {
  rows: List<Text> = [
    "Jam | https://a.com/1",
    "Jam | http://www.a.com/1/?utm_source=x",
    "Ink | https://a.com/2",
  ]
  expect proposed(rows).is_empty()
  expect proposed(rows + ["Pen | https://a.com/3"]) == ["a.com: 1 2 3 4"]
}

test "addresses that differ by a tag of one's own are one link, on its site alone" {
  rows = List.filled_by(3, n => "Hotel | https://inn.com/h?aid={n}")
  expect proposed(rows, tags: [OwnTag { name: "aid", site: "inn.com" }]).is_empty()
  expect proposed(rows, tags: [OwnTag { name: "aid", site: "agoda.com" }]) == ["inn.com: 1 2 3"]
}

test "one word is too little, even with its plural or a filler" {
  expect proposed(titled(["White bean soup", "White Lotus", "White paint"])).is_empty()
  title: Text = each("Lens and lenses", "Shelves or a shelf", "The best soup", "Soup, soups")
  expect proposed(titled([title, title, title])).is_empty()
}

test "a general site is nothing to share, though its titles may have two words" {
  rows = List.filled_by(
    3,
    n => "{["Cats", "Dogs", "Owls"][n]} - YouTube | https://www.youtube.com/watch?v={n + 1}",
  )
  expect proposed(rows).is_empty() and proposed(rows.map(row => "Funny {row}")).is_empty()
  expect proposed(rows.map(row => "Funny baby {row}")) == ["Funny baby: 1 2 3"]
}

test "sites come first, then the pair with the most links, and then the earliest" {
  var rows: List<Text> = [
    "Rye sourdough starter | https://a.com/1",
    "Sourdough starters | https://b.com/2",
    "Starter for sourdough pizza dough | https://c.com/3",
    "Pizza dough | https://d.com/4",
    "Thin pizza dough | https://e.com/5",
  ]
  expect proposed(rows) == ["sourdough starter: 1 2 3"]
  rows.push("Cold pizza dough | https://f.com/6")
  expect proposed(rows) == ["pizza dough: 3 4 5 6"]
  rows += ["Bikes | https://f.com/7", "Kites | https://f.com/8"]
  expect proposed(rows) == ["sourdough starter: 1 2 3", "f.com: 6 7 8"]
}

test "the name is the first member's first pair, as it's spelled there, even in a path" {
  others = titled(["apple crepe tart", "tart apple crepe"])
  expect proposed(["TARTS, Crêpes, apples | https://a.com"] + others) == ["TARTS Crêpes: 1 2 3"]
  expect proposed(["https://a.com/Crepes-with-apple"] + others) == ["Crepes apple: 1 2 3"]
}

test "ten links on each of a hundred sites give a hundred proposals of ten" {
  rows = List.filled_by(1000, n => "Field notes | https://s{n % 100}.com/{n}")
  expect proposed(rows) == List.filled_by(
    100,
    site => "s{site}.com: {List.filled_by(10, n => "{n * 100 + site + 1}").join(" ")}",
  )
}
