// The evidence rule as README.md words it, worked out slowly on drawn outlines. It shares no code
// with homes.stet, and knows each link's clues from how the link was made.
import sim
import ./address { OwnTag }
import ./catalog { Catalog }
import ./helpers { library_of }
import ./homes { Evidence }

// `above` is the home that holds this one. Work is inside Unsorted, which is no home.
table Spot | indent: Int | above: Str | is_home: Bool {
  food     | 0           | ""         | true
  bread    | 1           | "food"     | true
  soup     | 1           | "food"     | true
  travel   | 0           | ""         | true
  unsorted | 0           | ""         | false
  work     | 1           | ""         | true
}

data Link { site: Text, words: List<Text>, page: Int }
data Use { spot: Spot, link: Link }

// A home comes with the address of each supporter, and the clues that it's credited with.
type Answer = home(Text, List<(Text, List<Text>)>) | split | weak

fn Link.address(self) -> Text { "https://{@site}/{@page}{@words.join("")}" }

// On a.com, "aid" is a tag of the person's own.
fn Link.row(self) -> Text {
  own = if @site == "a.com" { "?aid={Sim.below(3)}" } else { "" }
  "The {@words.join(" with ")} | {@address()}{sim.one_of([Text(""), "?gclid=1", own])}\n"
}

fn Link.clues(self) -> List<Text> { (@words + [@site]).filter(clue => clue != "youtube.com") }

fn drawn_link() -> Link {
  Link {
    site: sim.one_of(["a.com", "b.com", "c.com", "youtube.com"]),
    words: ["rye", "leek", "tram", "desk"].filter(_ => Sim.below(3) == 1).map(word => Text(word)),
    page: Sim.below(2),
  }
}

fn list_of(filed: [Use]) -> Text {
  var list = ""
  for spot in Spot.all {
    margin = " ".repeat(spot.indent)
    list.add("{margin}{spot.name}\n")
    for it in filed {
      if it.spot == spot { list.add("{margin} {it.link.row()}") }
    }
  }

  list
}

fn support(filed: [Use], folder: Spot, stray: Link) -> List<(Text, List<Text>)> {
  inside = filed.filter(it => it.spot == folder or it.spot.above == folder.name)
  links = Set.of(inside.map(it => it.link)).into_list()
  telling = stray.clues().filter(clue => {
    uses_inside = inside.count(it => it.link.clues().has(clue))
    all_uses = filed.count(it => it.link.clues().has(clue))
    links.count(link => link.clues().has(clue)) >= 2 and uses_inside * 3 >= all_uses * 2
  })

  links
    .map(link => (link.address(), link.clues().filter(clue => telling.has(clue)).sorted()))
    .filter(it => not it.1.is_empty())
    .sorted()
}

fn points(filed: [Use], folder: Spot, stray: Link) -> Int {
  support(filed, folder, stray).sum(it => it.1.sum(clue => if clue == stray.site { 2 } else { 1 }))
}

fn qualifies(filed: [Use], folder: Spot, stray: Link) -> Bool {
  supporters = support(filed, folder, stray)
  has_site = supporters.any(it => it.1.has(stray.site))
  words = stray.words.count(word => supporters.any(it => it.1.has(word)))
  supporters.size >= 2 and points(filed, folder, stray) >= 3 and (has_site or words >= 2)
}

fn expected_answer(filed: [Use], stray: Link, above: Str) -> Answer {
  rivals = Spot.all.filter(spot => spot.is_home and spot.above == above)
  most = rivals.map(it => points(filed, it, stray)).max()
  strong = rivals.filter(it => points(filed, it, stray) == most and qualifies(filed, it, stray))
  if strong.is_empty() { return :weak }
  for folder in strong {
    score = points(filed, folder, stray)
    if rivals.any(other => other != folder and score < 2 * points(filed, other, stray)) { continue }
    deeper = expected_answer(filed, stray, folder.name)
    return if deeper is :home(_, _) {
      deeper
    } else {
      :home(folder.name, support(filed, folder, stray))
    }
  }

  :split
}

fn real_answer(filed: [Use], stray: Link) -> Answer {
  catalog = Catalog.of(library_of(stray.row() + list_of(filed)).top)
  evidence = Evidence.of(catalog, [OwnTag { name: "aid", site: "a.com" }])
  suggestion = match evidence.verdict(catalog.bookmarks[1].bookmark) {
    :home(it) => it
    :split => return :split
    :weak => return :weak
  }

  shown = suggestion.supporters.map(it => {
    clues = it.shared.map(clue => match clue {
      :site(text) | :word(text) => Text(text)
    })

    (Text(it.filed.bookmark.address.cut('?').0), clues.sorted())
  })

  :home(catalog.places[suggestion.folder].name, shown.sorted())
}

test "each verdict, with its supporters, is the one that the written rule gives" (
  spots: List<Spot>,
) {
  var filed = List<Use>()
  for spot in spots.first_items(12) {
    link = if not filed.is_empty() and Sim.below(3) == 1 {
      sim.one_of(filed).link
    } else {
      drawn_link()
    }

    // Links that are alike come in runs, or there would seldom be any evidence.
    for page in link.page..=link.page + Sim.below(3) {
      filed.push(Use { spot, link: Link { ..link, page } })
    }

    counted = Set.of(filed.filter(it => it.spot.is_home)).into_list()
    for stray in [drawn_link(), Link { ..drawn_link(), words: ["rye", "leek", "tram", "desk"] }] {
      expect real_answer(filed, stray) == expected_answer(counted, stray, "")
    }
  }
}
