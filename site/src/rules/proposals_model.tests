// The rule for proposals as README.md words it, worked out slowly on drawn lists. It shares no code
// with proposals.stet, and knows each bookmark's link and words from how it was made.
import sim
import ./address { OwnTag }
import ./outline { Bookmark }
import ./proposals { proposals_for }

data Row { id: Int, site: Text, page: Int, words: List<Text> }

fn drawn_row(id: Int) -> Row {
  words =
    List.filled_by(2 + Sim.below(4), _ => Text(sim.one_of(["rye", "leek", "tram", "desk", "owl"])))
  Row {
    id,
    site: sim.one_of(["youtube.com", "bit.ly", "s{id}.com", "a.com", "b.com"]),
    page: Sim.below(4),
    words: Set.of(words).into_list(),
  }
}

// On a.com, "aid" is a tag of the person's own.
fn Row.bookmark(self) -> Bookmark {
  own = if @site == "a.com" { "?aid={@id}" } else { "" }
  (start, end) =
    sim.one_of([("https://", Text("")), ("http://www.", "/?gclid=1"), ("https://", own)])
  Bookmark { id: @id, title: "The {@words.join(" with ")}", address: "{start}{@site}/{@page}{end}" }
}

fn links_in(rows: [Row]) -> Int { Set.of(rows.map(row => "{row.site}/{row.page}")).size }

fn expected(rows: [Row]) -> List<(List<Int>, Text)> {
  var found = List<(List<Int>, Text)>(), rest = rows.list()
  for site in ["a.com", "b.com"] {
    group = rest.filter(row => row.site == site)
    if links_in(group) < 3 { continue }
    found.push((group.map(row => row.id), site))
    rest.retain(row => not group.has(row))
  }

  loop {
    var best = List<Row>(), name = ""
    for row in rest {
      for at, one in row.words {
        for other in row.words[at + 1..] {
          group = rest.filter(it => it.words.has(one) and it.words.has(other))
          if links_in(group) > links_in(best) { (best, name) = (group, "{one} {other}") }
        }
      }
    }

    if links_in(best) < 3 { return found.sorted() }
    found.push((best.map(row => row.id), name))
    rest.retain(row => not best.has(row))
  }
}

test "the proposals, with their names and order, are those that the written rule gives" (size: u8) {
  rows = List.filled_by(6 + size % 20, id => drawn_row(id))
  proposals =
    proposals_for(rows.map(row => row.bookmark()), [OwnTag { name: "aid", site: "a.com" }])
  expect proposals.map(it => (it.members.map(one => one.id), it.name())) == expected(rows)
}
