import ./helpers { every_switch_on, library_of }

fn example() -> Catalog {
  Catalog.of(
    library_of("""
      Stray | https://a.com/soup
      Recipes
        Tagged | https://a.com/soup?utm_source=mail
        https://a.com/soup
        Clean | https://a.com/soup
        Page two | https://a.com/soup?page=2
        Old | http://b.com
        New | https://b.com
      """).top
  )
}

fn ids(groups: [Group]) -> List<List<Int>> {
  groups.map(group => group.bookmarks().map(it => it.id))
}

test "every copy of a link is in its group, and a link with one copy has no group" {
  bookmarks = example().bookmarks.values()
  expect ids(groups_of(bookmarks, Ignored {})) == [[1, 3, 4, 5]]
  expect ids(groups_of(bookmarks, every_switch_on)) == [[1, 3, 4, 5], [7, 8]]
  expect groups_of([], every_switch_on).is_empty()
}

test "the best copy is filed, untagged, secure and has a title" {
  catalog = example()
  expect groups_of(catalog.bookmarks.values(), every_switch_on)
      .map(group => group.best(catalog, []))
    == [5, 8]
}

test "plain titles raise no doubt, and nor do equal ones, or a link that's named after itself" {
  (first, second) = each(
    ("Soup: why not? Try it... / Eats", "Soup"),
    ("TCP/IP", "TCP/IP"),
    ("https://www.a.com/soup", "Soup"),
    ("a.com/soup", "Soup"),
  )
  rows = [first, second].map(title => "[{title}](https://www.a.com/soup)")
  catalog = Catalog.of(library_of(rows.join("\n")).top)
  expect groups_of(catalog.bookmarks.values(), Ignored {})[0].best(catalog, []) == 1
}

test "a tag of one's own counts against a copy, and isn't in the way of a link's own name" {
  tags = [OwnTag { name: "si", site: "youtu.be" }]
  title = each("Song", "youtu.be/x")
  rows = "[{title}](https://youtu.be/x?si=1)\n[Song](https://youtu.be/x)"
  catalog = Catalog.of(library_of(rows).top)
  groups = groups_of(catalog.bookmarks.values(), Ignored { tags })
  expect groups.map(group => group.best(catalog, tags)) == [2]
}
