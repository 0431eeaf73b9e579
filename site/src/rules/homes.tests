import ./helpers { library_of }

const filed = """
  Food
    Bread
      Wild sourdough starter | https://flour.com/1
      Wild sourdough bagels | https://www.flour.com/2
      Wild sourdough rye | https://eats.com/1
    Soup
      Leek soup | https://eats.com/2
      Pea soup | https://eats.com/3
    Pie crust | https://eats.com/4
  Travel
    Sunny Lisbon trams - YouTube | https://youtube.com/watch?v=1
    Sunny Lisbon hotels - YouTube | https://youtube.com/watch?v=2
    Sunny Lisbon beaches - YouTube | https://youtube.com/watch?v=3
  """

fn verdict_for(
  title: Str,
  address: Str = "https://new.com",
  outline: Str = filed,
  tags: List<OwnTag> = [],
) -> Text {
  catalog = Catalog.of(library_of(outline).top)
  match Evidence.of(catalog, tags).verdict(Bookmark { id: 99, title, address }) {
    :home(it) =>
      "{catalog.path(it.folder)}: {it.supporters.map(one => "{one.filed.bookmark.id}").join(" ")}"
    :split => "split"
    :weak => "weak"
  }
}

test "two words are enough, and so is a site that two links have" {
  expect verdict_for("Wild SOURDOUGH pizza") == "Food › Bread: 3 4 5"
  expect verdict_for("Pizza", address: "http://flour.com/9") == "Food › Bread: 3 4"
  expect verdict_for("", address: "https://new.com/sunny_lisbon-by-day") == "Travel: 11 12 13"
}

test "a word that two links have is too little, and so is all that one link has" {
  expect verdict_for("Onion soup") == "weak"
  expect verdict_for(
    "Flaky butter pie crust",
    address: "https://a.com/2",
    outline: "Pies\n Flaky butter pie crust https://a.com/1",
  ) == "weak"
  expect verdict_for("Sourdough", outline: "") == "weak"
}

test "two addresses that differ by a tag of one's own are one link, on its site alone" {
  outline = "Hotels\n One https://inn.com/h?aid=1\n Two https://inn.com/h?aid=2"
  (site, verdict) = each(("inn.com", "weak"), ("agoda.com", "Hotels: 2 3"))
  tags = [OwnTag { name: "aid", site }]
  expect verdict_for("Spa", address: "https://inn.com/9", outline: outline, tags: tags) == verdict
}

test "evidence that's spread over subfolders points to the folder that holds them" {
  expect verdict_for("Tacos", address: "https://eats.com/9") == "Food: 5 7 8 9"
}

test "a site that covers everything is no evidence" {
  expect verdict_for("Cats - YouTube", address: "https://youtube.com/watch?v=9") == "weak"
}

test "a folder needs twice the points of its rival" {
  expect verdict_for("Wild sourdough in sunny Lisbon") == "split"
  expect verdict_for("Lisbon", address: "https://flour.com/9") == "split"
  expect verdict_for("Sourdough in Lisbon", address: "https://flour.com/9") == "Food › Bread: 3 4 5"
}

test "a tie between subfolders goes to the folder that holds them" {
  nested = "All\n{filed.lines().map(line => " {line}\n").join("")}"
  expect verdict_for("Wild sourdough in sunny Lisbon", outline: nested) == "All: 4 5 6 12 13 14"
  expect verdict_for(
    "Wild sourdough in sunny Lisbon",
    outline: nested.replace("All", "Bookmarks Bar"),
  ) == "split"
}

test "a word that's common elsewhere stops being a clue" {
  once = "{filed}\nWork\n Lisbon office https://work.com/1"
  expect verdict_for("Sunny Lisbon", outline: once) == "Travel: 11 12 13"
  expect verdict_for("Sunny Lisbon", outline: "{once}\n Lisbon team https://work.com/2") == "weak"
}

test "copies of one link count once" {
  copies =
    "Food\n Rye https://a.com/rye\n A\n  Rye http://a.com/rye/\n B\n  Rye https://a.com/rye?gclid=1"
  expect verdict_for("Rye", address: "https://a.com/9", outline: copies) == "weak"
}

test "strays are no evidence for each other" {
  expect verdict_for("Sunny Lisbon", outline: filed.replace("Travel", "Unsorted")) == "weak"
}

test "exactly two thirds of the uses is enough, and so is exactly twice a rival's points" {
  two_of_three = "A\n https://a.com/1\n https://a.com/2\nB\n https://a.com/3"
  expect verdict_for("", address: "https://a.com/9", outline: two_of_three) == "A: 2 3"
  four_to_two = "A\n https://a.com/1\n https://a.com/2\nB\n Rye https://b.com\n Rye https://c.com"
  expect verdict_for("Rye", address: "https://a.com/9", outline: four_to_two) == "A: 2 3"
}

test "words that each occur once don't add up to evidence" {
  expect verdict_for("Trams, hotels and beaches") == "weak"
}

test "nor do they when each link was saved in two subfolders" {
  links = "  Trams https://a.com\n  Hotels https://b.com\n  Beaches https://c.com\n"
  expect verdict_for("Trams, hotels and beaches", outline: "Trips\n A\n{links} B\n{links}")
    == "weak"
}

test "what a general site puts in every title or address is no evidence" {
  (title, address) = each(
    ("", "https://www.youtube.com/watch?v=#"),
    ("", "https://www.youtube.com/feed/history?v=#"),
    ("Story# - The New York Times", "https://www.nytimes.com/#"),
    ("Story#", "https://bit.ly/#"),
    ("", "file:///Users/ann/#.pdf"),
  )
  rows = ["1", "2", "3"].map(number => " {title} {address}\n".replace("#", number))
  (stray_title, stray_address) = (title.replace("#", "9"), address.replace("#", "9"))
  expect verdict_for(stray_title, address: stray_address, outline: "Yoga\n{rows.join("")}")
    == "weak"
}

test "one word is too little, however many links have it" {
  house = """
    House
      White bookcase | https://a.com/1
      White shelves | https://b.com/2
      White paint | https://c.com/3
    """
  expect verdict_for("White bean soup", address: "https://d.com/4", outline: house) == "weak"
}

test "a word and its plural are one word, for each regular ending" {
  pairs = """
    hotel/hotels glass/glasses berry/berries cookie/cookies key/keys potato/potatoes photo/photos
    dish/dishes beach/beaches box/boxes house/houses shoe/shoes glove/gloves cafe/cafes prize/prizes
    lens/lenses bus/buses quiche/quiches hero/heroes waltz/waltzes quiz/quizzes buzz/buzzes
    shelf/shelves knife/knives annexe/annexes tiptoe/tiptoes mousse/mousses
    """
  for pair in pairs.words() {
    (one, some(many)) = pair.cut('/') else panic("each pair has a slash")
    outline =
      "A\n {one} https://a.com\n {one} https://b.com\n {many} https://c.com\n {many} https://d.com"
    expect (pair, verdict_for(pair, outline: outline)) == (pair, "weak")
  }
}

test "the two words may come from different supporters" {
  trips = """
    Trips
      Rome map | https://a.com/1
      Rome walks | https://b.com/2
      Lisbon hotel | https://c.com/3
      Porto hotels | https://d.com/4
    """
  expect verdict_for("Rome hotel", address: "https://e.com/5", outline: trips) == "Trips: 2 3 4 5"
}

test "where the best subfolder has only one word, the folder that holds it is suggested" {
  recipes = """
    Recipes
      Stew | https://a.com/1
      Tart | https://a.com/2
      Soups
        Leek soup | https://b.com/3
        Pea soup | https://c.com/4
        Miso soup | https://d.com/5
    """
  expect verdict_for("Onion soup", address: "https://a.com/6", outline: recipes)
    == "Recipes: 2 3 5 6 7"
}

test "a best folder with one word is too little evidence, even if it has a rival" {
  expect verdict_for("Sourdough in Lisbon") == "weak"
}

test "a folder with one word is still a rival, whichever of the two comes first" {
  (links, expected) = each((3, "split"), (4, "split"), (5, "weak"))
  by_site = "A\n https://a.com/1\n https://a.com/2\n"
  by_word = "B\n{List.filled_by(links, n => " Rye https://b.com/{n}\n").join("")}"
  for outline in [by_site + by_word, by_word + by_site] {
    expect verdict_for("Rye", address: "https://a.com/9", outline: outline) == expected
  }
}
