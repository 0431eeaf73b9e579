// Adds a tag to "aid on booking.com", and returns the labels of those that come after it.
fn added(name: Str, site: Str) -> Text {
  var tags: List<OwnTag> = [OwnTag { name: "aid", site: "booking.com" }]
  add_tag(edit tags, name, site)
  tags[1..].map(tag => label_of(tag)).join(", ")
}

test added {
  "aid", "agoda.com"                     => "aid on agoda.com"
  "AID", "booking.com"                   => "AID on booking.com"
  "aid", "secure.booking.com"            => "aid on secure.booking.com"
  " Az09_-. ", " WWW.Booking.com "       => "Az09_-. on booking.com"
  "\u{a0}si\t", "\u{3000}youtu.be\u{a0}" => "si on youtu.be"
  "UTM_x", "www.www.a.com"               => "UTM_x on www.a.com"
  "utm", "a.www.com:8080"                => "utm on a.www.com:8080"
  "ref", "BÜCHER.de"                     => "ref on bücher.de"
}

test "a name has to be letters, digits and three marks" {
  expect added(each("", "  "), "a.com") fails TagRefusal.blank_name
  expect added(
    each("aid=1", "a&b", "a b", "a;b", "?aid", "ai*", "aïd", "a[]"),
    "a.com",
  ) fails TagRefusal.bad_name
}

test "a site has to be a site alone" {
  expect added("si", each("", " ", "www.", " WWW. ")) fails TagRefusal.blank_site
  site = each(
    "*.booking.com",
    "https://booking.com/",
    "a.com?",
    "a.com#",
    "a .com",
    "www. a.com",
    "a\t.com",
    "a\u{a0}.com",
  )
  expect added("si", site) fails TagRefusal.bad_site
}

test "a tag that's already ignored on that site is refused" {
  (name, site) = each(
    ("fbclid", "a.com"),
    ("utm_x", "a.com"),
    ("utm_", "a.com"),
    ("aid", "www.booking.com"),
    (" aid ", "BOOKING.COM"),
  )
  expect added(name, site) fails TagRefusal.already_ignored
}
