import test_tabs { BrowserTab, css, open_blank_tab, open_tab }
import ./helpers {
  card_headings, cleaned, clear_list, go_to, paste, record, says_it_is_behind, tab_at, tab_with,
  texts_at,
}

with test_tabs

const hotel = """
  Holidays
    Artemide | https://www.booking.com/h?aid=304142
  Artemide | https://www.booking.com/h?aid=397594
  """

const songs = """
  Song | https://youtu.be/x?si=1
  Song | https://youtu.be/x
  Song | https://youtu.be/x?si=2&t=30
  """

fn add(tab: BrowserTab, name: Str, site: Str) {
  go_to(tab, "duplicates")
  tab.type("Tag name", name)
  tab.type("Site", site)
  tab.click("Add tag")
}

fn listed_tags(tab: BrowserTab) -> List<Text> { texts_at(tab, "duplicates", ".own-tags li") }

fn typed(tab: BrowserTab) -> (Text, Text) { (tab.value("Tag name"), tab.value("Site")) }

test "a tag makes two copies a group, and neither adding nor removing it is an edit" {
  set_time_limit(120s)
  tab = tab_with(hotel)
  expect listed_tags(tab).is_empty() and tab.is_visible("No link is saved twice.")
  untouched = tab.stored(:unsent, "work") else panic("the list is saved")
  add(tab, "aid", " WWW.Booking.com ")
  expect listed_tags(tab) == ["aid on booking.com"] and typed(tab) == ("", "")
  expect tab.stored(:unsent, "work") == untouched
  expect tab.texts(css(".address del")) == ["?aid=304142", "?aid=397594"]
  expect tab.texts(css(".choice .whereabouts, .fate"))
    == ["Holidays", "Stays", "Not in a folder", "Goes"]
  tab.click("Remove 1 spare copy")
  kept = "https://www.booking.com/h?aid=304142"
  facts: List<Text> = [
    "Artemide",
    "https://www.booking.com/h?aid=397594",
    "Top level",
    "Same link as {kept}, kept in Holidays",
  ]
  expect cleaned(tab) == "Holidays\n  Artemide | {kept}" and record(tab) == facts

  go_to(tab, "duplicates")
  tab.click("Remove aid on booking.com")
  expect cleaned(tab) == "Holidays\n  Artemide | {kept}" and record(tab) == facts
  tab.click("Undo")
  expect cleaned(tab) == hotel
  expect listed_tags(tab).is_empty() and tab.is_visible("No link is saved twice.")
}

test "tags outlast a reload and the list, and show in another tab" {
  set_time_limit(120s)
  tab = tab_with(songs)
  add(tab, "si", "youtu.be")
  marks: List<Text> = ["https://youtu.be/x?si=1", "Goes", "https://youtu.be/x", "Stays"]
  expect texts_at(tab, "duplicates", ".choice .address, .fate") == marks
  tab.reload()
  for it in [tab, open_tab("/")] {
    expect listed_tags(it) == ["si on youtu.be"]
      and texts_at(it, "duplicates", ".choice .address, .fate") == marks
  }

  paste(tab, hotel, "Replace my list")
  expect listed_tags(tab) == ["si on youtu.be"]
  clear_list(tab)
  expect listed_tags(tab) == ["si on youtu.be"]
}

test "a tag that's refused gets a reason, and what was typed stays" {
  set_time_limit(120s)
  tab = tab_with(hotel)
  add(tab, "aid", "booking.com")
  refused = [
    ("", "a.com", "A tag needs a name."),
    ("aid=1", "a.com", "A name can only have"),
    ("a&b", "a.com", "A name can only have"),
    ("fbclid", "a.com", "That tag is already ignored"),
    ("utm_x", "a.com", "That tag is already ignored"),
    ("aid", "", "A tag needs a site"),
    ("aid", "www.", "A tag needs a site"),
    ("aid", "*.booking.com", "Give the site as"),
    ("aid", "https://booking.com/", "Give the site as"),
    ("aid", "www.booking.com", "That tag is already ignored"),
  ]
  for (name, site, reason) in refused {
    add(tab, name, site)
    expect tab.texts(css(".own-tags .alert"))[0].starts_with(reason)
    expect listed_tags(tab) == ["aid on booking.com"] and typed(tab) == (name, site)
  }

  tab.type("Site", "agoda.com")
  expect tab.count(css(".own-tags .alert")) == 0
  tab.press("enter")
  add(tab, "AID", "booking.com")
  expect listed_tags(tab) == ["aid on booking.com", "aid on agoda.com", "AID on booking.com"]
  tab.click("Remove aid on booking.com")
  expect listed_tags(tab) == ["aid on agoda.com", "AID on booking.com"]
}

test "two tabs that are typed in at once both add their tags, and a switch erases none" {
  set_time_limit(120s)
  (tab, other) = (tab_with(hotel), open_tab("/"))
  for it in [tab, other] {
    go_to(it, "duplicates")
    it.type("Tag name", "aid")
    it.type("Site", "booking.com")
  }

  for it in [tab, other] { it.click("Add tag") }
  expect other.is_visible("That tag is already ignored on that site.")
  add(other, "aid", "agoda.com")
  tab.click("http or https")
  expect listed_tags(tab) == ["aid on booking.com", "aid on agoda.com"]
  other.click("Remove aid on booking.com")
  expect listed_tags(tab) == ["aid on agoda.com"] and tab.is_visible("No link is saved twice.")
  expect other.is_checked("http or https") and not tab.is_disabled("Undo")
}

test "switches that were saved before there were tags open as they were" {
  tab = open_tab("/")
  tab.store(:local, "ignored", `{"scheme":true,"www":false,"last_slash":true}`)
  tab.reload()
  expect listed_tags(tab).is_empty()
  add(tab, "aid", "booking.com")
  switches = ["http or https", "A leading www.", "A slash that ends the path"]
  expect switches.map(label => tab.is_checked(label)) == [true, false, true]
}

test "a tag of one's own doesn't hide a second address either" {
  tab = tab_with("Inn | https://booking.com/h\nInn | https://booking.com/h?aid=1 https://b.com/y")
  add(tab, "aid", "booking.com")
  expect listed_tags(tab) == ["aid on booking.com"] and tab.is_visible("No link is saved twice.")
}

test "a tag can be added when the browser can't save it" {
  tab = tab_with(hotel)
  tab.set_storage_full(true)
  add(tab, "aid", "booking.com")
  add(tab, "si", "youtu.be")
  expect listed_tags(tab) == ["aid on booking.com", "si on youtu.be"]
}

test "a tab that couldn't save a tag never saves over another tab's" {
  set_time_limit(120s)
  (first, second) = (tab_with(hotel), open_tab("/"))
  first.set_storage_full(true)
  add(first, "aid", "booking.com")
  first.set_storage_full(false)
  add(second, "si", "youtu.be")
  add(first, "ref", "a.com")
  first.click("A leading www.")
  first.click("Remove aid on booking.com")
  expect first.is_visible("Your changes couldn't be saved on this device.")
  expect not says_it_is_behind(first)
  first.reload()
  expect listed_tags(first) == ["si on youtu.be"] and listed_tags(second) == ["si on youtu.be"]
}

test "under Strays, addresses that differ by a tag are one link for as long as it's listed" {
  set_time_limit(120s)
  tab = tab_with("""
    Hotels
      One | https://inn.com/h?aid=1
      Two | https://inn.com/h?aid=2
    Spa | https://inn.com/spa
    https://bus.com/?aid=1
    https://bus.com/?aid=2
    https://bus.com/?aid=3
    """)
  for site in ["inn.com", "bus.com"] { add(tab, "aid", site) }
  go_to(tab, "strays")
  expect tab.count(css(".home")) == 0 and not tab.is_visible("A new folder for “bus.com”?")
  other = open_tab("/")
  go_to(other, "duplicates")
  other.click("Remove aid on bus.com")
  other.click("Remove aid on inn.com")
  expect tab.texts(css(".home")) == ["Hotels"] and tab.is_visible("A new folder for “bus.com”?")
}

test "under Strays the switches all count as on, though they're off under Duplicates" {
  set_time_limit(120s)
  tab = tab_with("""
    Inn | https://inn.com/h?aid=1
    Inn | http://www.inn.com/h/?aid=2
    Spa | https://inn.com/spa
    """)
  expect card_headings(tab) == ["A new folder for “inn.com”?", "No suggestion for 3 strays"]
  add(tab, "aid", "inn.com")
  expect tab.is_visible("No link is saved twice.")
  expect card_headings(tab) == ["No suggestion for 3 strays"]
}

test "the page's shortcuts leave a tag's fields their keys" {
  tab = tab_at("duplicates", hotel)
  for key in ["/", "ctrl+z"] { tab.press_in("Site", key) }
  expect tab.is_focused("Site") and tab.is_disabled("Redo")
}

test "a long tag can be added and removed on a phone" {
  set_time_limit(120s)
  tab = open_blank_tab()
  tab.add_touch_screen()
  tab.resize(320, 700)
  tab.visit("/")
  name = "affiliate".repeat(12)
  add(tab, name, "booking.com")
  expect listed_tags(tab) == ["{name} on booking.com"]
  expect tab.attribute("Tag name", "autocapitalize") == "none"
  for part in ["html", ".stage", ".own-tags"] { expect not tab.overflows_horizontally(css(part)) }
  tab.tap("Remove {name} on booking.com")
  expect listed_tags(tab).is_empty()
}
