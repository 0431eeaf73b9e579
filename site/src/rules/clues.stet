// What a bookmark has that might say where it belongs.
import text_search
import ./address { Parts, parts_of, site_of }
import ./outline { Bookmark }
import ./words { runs_of, singular, stem_of, stems_of }

// These sites cover every subject, so neither they nor their names in a title are clues.
const general_sites: List<Text> = [
  "amazon", "archive", "bbc", "bing", "duckduckgo", "ebay", "facebook", "github", "google",
  "instagram", "linkedin", "medium", "nytimes", "pinterest", "reddit", "theguardian", "tiktok",
  "twitter", "vimeo", "wikipedia", "x", "youtu", "youtube",
]

const spelled_out_names: List<Text> = ["New York Times", "Guardian"]

// What a general site calls itself, besides the name in its address.
const other_names: List<(Text, Text)> = [
  ("nytimes", "New York Times"), ("theguardian", "Guardian"), ("twitter", "X"), ("x", "Twitter"),
  ("youtu", "YouTube"),
]

const stock_phrases: List<Text> = ["Free Download, Borrow, and Streaming", "Dive into anything"]
const link_shorteners: List<Text> = ["amzn.to", "bit.ly", "goo.gl", "t.co", "tinyurl.com"]
const general_stems: List<Text> = general_sites.map(name => singular(name))

pub type Clue = site(Text) | word(stem: Text)

pub table points_for(clue: Clue) -> Int {
  :site(_) => 2
  :word(_) => 1
}

fn is_telling(site: Str) -> Bool {
  not site.is_empty() and not link_shorteners.has(site) and general_names_of(site).is_empty()
}

// The names that a general site goes by. Any other site has none.
fn general_names_of(site: Str) -> List<Text> {
  listed = site.split('.').list().filter(part => general_sites.has(part)).map(part => Text(part))
  listed + other_names.filter(it => listed.has(it.0)).map(it => it.1)
}

pub fn clues_of(bookmark: Bookmark) -> List<Clue> {
  var clues = List<Clue>()
  site = site_of(bookmark.address)
  if is_telling(site) { clues.push(:site(site)) }
  for stem in stems_of(wording_of(bookmark)) {
    if not general_stems.has(stem) { clues.push(:word(stem)) }
  }

  clues
}

// A clue as this bookmark spells it.
pub fn spelling(clue: Clue, bookmark: Bookmark) -> Text {
  match clue {
    :site(site) => site
    :word(stem) => runs_of(wording_of(bookmark)).first_where(run => stem_of(run) == stem) else stem
  }
}

// A bookmark that has no title may still have words in its path. But a site that's no clue mustn't
// come back in as the words that all its pages have, such as "/watch" or " - Google Search".
fn wording_of(bookmark: Bookmark) -> Text {
  (title, address) = (bookmark.title, bookmark.address)
  has_title = bookmark.label() != address
  site = site_of(address)
  if is_telling(site) {
    return if has_title { title } else { parts_of(address).page.cut('/').1 else "" }
  }

  if not has_title { return "" }
  names = general_names_of(site)
  var wording = without_signature(title, names)
  if names.is_empty() { return wording }
  if without_scheme_or_www(title) == without_scheme_or_www(address) { return "" }
  for phrase in stock_phrases { wording = wording.replace(phrase, " ") }

  wording
}

fn without_scheme_or_www(address: Str) -> Parts {
  Parts { ..parts_of(address), scheme: "", www: "" }
}

// An ending is a signature if it has one of the page's `own_names` anywhere, or starts with the
// name of any general site. Only the first kind can be set off by a colon.
fn without_signature(title: Str, own_names: [Text]) -> Text {
  barred = title.replace(" - ", " | ").replace(" – ", " | ").replace(" — ", " | ")
  if barred.replace(" : ", " | ").cut_last_text(" | ") is (start, some(end))
      and own_names.any(name => mentions(end, name)) {
    return start
  }

  (start, some(end)) = barred.cut_last_text(" | ") else return title
  names_a_site = (stems_of(end).first() is some(stem) and general_stems.has(stem))
    or spelled_out_names.any(name => end.contains(name))
  if names_a_site { start } else { title }
}

// Whether a text has a name as whole words, ignoring case and accents.
fn mentions(text: Str, name: Str) -> Bool {
  (runs, wanted) = (runs_of(text_search.fold(text)), runs_of(text_search.fold(name)))
  any at in 0..runs.size { runs[at..].starts_with(wanted) }
}
