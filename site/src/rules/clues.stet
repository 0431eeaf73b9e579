// What a bookmark has that might say where it belongs.
import text_search
import ./address { Parts, parts_of, site_of }
import ./outline { Bookmark }
import ./site_kinds { GeneralSite, kind_of }
import ./words { runs_of, singular, stem_of, stems_of }

// A general site's name is no clue in any title.
const general_stems: List<Text> = GeneralSite.all.map(site => singular(site.name))

const full_names: List<Text> = GeneralSite.all.filter_map(site => site.full_name)
const stock_phrases: List<Text> = ["Free Download, Borrow, and Streaming", "Dive into anything"]

// Besides a bar, these can set off a title's ending.
const dashes: List<Text> = [" - ", " – ", " — "]
const dashes_and_colon: List<Text> = dashes + [" : "]

pub type Clue = site(Text) | word(stem: Text)

pub table points_for(clue: Clue) -> Int {
  :site(_) => 2
  :word(_) => 1
}

pub fn clues_of(bookmark: Bookmark) -> List<Clue> {
  var clues = List<Clue>()
  site = site_of(bookmark.address)
  if kind_of(site) is :specific { clues.push(:site(site)) }
  for stem in stems_of(wording_of(bookmark)) {
    if not general_stems.has(stem) { clues.push(:word(stem)) }
  }

  clues
}

// A clue as this bookmark spells it.
pub fn spelling(clue: Clue, bookmark: Bookmark) -> Text {
  match clue {
    :site(site) => site
    :word(stem) => runs_of(wording_of(bookmark)).first_where(run => stem_of(run) == stem) else stem
  }
}

// A bookmark that has no title may still have words in its path. But a site that's no clue mustn't
// come back in as the words that all its pages have, such as "/watch" or " - Google Search".
fn wording_of(bookmark: Bookmark) -> Text {
  (title, address) = (bookmark.title, bookmark.address)
  has_title = bookmark.label() != address
  match kind_of(site_of(address)) {
    :specific if has_title => title
    :specific => parts_of(address).page.cut('/').1 else ""
    :general(names) if has_title and not is_own_address(title, address) =>
      without_stock_phrases(before_own_name(title, names) else before_any_name(title) else title)
    :unknown if has_title => before_any_name(title) else title
    :general(_) | :unknown => ""
  }
}

fn is_own_address(title: Str, address: Str) -> Bool {
  without_scheme_or_www(title) == without_scheme_or_www(address)
}

fn without_scheme_or_www(address: Str) -> Parts {
  Parts { ..parts_of(address), scheme: "", www: "" }
}

fn without_stock_phrases(title: Str) -> Text {
  var rest = Text(title)
  for phrase in stock_phrases { rest = rest.replace(phrase, " ") }

  rest
}

// The title without an ending that has one of its own site's names anywhere, as "Rye - Buscar con
// Google" does on Google. Returns none if it has no such ending.
fn before_own_name(title: Str, names: [Text]) -> Text? {
  (start, ending) = try cut_ending(title, dashes_and_colon)
  if names.any(name => mentions(ending, name)) { start } else { none }
}

// The same for the name of any general site. That may be the page's subject, as in "Rye - rafting
// the Amazon", so the ending has to start with it, unless it's a full name. And a colon won't do.
fn before_any_name(title: Str) -> Text? {
  (start, ending) = try cut_ending(title, dashes)
  starts_with_name = stems_of(ending).first() is some(stem) and general_stems.has(stem)
  if starts_with_name or full_names.any(name => ending.contains(name)) { start } else { none }
}

// Cuts a title at the last bar or the last of these marks, whichever is later.
fn cut_ending(title: Str, marks: [Text]) -> (Text, Text)? {
  var barred = Text(title)
  for mark in marks { barred = barred.replace(mark, " | ") }

  (start, some(ending)) = barred.cut_last_text(" | ") else return none
  (start, ending)
}

// Whether a text has a name as whole words, ignoring case and accents.
fn mentions(text: Str, name: Str) -> Bool {
  (runs, wanted) = (runs_of(text_search.fold(text)), runs_of(text_search.fold(name)))
  any at in 0..runs.size { runs[at..].starts_with(wanted) }
}
