// What a bookmark has that might say where it belongs.
import ./address { parts_of, site_of }
import ./outline { Bookmark }
import ./words { runs_of, singular, stem_of, stems_of }

// These sites cover every subject, so neither they nor their names in a title are clues.
const general_sites: List<Text> = [
  "amazon", "archive", "bbc", "bing", "duckduckgo", "ebay", "facebook", "github", "google",
  "instagram", "linkedin", "medium", "nytimes", "pinterest", "reddit", "theguardian", "tiktok",
  "twitter", "vimeo", "wikipedia", "x", "youtu", "youtube",
]

const spelled_out_names: List<Text> = ["New York Times", "Guardian"]
const link_shorteners: List<Text> = ["amzn.to", "bit.ly", "goo.gl", "t.co", "tinyurl.com"]
const general_stems: List<Text> = general_sites.map(name => singular(name))

pub type Clue = site(Text) | word(stem: Text)

pub table points_for(clue: Clue) -> Int {
  :site(_) => 2
  :word(_) => 1
}

fn is_telling(site: Str) -> Bool {
  not site.is_empty()
    and not link_shorteners.has(site)
    and not site.split('.').list().any(part => general_sites.has(part))
}

pub fn clues_of(bookmark: Bookmark) -> List<Clue> {
  var clues = List<Clue>()
  site = site_of(bookmark.address)
  if is_telling(site) { clues.push(:site(site)) }
  for stem in stems_of(wording_of(bookmark)) {
    if not general_stems.has(stem) { clues.push(:word(stem)) }
  }

  clues
}

// A clue as this bookmark spells it.
pub fn spelling(clue: Clue, bookmark: Bookmark) -> Text {
  match clue {
    :site(site) => site
    :word(stem) => runs_of(wording_of(bookmark)).first_where(run => stem_of(run) == stem) else stem
  }
}

// A bookmark that has no title may still have words in its path. But a site that's no clue mustn't
// come back in as the words that all its pages have, such as "/watch" or " - Google Search".
fn wording_of(bookmark: Bookmark) -> Text {
  has_title = bookmark.label() != bookmark.address
  if not is_telling(site_of(bookmark.address)) {
    return if has_title { without_signature(bookmark.title) } else { "" }
  }

  if has_title { bookmark.title } else { parts_of(bookmark.address).page.cut('/').1 else "" }
}

fn without_signature(title: Str) -> Text {
  barred = title.replace(" - ", " | ").replace(" – ", " | ").replace(" — ", " | ")
  (start, some(end)) = barred.cut_last_text(" | ") else return title
  names_a_site = (stems_of(end).first() is some(stem) and general_stems.has(stem))
    or spelled_out_names.any(name => end.contains(name))
  if names_a_site { start } else { title }
}
