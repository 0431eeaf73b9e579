// Decides what looks like an address.
import ../address { is_code, path_marks, starts_with_site }

const bare_schemes: List<Text> = ["about:", "magnet:", "mailto:", "place:", "tel:"]
const site_endings: List<Text> = [".com", ".org", ".net", ".edu", ".gov", ".io", ".dev", ".co.uk"]
const punctuation = ascii_set(`.,:;!?"')`)

pub const scheme_bytes =
  ascii_set_where(c => c is 'a'..='z' | 'A'..='Z' | '0'..='9' | '+' | '-' | '.' | ':')

// The ways to look like an address.
pub type Form =
  | full           // https://a.com
  | bare_scheme    // about:config
  | bare_page      // a.com/soup
  | unlisted_page  // a.de/soup or ABOUT:config
  | bare_site      // a.com
  | unlisted_site  // a.de

pub fn form_of(word: Str) -> Form? {
  if has_site_after_scheme(word) { return :full }
  if has_bare_scheme(word) { return :bare_scheme }
  if is_bare_site(word) {
    return if has_path(word) { :bare_page } else { :bare_site }
  }

  if is_unlisted_page(word) { return :unlisted_page }

  // With a capital, as in "Node.js", it's likelier a name.
  if starts_with_site(word) and word == word.lower_ascii() { :unlisted_site } else { none }
}

// A site's name has no spaces, so "Amazon.com gift cards" is a title.
pub fn starts_as(form: Form, text: Str) -> Bool {
  (word, rest) = text.cut(' ')
  if form_of(word) != form { return false }
  match form {
    :full => word.cut_text("://").0.bytes.all(byte => scheme_bytes.has(byte))
      or has_bare_scheme(word)
      or is_bare_site(word)
      or is_unlisted_page(word)
    :bare_scheme | :bare_page | :unlisted_page => true
    :bare_site | :unlisted_site => rest is none
  }
}

pub fn starts_as_address(text: Str) -> Bool {
  is_code(text) or Form.all.any(form => starts_as(form, text))
}

// A title such as "Why https://?" only names a scheme.
fn has_site_after_scheme(word: Str) -> Bool {
  (_, some(rest)) = word.cut_text("://") else return false
  not rest.trim_chars(punctuation).is_empty()
}

pub fn has_bare_scheme(word: Str) -> Bool {
  bare_schemes.any(scheme => word.starts_with(scheme) and word != scheme)
}

fn is_bare_site(word: Str) -> Bool {
  (site, _) = word.cut_in(path_marks)
  site.starts_with("www.") or site_endings.any(ending => site.ends_with(ending) and site != ending)
}

fn is_unlisted_page(word: Str) -> Bool {
  (has_path(word) and starts_with_site(word))
    or has_bare_scheme(word.lower_ascii())
    or (is_code(word) and word.cut(':').1 != "")
}

fn has_path(word: Str) -> Bool { word.cut_in(path_marks).1 is not none }
