// Finds an address among the words of a row.
import unicode
import ../address { path_marks }
import ./forms { Form, form_of, has_bare_scheme, scheme_bytes }
import ./marks { first_unopened, title_around, unwrapped, wrappers }

// A title may mention an address too, so the last one on the row counts.
pub fn read_words(body: Str, form: Form) -> (Text, Text)? {
  words = unicode.words(body).map(word => Text(from_scheme(without_title(word))))
  word = try words.last_where(it => form_of(cut_address(it, it).0) == form)
  (before, _) = body.cut_last_text(word)
  (address, after) = cut_address(word, body[before.size..])
  (title_around(before, after), address)
}

// Cuts `text`, which starts with `word`, into an address and what follows it. Angles and quotes can
// hold an address with spaces, but parentheses are likelier to hold a remark.
fn cut_address(word: Str, text: Str) -> (Str, Str) {
  after_word = text[word.size..]
  if unwrapped(word) != word { return (unwrapped(word), after_word) }
  for (opening, closing) in wrappers {
    inside = word.strip_prefix(opening) else continue
    end = if opening == "(" { first_unopened(inside, '(', ')') } else { text[1..].find(closing[0]) }
    return if end is some(at) { (text[1..at + 1], text[at + 2..]) } else { (inside, after_word) }
  }

  (word, after_word)
}

// Leaves out what can't be part of a scheme, as in "soup—https://…", but keeps an opening mark.
fn from_scheme(word: Str) -> Str {
  (start, some(_)) = word.cut_text("://") else return word
  stuck = start.trim_end_chars(scheme_bytes)
  if stuck.has(':') or stuck.cut_in(path_marks).1 is not none { return word }
  is_opened = wrappers.any(((opening, _)) => stuck.ends_with(opening))
  word[stuck.size - if is_opened { 1 } else { 0 }..]
}

// The end of a title may be stuck to its address, as in "soup,https://…". But in
// "a.com?n=1,https://…" the address began before the comma.
fn without_title(word: Str) -> Str {
  (start, some(_)) = word.cut_text("://") else return word
  mark = start.bytes.find_last_where(byte => byte is ',' | '|' | ']') else return word
  (site, path) = start[..mark].cut_in(path_marks)
  is_address =
    has_bare_scheme(unwrapped(word)) or (path is not none and (site.has('.') or site.has(':')))
  if is_address { word } else { word[mark + 1..] }
}
