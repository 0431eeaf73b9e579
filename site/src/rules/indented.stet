// Reads and writes the indented list that people paste.
import json
import unicode
import ./address { is_code, path_marks, starts_with_site }
import ./lines { Line }

const tab_width = 4
const bullets: List<Text> = ["- ", "* ", "+ ", "• "]
const separators: List<Text> = ["|", " -", " –", " —", ":", ","]
const wrappers: List<(Text, Text)> = [("<", ">"), ("(", ")"), (`"`, `"`)]
const bare_schemes: List<Text> = ["about:", "magnet:", "mailto:", "place:", "tel:"]
const open_ended_schemes: List<Text> = ["javascript:", "data:", "file://"]
const site_endings: List<Text> = [".com", ".org", ".net", ".edu", ".gov", ".io", ".dev", ".co.uk"]
const punctuation = ascii_set(`.,:;!?"')`)

const scheme_bytes =
  ascii_set_where(c => c is 'a'..='z' | 'A'..='Z' | '0'..='9' | '+' | '-' | '.' | ':')

// The ways to look like an address.
type Form =
  | full           // https://a.com
  | bare_scheme    // about:config
  | bare_page      // a.com/soup
  | unlisted_page  // a.de/soup or ABOUT:config
  | bare_site      // a.com
  | unlisted_site  // a.de

pub fn read(text: Str) -> List<Line> {
  rows = text.replace("\r", "\n").lines().filter(row => not row.is_blank())
  var lines = List<Line>()
  for at, row in rows {
    indent = indent_of(row)
    has_children = rows.get(at + 1) is some(next) and indent_of(next) > indent
    (title, address) = read_row(unicode.trim(row), has_children)
    lines.push(Line { indent, title, address })
  }

  lines
}

// Writes a list that `read` gives back exactly, however odd its titles and addresses are.
pub fn write(lines: [Line]) -> Text {
  lines.map(line => "{"  ".repeat(line.indent)}{write_row(line)}\n").join("")
}

fn write_row(line: Line) -> Text {
  fields: List<Text> = if line.address is some(address) {
    [line.title, address]
  } else {
    [line.title]
  }

  plain = fields.filter(field => not field.is_empty()).join(" | ")
  is_clear = not plain.is_blank()
    and not plain.has_controls()
    and unicode.trim(plain) == plain
    and not is_in_angles(plain)
    and read_row(plain, false) == (line.title, line.address)
  if is_clear { plain } else { json.encode(fields) }
}

// Only such a row can be taken for part of a browser's file.
pub fn is_in_angles(row: Str) -> Bool {
  bare = unicode.trim(row)
  bare.starts_with("<") and bare.ends_with(">")
}

fn indent_of(row: Str) -> Int {
  var width = 0
  for character in row.chars {
    match character {
      '\t' => width += tab_width - width % tab_width
      _ if character.is_space() => width += 1
      else => break
    }
  }

  width
}

// Returns a row's title, and its address unless it's a folder.
fn read_row(row: Str, has_children: Bool) -> (Text, Text?) {
  if read_quoted(row) is some(found) { return found }
  body = without_bullet(row)
  if (read_markdown(body) else read_sure_address(body)) is some((title, address)) {
    return (title, address)
  }

  // A name such as "Amazon.com" or "reddit.com/r/bread" is a folder if it has lines under it.
  if not has_children and read_likely_address(body) is some((title, address)) {
    return (title, address)
  }

  (body, none)
}

// This and the next function are the order in which addresses win.
fn read_sure_address(body: Str) -> (Text, Text)? {
  starts = open_ended_starts(body)

  // A script or a file that starts a later column may have bars of its own, so it goes first.
  read_to_end(body, starts.first_where(start => starts_a_column(body, start)))
    else read_columns(body, :full)
    else read_to_end(body, starts.first())
    else read_words(body, :full)
    else read_columns(body, :bare_scheme)
    else read_words(body, :bare_scheme)
    else read_columns(body, :bare_page)
}

fn read_likely_address(body: Str) -> (Text, Text)? {
  // A page that has its own column comes before one that's mentioned, whatever their endings.
  read_columns(body, :unlisted_page)
    else read_words(body, :bare_page)
    else read_words(body, :unlisted_page)
    else read_columns(body, :bare_site)
    else read_words(body, :bare_site)
    else read_columns(body, :unlisted_site)
    else read_words(body, :unlisted_site)
    else read_any_scheme(body)
}

// A name such as "re:Invent" has this form too, so it has to fill the last column or the whole row.
fn read_any_scheme(body: Str) -> (Text, Text)? {
  var columns = columns_of(body)
  last = try columns.pop()
  [word] = unicode.words(last) else return none
  (scheme, some(rest)) = word.cut(':') else return none
  is_scheme = word[0] is 'a'..='z' | 'A'..='Z' and scheme.bytes.all(byte => scheme_bytes.has(byte))
  if is_scheme and not rest.is_empty() { (columns.join(" | "), word) } else { none }
}

// A title may mention an address too, so the last one on the row counts.
fn read_words(body: Str, form: Form) -> (Text, Text)? {
  words = unicode.words(body).map(word => Text(from_scheme(without_title(word))))
  word = try words.last_where(it => form_of(cut_address(it, it).0) == form)
  (before, _) = body.cut_last_text(word)
  (address, after) = cut_address(word, body[before.size..])
  (title_around(before, after), address)
}

// Cuts `text`, which starts with `word`, into an address and what follows it. Angles and quotes can
// hold an address with spaces, but parentheses are likelier to hold a remark.
fn cut_address(word: Str, text: Str) -> (Str, Str) {
  after_word = text[word.size..]
  if unwrapped(word) != word { return (unwrapped(word), after_word) }
  for (opening, closing) in wrappers {
    inside = word.strip_prefix(opening) else continue
    end = if opening == "(" { first_unopened(inside, '(', ')') } else { text[1..].find(closing[0]) }
    return if end is some(at) { (text[1..at + 1], text[at + 2..]) } else { (inside, after_word) }
  }

  (word, after_word)
}

// Leaves out what can't be part of a scheme, as in "soup—https://…", but keeps an opening mark.
fn from_scheme(word: Str) -> Str {
  (start, some(_)) = word.cut_text("://") else return word
  stuck = start.trim_end_chars(scheme_bytes)
  if stuck.has(':') or stuck.cut_in(path_marks).1 is not none { return word }
  is_opened = wrappers.any(((opening, _)) => stuck.ends_with(opening))
  word[stuck.size - if is_opened { 1 } else { 0 }..]
}

// The end of a title may be stuck to its address, as in "soup,https://…". But in
// "a.com?n=1,https://…" the address began before the comma.
fn without_title(word: Str) -> Str {
  (start, some(_)) = word.cut_text("://") else return word
  mark = start.bytes.find_last_where(byte => byte is ',' | '|' | ']') else return word
  (site, path) = start[..mark].cut_in(path_marks)
  is_address =
    has_bare_scheme(unwrapped(word)) or (path is not none and (site.has('.') or site.has(':')))
  if is_address { word } else { word[mark + 1..] }
}

// A row that would be misread is written as ["title", "address"], or ["name"] for a folder.
fn read_quoted(row: Str) -> (Text, Text?)? {
  if not row.starts_with(`["`) { return none }
  match try json.try_decode<List<Text>>(row) {
    [name] => (name, none)
    [title, address] => (title, address)
    else => none
  }
}

// Reads [title](address "tooltip"). Whatever follows the link is kept in its title.
fn read_markdown(body: Str) -> (Text, Text)? {
  (title, rest) = try cut_markdown_title(try body.strip_prefix("["))
  (target, note) = try cut_markdown_target(rest)
  address = unwrapped(without_tooltip(target))
  if address.is_empty() or (not note.is_empty() and not starts_as_address(address)) { return none }
  (if note.is_empty() { Text(title) } else { title_around(title, note) }, address)
}

// An address may have "](" in it too, and a title may have a bracket with no partner.
fn cut_markdown_title(inside: Str) -> (Str, Str)? {
  ends = positions_of("](", inside)
  end = if first_unopened(inside, '[', ']') is some(at) and ends.has(at) {
    at
  } else {
    try ends.first_where(it => starts_as_address(inside[it + 2..].trim_prefix("<")))
  }

  (inside[..end], inside[end + 2..])
}

fn cut_markdown_target(rest: Str) -> (Str, Str)? {
  if first_unopened(rest, '(', ')') is some(end) {
    note = rest[end + 1..]
    is_cut_short = note.ends_with(")") and first_unopened(note, '(', ')') is not none
    if not is_cut_short { return (rest[..end], note) }
  }

  (try rest.strip_suffix(")"), "")
}

fn first_unopened(text: Str, opening: u8, closing: u8) -> Int? {
  var depth = 0
  for at, byte in text.bytes {
    if byte == opening { depth += 1 }
    if byte == closing { depth -= 1 }
    if depth < 0 { return at }
  }

  none
}

// A script may well end with a string of its own.
fn without_tooltip(target: Str) -> Str {
  if is_code(target) { return target }
  unclosed = target.strip_suffix(`"`) else return target
  (address, some(tooltip)) = unclosed.cut_last_text(` "`) else return target
  if tooltip.replace(`\"`, "").has('"') { target } else { address }
}

fn starts_as_address(text: Str) -> Bool {
  is_code(text) or Form.all.any(form => starts_as(form, text))
}

// Code and the names of files often have spaces in them, so these run to the end of the row. In
// "Big data: a primer", the space shows that nothing starts there.
fn open_ended_starts(body: Str) -> List<Int> {
  var starts = List<Int>()
  for scheme in open_ended_schemes {
    for start in positions_of(scheme, body) {
      (before, rest) = (body[..start], body[start + scheme.size..])
      starts_a_word = before.is_empty() or before.trim_end() != before
      allows_space = ends_a_column(before) and scheme != "file://"
      is_prose = rest.is_empty() or (rest.trim_start() != rest and not allows_space)
      if starts_a_word and not is_prose { starts.push(start) }
    }
  }

  starts.sorted()
}

fn starts_a_column(body: Str, start: Int) -> Bool {
  (_, some(rest)) = body[start..].cut(':') else return false
  ends_a_column(body[..start]) and rest.trim_start() == rest
}

fn ends_a_column(text: Str) -> Bool { text.trim_end().ends_with("|") or text.ends_with("\t") }

fn read_to_end(body: Str, start: Int?) -> (Text, Text)? {
  at = try start
  (title_around(body[..at], ""), Text(body[at..]))
}

fn positions_of(part: Str, text: Str) -> List<Int> {
  var positions = List<Int>(), rest = text
  while rest.cut_text(part).1 is some(after) {
    positions.push(text.size - after.size - part.size)
    rest = after
  }

  positions
}

// An address that has a column to itself keeps any spaces in it. Cutting two addresses short could
// make them look like one.
fn read_columns(body: Str, form: Form) -> (Text, Text)? {
  var columns = columns_of(body)
  if columns.size < 2 { return none }
  address = columns.remove(try columns.find_last_where(it => starts_as(form, unwrapped(it))))
  (columns.join(" | "), unwrapped(address))
}

fn columns_of(body: Str) -> List<Text> {
  barred = " {body.replace("\t", " | ")} "
  barred.split_text(" | ").map(it => Text(it.trim())).filter(it => not it.is_empty())
}

// A site's name has no spaces, so "Amazon.com gift cards" is a title.
fn starts_as(form: Form, text: Str) -> Bool {
  (word, rest) = text.cut(' ')
  if form_of(word) != form { return false }
  match form {
    :full => word.cut_text("://").0.bytes.all(byte => scheme_bytes.has(byte))
      or has_bare_scheme(word)
      or is_bare_site(word)
      or is_unlisted_page(word)
    :bare_scheme | :bare_page | :unlisted_page => true
    :bare_site | :unlisted_site => rest is none
  }
}

fn without_bullet(row: Str) -> Str {
  for bullet in bullets {
    if row.strip_prefix(bullet) is some(rest) { return unicode.trim(rest) }
  }

  row
}

fn unwrapped(word: Str) -> Str {
  for (opening, closing) in wrappers {
    if word.strip_prefix(opening)?.strip_suffix(closing) is some(inside) { return inside }
  }

  word
}

fn form_of(word: Str) -> Form? {
  if has_site_after_scheme(word) { return :full }
  if has_bare_scheme(word) { return :bare_scheme }
  if is_bare_site(word) {
    return if has_path(word) { :bare_page } else { :bare_site }
  }

  if is_unlisted_page(word) { return :unlisted_page }

  // With a capital, as in "Node.js", it's likelier a name.
  if starts_with_site(word) and word == word.lower_ascii() { :unlisted_site } else { none }
}

// A title such as "Why https://?" only names a scheme.
fn has_site_after_scheme(word: Str) -> Bool {
  (_, some(rest)) = word.cut_text("://") else return false
  not rest.trim_chars(punctuation).is_empty()
}

fn has_bare_scheme(word: Str) -> Bool {
  bare_schemes.any(scheme => word.starts_with(scheme) and word != scheme)
}

fn is_bare_site(word: Str) -> Bool {
  (site, _) = word.cut_in(path_marks)
  site.starts_with("www.") or site_endings.any(ending => site.ends_with(ending) and site != ending)
}

fn is_unlisted_page(word: Str) -> Bool {
  (has_path(word) and starts_with_site(word))
    or has_bare_scheme(word.lower_ascii())
    or (is_code(word) and word.cut(':').1 != "")
}

fn has_path(word: Str) -> Bool { word.cut_in(path_marks).1 is not none }

// Joins the words on each side of an address, without the marks that set them off from it.
fn title_around(before: Str, after: Str) -> Text {
  var start = unicode.trim(before), end = unicode.trim(after)
  if separators.first_where(mark => start.ends_with(mark)) is some(mark) {
    start = start.trim_suffix(mark)
  }

  if separators.first_where(mark => end.starts_with(mark.trim())) is some(mark) {
    end = end.trim_prefix(mark.trim())
  }

  "{unicode.trim(start)} {unicode.trim(end)}".trim()
}
