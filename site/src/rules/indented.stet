// Reads and writes the indented list that people paste.
import json
import unicode
import ./lines { Line }

const tab_width = 4
const bullets: List<Text> = ["- ", "* ", "+ ", "• "]
const separators: List<Text> = ["|", " -", " –", " —", ":", ","]
const bare_schemes: List<Text> = ["about:", "magnet:", "mailto:", "place:", "tel:"]
const open_ended_schemes: List<Text> = ["javascript:", "data:", "file://"]
const site_endings: List<Text> = [".com", ".org", ".net", ".edu", ".gov", ".io", ".dev", ".co.uk"]

pub fn read(text: Str) -> List<Line> {
  rows = text.lines().filter(row => not row.is_blank())
  var lines = List<Line>()
  for at, row in rows {
    indent = indent_of(row)
    has_children = rows.get(at + 1) is some(next) and indent_of(next) > indent
    (title, address) = read_row(unicode.trim(row), has_children)
    lines.push(Line { indent, title, address })
  }

  lines
}

// Writes a list that `read` gives back exactly, however odd its titles and addresses are.
pub fn write(lines: [Line]) -> Text {
  lines.map(line => "{"  ".repeat(line.indent)}{write_row(line)}\n").join("")
}

fn write_row(line: Line) -> Text {
  fields: List<Text> = if line.address is some(address) {
    [line.title, address]
  } else {
    [line.title]
  }

  plain = fields.filter(field => not field.is_empty()).join(" | ")
  is_clear = not plain.is_blank()
    and not plain.has_controls()
    and unicode.trim(plain) == plain
    and read_row(plain, false) == (line.title, line.address)
  if is_clear { plain } else { json.encode(fields) }
}

fn indent_of(row: Str) -> Int {
  var width = 0
  for character in row.chars {
    match character {
      '\t' => width += tab_width - width % tab_width
      ' ' | '\u{a0}' | '\u{3000}' => width += 1
      else => break
    }
  }

  width
}

// Returns a row's title, and its address unless it's a folder.
fn read_row(row: Str, has_children: Bool) -> (Text, Text?) {
  if read_quoted(row) is some(found) { return found }
  body = without_bullet(row)
  if read_markdown(body) is some((title, address)) { return (title, address) }
  if read_open_ended(body) is some((title, address)) { return (title, address) }
  if read_columns(body) is some((title, address)) { return (title, address) }

  // A name such as "Amazon.com" is a folder if it has lines under it.
  word = find_address(body, not has_children) else return (body, none)
  (before, after) = body.cut_last_text(word)
  (title_around(before, after else ""), unwrapped(word))
}

// A title may mention an address too, so the last one on the row counts.
fn find_address(body: Str, allows_bare_site: Bool) -> Text? {
  words = unicode.words(body)
  if words.last_where(word => has_scheme(unwrapped(word))) is some(word) {
    return without_title(word)
  }

  if not allows_bare_site { return none }
  Text(try words.last_where(word => is_bare_site(unwrapped(word))))
}

// The end of a title may be stuck to its address, as in "soup,https://…".
fn without_title(word: Str) -> Str {
  (start, some(_)) = word.cut_text("://") else return word
  if start.has('/') { return word }
  mark = start.bytes.find_last_where(byte => byte is ',' | '|' | ']') else return word
  word[mark + 1..]
}

// A row that would be misread is written as ["title", "address"], or ["name"] for a folder.
fn read_quoted(row: Str) -> (Text, Text?)? {
  if not row.starts_with(`["`) { return none }
  match try json.try_decode<List<Text>>(row) {
    [name] => (name, none)
    [title, address] => (title, address)
    else => none
  }
}

fn read_markdown(body: Str) -> (Text, Text)? {
  inside = try (try body.strip_prefix("[")).strip_suffix(")")
  (title, some(target)) = inside.cut_last_text("](") else return none
  (address, _) = target.cut_text(` "`)
  if address.is_empty() or address.contains(") (") { return none }
  (title, address)
}

// Code and the names of files often have spaces in them, so these run to the end of the row.
fn read_open_ended(body: Str) -> (Text, Text)? {
  found = open_ended_schemes.filter_map(scheme => {
    (before, some(rest)) = body.cut_text(scheme) else return none
    starts_a_word = before.is_empty() or before.trim_end() != before
    is_prose = rest.is_empty() or (rest.starts_with(" ") and not before.ends_with("| "))
    if starts_a_word and not is_prose { some(before.size) } else { none }
  })

  start = try found.min()
  (title_around(body[..start], ""), body[start..])
}

// An address that has a column to itself keeps any spaces in it. Cutting two addresses short could
// make them look like one.
fn read_columns(body: Str) -> (Text, Text)? {
  barred = body.replace("\t", " | ")
  var columns = barred.split_text(" | ").map(it => Text(it.trim())).filter(it => not it.is_empty())
  if columns.size < 2 { return none }
  position = try columns.find_last_where(column => column.contains("://"))
  address = columns.remove(position)
  (scheme, _) = address.cut_text("://")
  if not scheme.bytes.all(byte => byte is 'a'..='z') { return none }
  (columns.join(" | "), address)
}

fn without_bullet(row: Str) -> Str {
  for bullet in bullets {
    if row.strip_prefix(bullet) is some(rest) { return unicode.trim(rest) }
  }

  row
}

fn unwrapped(word: Str) -> Str {
  for (opening, closing) in [("<", ">"), ("(", ")"), (`"`, `"`)] {
    if word.strip_prefix(opening)?.strip_suffix(closing) is some(inside) { return inside }
  }

  word
}

fn has_scheme(word: Str) -> Bool {
  word.contains("://") or bare_schemes.any(scheme => word.starts_with(scheme) and word != scheme)
}

fn is_bare_site(word: Str) -> Bool {
  (site, _) = word.cut_in(ascii_set("/?#"))
  site.starts_with("www.") or site_endings.any(ending => site.ends_with(ending) and site != ending)
}

// Joins the words on each side of an address, without the marks that set them off from it.
fn title_around(before: Str, after: Str) -> Text {
  var start = unicode.trim(before), end = unicode.trim(after)
  if separators.first_where(mark => start.ends_with(mark)) is some(mark) {
    start = start.trim_suffix(mark)
  }

  if separators.first_where(mark => end.starts_with(mark.trim())) is some(mark) {
    end = end.trim_prefix(mark.trim())
  }

  "{unicode.trim(start)} {unicode.trim(end)}".trim()
}
