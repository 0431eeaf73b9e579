// Reads and writes the HTML file in which browsers export and import their bookmarks.
import html
import unicode
import html/scan
import ./address { starts_with_site }
import ./indented
import ./lines { Line }
import ./outline { Folder }
import ./rows/writing { is_in_angles }

const opening = """
  <!DOCTYPE NETSCAPE-Bookmark-file-1>
  <META HTTP-EQUIV="Content-Type" CONTENT="text/html; charset=UTF-8">
  <TITLE>Bookmarks</TITLE>
  <H1>Bookmarks</H1>
  """

// Turns each browser's file in a paste into rows of a list, and leaves the other rows as they are.
pub fn as_list(text: Str) -> Text {
  rows = text.split_inclusive('\n')
  var list = "", start = 0
  while start < rows.size {
    end = start + if starts_a_file(rows[start]) { rows_in_file(rows[start..]) } else { 1 }
    part = rows[start..end].join("")
    is_file = starts_a_file(rows[start]) and has_entries(part)
    list.add(if is_file { indented.write(read(part)) } else { part })
    start = end
  }

  list
}

fn starts_a_file(row: Str) -> Bool {
  ["<!doctype", "<html", "<meta", "<dl>"].any(tag => starts_with_tag(row, tag)) and is_markup(row)
}

fn starts_with_tag(row: Str, tag: Str) -> Bool {
  unicode.trim(row).first_bytes(tag.size).equals_no_case_ascii(tag)
}

// A row of a list may start with a tag too, as in "<meta> element <https://a.com>".
fn is_markup(row: Str) -> Bool {
  is_in_angles(row)
    and not html.tokens(row)
      .any(it => it is :start(tag) and (tag.name.has(':') or tag.name.has('.')))
}

fn has_entries(part: Str) -> Bool {
  lower = part.lower_ascii()
  lower.contains("</a>") or lower.contains("</dl>")
}

// A file has notes and comments between its tags, so only a plain row that comes after its lists
// are closed shows that it's over. One that was cut short ends at its last row of markup.
fn rows_in_file(rows: [Str]) -> Int {
  var count = 1, opened = 0, closed = 0
  for at, row in rows {
    if at > 0 and starts_with_tag(row, "<!doctype") { break }
    if is_markup(row) {
      count = at + 1
    } else if 0 < opened <= closed and not row.is_blank() {
      break
    }

    for token in html.tokenizer(row) {
      if token is :start(tag) and tag.name is "dl" | "html" { opened += 1 }
      if token is :end("dl" | "html") { closed += 1 }
    }
  }

  count
}

fn read(text: Str) -> List<Line> {
  var lines = List<Line>(), indent = 0, is_in_title = false, tokens = html.tokenizer(text)
  loop {
    start = tokens.position
    token = tokens.next() else break
    match token {
      :start(tag) if tag.name == "dl" => indent += 1
      :end(name) if name == "dl" => indent = max(indent - 1, 0)
      :start(tag) if tag.name == "h3" or (tag.name == "a" and tag.get("href") is not none) => {
        lines.push(Line { indent, title: "", address: address_in(text[start..tokens.position]) })
        is_in_title = true
      }
      :end(name) if name == "h3" or name == "a" => is_in_title = false
      :text(words) if is_in_title => lines[lines.size - 1].title.add(words)
      else => {}
    }
  }

  // Most browsers wrap everything in one list, which needn't be indented.
  margin = lines.map(line => line.indent).min() else 0
  lines.map(line => Line { ..line, indent: line.indent - margin, title: line.title.trim() })
}

// Browsers write a bare "&" in an address, and the tokenizer would read the "&reg" of "&reg_id=12"
// as "®". So the address is taken from the tag's own text.
fn address_in(tag: Str) -> Text? {
  name_start =
    tag.bytes.find_where(byte => byte is 'a'..='z' | 'A'..='Z') else panic("a tag has a name")
  var attributes = List<scan.Attribute>()
  _ = scan.tag(tag, name_start, edit attributes) else panic("the tokenizer has read this tag")
  href =
    try attributes.first_where(it => tag[it.name_start..it.name_end].equals_no_case_ascii("href"))
  with_whole_escapes_read(tag[href.value_start..href.value_end])
}

fn with_whole_escapes_read(written: Str) -> Text {
  (start, some(rest)) = written.cut('&') else return written
  var address = Text(start)
  for part in rest.split('&') {
    address.add(match html.parse_reference(part, true) {
      some((meaning, size)) if part[size - 1] == ';' => "{meaning}{part[size..]}"
      else => "&{part}"
    })
  }

  address
}

pub fn write(top: Folder) -> Text { "{opening}\n{write_folder(top, "")}" }

fn write_folder(folder: Folder, margin: Str) -> Text {
  inner = "{margin}    "
  var text = "{margin}<DL><p>\n"
  for item in folder.items {
    text.add(match item {
      :bookmark(it) =>
        "{inner}<DT><A HREF=\"{escaped(with_scheme(it.address))}\">{escaped(it.title)}</A>\n"
      :folder(it) => "{inner}<DT><H3>{escaped(it.name)}</H3>\n{write_folder(it, inner)}"
    })
  }

  "{text}{margin}</DL><p>\n"
}

// A browser takes "a.com/soup" for a relative path. Not every site has https, and those that do
// send visitors on to it.
fn with_scheme(address: Str) -> Text {
  if starts_with_site(address) { "http://{address}" } else { address }
}

fn escaped(text: Str) -> Text {
  text.replace("&", "&amp;").replace("<", "&lt;").replace(">", "&gt;").replace(`"`, "&quot;")
}
