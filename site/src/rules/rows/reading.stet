// Reads one row of a list, and decides which address wins if it has several.
import json
import unicode
import ./columns { read_any_scheme, read_columns }
import ./markdown { read_markdown }
import ./open_ended { open_ended_starts, read_to_end, starts_a_column }
import ./prose { read_words }

const bullets: List<Text> = ["- ", "* ", "+ ", "• "]

// Returns a row's title, and its address unless it's a folder.
pub fn read_row(row: Str, has_children: Bool) -> (Text, Text?) {
  if read_quoted(row) is some(found) { return found }
  body = without_bullet(row)
  if (read_markdown(body) else read_sure_address(body)) is some((title, address)) {
    return (title, address)
  }

  // A name such as "Amazon.com" or "reddit.com/r/bread" is a folder if it has lines under it.
  if not has_children and read_likely_address(body) is some((title, address)) {
    return (title, address)
  }

  (body, none)
}

// This and the next function are the order in which addresses win.
fn read_sure_address(body: Str) -> (Text, Text)? {
  starts = open_ended_starts(body)

  // A script or a file that starts a later column may have bars of its own, so it goes first.
  read_to_end(body, starts.first_where(start => starts_a_column(body, start)))
    else read_columns(body, :full)
    else read_to_end(body, starts.first())
    else read_words(body, :full)
    else read_columns(body, :bare_scheme)
    else read_words(body, :bare_scheme)
    else read_columns(body, :bare_page)
}

fn read_likely_address(body: Str) -> (Text, Text)? {
  // A page that has its own column comes before one that's mentioned, whatever their endings.
  read_columns(body, :unlisted_page)
    else read_words(body, :bare_page)
    else read_words(body, :unlisted_page)
    else read_columns(body, :bare_site)
    else read_words(body, :bare_site)
    else read_columns(body, :unlisted_site)
    else read_words(body, :unlisted_site)
    else read_any_scheme(body)
}

// A row that would be misread is written as ["title", "address"], or ["name"] for a folder.
fn read_quoted(row: Str) -> (Text, Text?)? {
  if not row.starts_with(`["`) { return none }
  match try json.try_decode<List<Text>>(row) {
    [name] => (name, none)
    [title, address] => (title, address)
    else => none
  }
}

fn without_bullet(row: Str) -> Str {
  for bullet in bullets {
    if row.strip_prefix(bullet) is some(rest) { return unicode.trim(rest) }
  }

  row
}
