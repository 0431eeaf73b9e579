// Reads and writes the HTML file in which browsers export and import their bookmarks.
import html
import ./indented
import ./lines { Line }
import ./outline { Folder }

const opening = """
  <!DOCTYPE NETSCAPE-Bookmark-file-1>
  <META HTTP-EQUIV="Content-Type" CONTENT="text/html; charset=UTF-8">
  <TITLE>Bookmarks</TITLE>
  <H1>Bookmarks</H1>
  """

pub fn as_list(text: Str) -> Text {
  if is_browser_file(text) { indented.write(read(text)) } else { text }
}

fn is_browser_file(text: Str) -> Bool {
  start = text.trim_prefix("\u{feff}").trim_start().first_bytes(20).lower_ascii()
  if not ["<!doctype", "<html", "<meta", "<dl>"].any(tag => start.starts_with(tag)) { return false }

  // A plain list may start with a title such as "<meta>: The metadata element".
  whole = text.lower_ascii()
  whole.contains("</a>") or whole.contains("</dl>")
}

pub fn read(text: Str) -> List<Line> {
  var lines = List<Line>(), indent = 0, is_in_title = false
  for token in html.tokenizer(text) {
    match token {
      :start(tag) if tag.name == "dl" => indent += 1
      :end(name) if name == "dl" => indent = max(indent - 1, 0)
      :start(tag) if tag.name == "h3" or (tag.name == "a" and tag.get("href") is not none) => {
        lines.push(Line { indent, title: "", address: tag.get("href") })
        is_in_title = true
      }
      :end(name) if name == "h3" or name == "a" => is_in_title = false
      :text(words) if is_in_title => lines[lines.size - 1].title.add(words)
      else => {}
    }
  }

  // Most browsers wrap everything in one list, which needn't be indented.
  margin = lines.map(line => line.indent).min() else 0
  lines.map(line => Line { ..line, indent: line.indent - margin, title: line.title.trim() })
}

pub fn write(top: Folder) -> Text { "{opening}\n{write_folder(top, "")}" }

fn write_folder(folder: Folder, margin: Str) -> Text {
  inner = "{margin}    "
  var text = "{margin}<DL><p>\n"
  for item in folder.items {
    text.add(match item {
      :bookmark(it) => "{inner}<DT><A HREF=\"{escaped(it.address)}\">{escaped(it.title)}</A>\n"
      :folder(it) => "{inner}<DT><H3>{escaped(it.name)}</H3>\n{write_folder(it, inner)}"
    })
  }

  "{text}{margin}</DL><p>\n"
}

fn escaped(text: Str) -> Text {
  text.replace("&", "&amp;").replace("<", "&lt;").replace(">", "&gt;").replace(`"`, "&quot;")
}
