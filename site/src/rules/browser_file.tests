import sim
import ./lines { flatten, nest }

const exported = """
  <!DOCTYPE NETSCAPE-Bookmark-file-1>
  <!-- This is an automatically generated file. -->
  <TITLE>Bookmarks</TITLE>
  <H1>Bookmarks</H1>
  <DL><p>
    <DT><H3 ADD_DATE="1" PERSONAL_TOOLBAR_FOLDER="true">Bookmarks bar</H3>
    <DL><p>
      <DT><H3>Empty</H3>
      <DL><p></DL><p>
      <DT><A HREF="https://a.com/?x=1&copy=2&amp;y=3" ICON="data:,">Mac &amp; cheese</A>
      <DD>A note
    </DL><p>
    <DT><A HREF="https://b.com"></A>
  </DL><p>
  """

expect as_list("<https://a.com>") == "<https://a.com>"

expect as_list(exported)
  == "Bookmarks bar\n  Empty\n  Mac & cheese | https://a.com/?x=1&copy=2&y=3\nhttps://b.com\n"

expect read("<DL><DT><H3>\n  Soups\n</H3></DL>") == [Line { indent: 0, title: "Soups" }]

test "markup in a title or an address is written as text, and read back" {
  odd = `</A><script>"&amp;" é`
  lines: List<Line> = [
    Line { indent: 0, title: odd },
    Line { indent: 1, title: odd, address: odd },
    Line { indent: 0, title: "", address: "https://a.com" },
  ]
  expect read(write(nest(lines, 1))) == lines
}

test "a list isn't a browser's file just because its first title is a tag" {
  tag = each("<!DOCTYPE html>", "<html>", "<meta>", "<dl>")
  list = "{tag}: HTML reference | https://a.com\nSoup | https://b.com"
  expect as_list(list) == list
  expect as_list("\u{feff} {tag}<A HREF=x>Soup</A>") == "[\"Soup\",\"x\"]\n"
  expect as_list("{tag}<DL></DL>") == ""
}

fn odd_text() -> Text {
  scraps = [
    "é",
    " ",
    "\t",
    "\n",
    " | ",
    "- ",
    "[",
    "](",
    ")",
    `"`,
    `["`,
    "'",
    "<A>",
    "<dl></dl>",
    "&",
    "&amp;",
    "&copy=1",
    "https://a.com",
    "b.com",
    "/",
    "data:x",
    "tel:1",
  ]
  List.filled_by(Sim.below(5), _ => Text(sim.one_of(scraps))).join("")
}

test "any outline comes back from either download" (rows: List<Bool>) {
  var lines = List<Line>(), deepest = 0
  for is_folder in rows {
    indent = deepest - Sim.below(deepest + 1)
    address: Text? = if is_folder { none } else { odd_text() }
    lines.push(Line { indent, title: odd_text().trim(), address })
    deepest = if is_folder { min(indent + 1, 5) } else { indent }
  }

  top = nest(lines, 1)
  for_browser = lines.map(line => Line { ..line, address: line.address.map(it => with_scheme(it)) })
  expect read(write(top)) == for_browser
  expect nest(indented.read(as_list(write(top))), 1) == nest(for_browser, 1)
  expect nest(indented.read(as_list(indented.write(flatten(top)))), 1) == top
}

const chrome_file = """
  <!DOCTYPE NETSCAPE-Bookmark-file-1>
  <!-- This is an automatically generated file.
       It will be read and overwritten.
       DO NOT EDIT! -->
  <TITLE>Bookmarks</TITLE>
  <DL><p>
      <DT><H3>Chrome</H3>
      <DL><p>
          <DT><A HREF="https://a.com/1">Rye</A>
      </DL><p>
  </DL><p>
  """

const firefox_file = """
  <!DOCTYPE NETSCAPE-Bookmark-file-1>
  <meta http-equiv="Content-Security-Policy"
        content="default-src 'self'; img-src data: *"></meta>
  <H1>Bookmarks Menu</H1>

  <DL><p>
      <DT><A HREF="javascript:write('</html>')" ICON_URI="https://a.com/favicon.ico">Leek</A>
      <DD>A note
  from https://b.com
      <HR>    <DT><A HREF="https://a.com/3">Pie</A>
  </DL>
  """

const safari_file = """
  <!DOCTYPE NETSCAPE-Bookmark-file-1>
  \t<HTML>
  \t<DT><H3 FOLDED>Safari</H3>
  \t<DL><p>
  \t</DL><p>
  \t<DT><A HREF="https://a.com/4">Jam</A>
  </HTML>
  """

// Something that may be pasted, and the rows that it stands for.
fn drawn_paste() -> (Text, Text) {
  rows: List<Text> = [
    "Soups",
    "  Leek | https://b.com",
    "<https://b.com>",
    "<meta> element <https://b.com>",
    "<!DOCTYPE html> explained | https://b.com",
    "<dl> and </dl> | https://b.com",
    "Link | javascript:write('<html><a href=x>y</a>')",
    "Page | data:text/html,<a href=x>y</a></html>",
  ]
  files: List<(Text, Text)> = [
    (chrome_file, "Chrome\n  Rye | https://a.com/1"),
    ("\u{feff}{chrome_file.replace("\n", "\r\n")}", "Chrome\n  Rye | https://a.com/1"),
    (chrome_file.cut_text("</DL>").0, "Chrome\n  Rye | https://a.com/1"),
    (firefox_file, "Leek | javascript:write('</html>')\nPie | https://a.com/3"),
    (safari_file, "Safari\nJam | https://a.com/4"),
  ]
  sim.one_of(rows.map(row => (row, row)) + files)
}

test "rows and files can be pasted together, in any order" (gaps: List<Bool>) {
  var pasted = "", expected = ""
  for has_gap in gaps {
    (text, rows) = drawn_paste()
    pasted.add(if has_gap { "{text}\n\n" } else { "{text}\n" })
    expected.add("{rows}\n")
  }

  expect indented.read(as_list(pasted)) == indented.read(expected)
}

test "a browser is given a scheme for an address that was pasted without one" {
  file = write(nest(indented.read("Soup | www.a.com/soup"), 1))
  expect file.contains(`<A HREF="http://www.a.com/soup">Soup</A>`)
}

const whole_escapes: List<(Text, Text)> = [
  ("&amp;", "&"),
  ("&AMP;", "&"),
  ("&quot;", `"`),
  ("&copy;", "©"),
  ("&notin;", "∉"),
  ("&#39;", "'"),
  ("&#x26;", "&"),
  ("&amp;amp;", "&amp;"),
  ("&#38;#38;", "&#38;"),
  ("&amp;reg", "&reg"),
]

// None of these ends in a way that the next piece could make a whole escape of.
const plain_pieces: List<Text> = [
  "&", "&&", "&#", "&#38", "&#x26", "&amp", "&lt", "&reg", "&copy", "&sect", "&not", "&notit;",
  "&nothing;", "&#38x;", "&#;", "&;", "&é", "_id", "=1", "=;", "-", "/", " ", "\r\n", ">", "%26",
  "é",
]

expect as_list("<DL>\n<A HREF='https://a.com/\r\n&reg'></A>\n</DL>")
  == "[\"\",\"https://a.com/\\r\\n&reg\"]\n"

test "an address arrives as written, apart from its whole escapes" (are_escapes: List<Bool>) {
  var written = "https://a.com/?a=1", address = "https://a.com/?a=1"
  for is_escape in are_escapes {
    plain = sim.one_of(plain_pieces)
    (piece, meaning) = if is_escape { sim.one_of(whole_escapes) } else { (plain, plain) }
    written.add(piece)
    address.add(meaning)
  }

  tag = sim.one_of([
    `<A HREF="$">`,
    `<a ICON="&reg" href='$' HREF="other">`,
    `</><A TITLE='HREF="other"' Href = "$"/>`,
  ])
  file = "\u{feff}<DL><p>\n<DT>{tag.replace("$", written)}&reg_id &amp;amp;</A>\n</DL><p>"
  expect indented.read(as_list(file)) == [Line { indent: 0, title: "®_id &amp;", address }]
}
