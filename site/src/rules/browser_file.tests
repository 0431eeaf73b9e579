import ./indented
import ./lines { nest }

const exported = """
  <!DOCTYPE NETSCAPE-Bookmark-file-1>
  <!-- This is an automatically generated file. -->
  <TITLE>Bookmarks</TITLE>
  <H1>Bookmarks</H1>
  <DL><p>
    <DT><H3 ADD_DATE="1" PERSONAL_TOOLBAR_FOLDER="true">Bookmarks bar</H3>
    <DL><p>
      <DT><H3>Empty</H3>
      <DL><p></DL><p>
      <DT><A HREF="https://a.com/?x=1&copy=2&amp;y=3" ICON="data:,">Mac &amp; cheese</A>
      <DD>A note
    </DL><p>
    <DT><A HREF="https://b.com"></A>
  </DL><p>
  """

expect is_browser_file(exported) and not is_browser_file("<https://a.com>")

expect indented.write(read(exported))
  == "Bookmarks bar\n  Empty\n  Mac & cheese | https://a.com/?x=1&copy=2&y=3\nhttps://b.com\n"

test "markup in a title or an address is written as text, and read back" {
  odd = `</A><script>"&amp;" é`
  lines: List<Line> = [
    Line { indent: 0, title: odd },
    Line { indent: 1, title: odd, address: odd },
    Line { indent: 0, title: "", address: "https://a.com" },
  ]
  expect read(write(nest(lines, 1))) == lines
}
