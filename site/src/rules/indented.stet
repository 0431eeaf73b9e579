// Reads and writes the indented list that people paste. The files in rows/ deal with each row.
import unicode
import ./lines { Line }
import ./rows/reading { read_row }
import ./rows/writing { write_row }

const tab_width = 4

pub fn read(text: Str) -> List<Line> {
  rows = text.replace("\r", "\n").lines().filter(row => not row.is_blank())
  var lines = List<Line>()
  for at, row in rows {
    indent = indent_of(row)
    has_children = rows.get(at + 1) is some(next) and indent_of(next) > indent
    (title, address) = read_row(unicode.trim(row), has_children)
    lines.push(Line { indent, title, address })
  }

  lines
}

// Writes a list that `read` gives back exactly, however odd its titles and addresses are.
pub fn write(lines: [Line]) -> Text {
  lines.map(line => "{"  ".repeat(line.indent)}{write_row(line)}\n").join("")
}

fn indent_of(row: Str) -> Int {
  var width = 0
  for character in row.chars {
    match character {
      '\t' => width += tab_width - width % tab_width
      _ if character.is_space() => width += 1
      else => break
    }
  }

  width
}
