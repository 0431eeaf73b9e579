// Writes one row of a list, so that it's read back exactly.
import json
import unicode
import ../lines { Line }
import ./reading { read_row }

pub fn write_row(line: Line) -> Text {
  fields: List<Text> = if line.address is some(address) {
    [line.title, address]
  } else {
    [line.title]
  }

  plain = fields.filter(field => not field.is_empty()).join(" | ")
  is_clear = not plain.is_blank()
    and not plain.has_controls()
    and unicode.trim(plain) == plain
    and not is_in_angles(plain)
    and read_row(plain, false) == (line.title, line.address)
  if is_clear { plain } else { json.encode(fields) }
}

// Only such a row can be taken for part of a browser's file.
pub fn is_in_angles(row: Str) -> Bool {
  bare = unicode.trim(row)
  bare.starts_with("<") and bare.ends_with(">")
}
