// Finds and removes the marks that set an address off from its title.
import unicode

const separators: List<Text> = ["|", " -", " –", " —", ":", ","]
pub const wrappers: List<(Text, Text)> = [("<", ">"), ("(", ")"), (`"`, `"`)]

pub fn unwrapped(word: Str) -> Str {
  for (opening, closing) in wrappers {
    if word.strip_prefix(opening)?.strip_suffix(closing) is some(inside) { return inside }
  }

  word
}

// Joins the words on each side of an address, without the marks that set them off from it.
pub fn title_around(before: Str, after: Str) -> Text {
  var start = unicode.trim(before), end = unicode.trim(after)
  if separators.first_where(mark => start.ends_with(mark)) is some(mark) {
    start = start.trim_suffix(mark)
  }

  if separators.first_where(mark => end.starts_with(mark.trim())) is some(mark) {
    end = end.trim_prefix(mark.trim())
  }

  "{unicode.trim(start)} {unicode.trim(end)}".trim()
}

pub fn first_unopened(text: Str, opening: u8, closing: u8) -> Int? {
  var depth = 0
  for at, byte in text.bytes {
    if byte == opening { depth += 1 }
    if byte == closing { depth -= 1 }
    if depth < 0 { return at }
  }

  none
}

pub fn positions_of(part: Str, text: Str) -> List<Int> {
  var positions = List<Int>(), rest = text
  while rest.cut_text(part).1 is some(after) {
    positions.push(text.size - after.size - part.size)
    rest = after
  }

  positions
}
