// Finds a script, a document or a file, whose address runs to the end of its row.
import ./marks { positions_of, title_around }

const open_ended_schemes: List<Text> = ["javascript:", "data:", "file://"]

// Code and the names of files often have spaces in them, so these run to the end of the row. In
// "Big data: a primer", the space shows that nothing starts there.
pub fn open_ended_starts(body: Str) -> List<Int> {
  var starts = List<Int>()
  for scheme in open_ended_schemes {
    for start in positions_of(scheme, body) {
      (before, rest) = (body[..start], body[start + scheme.size..])
      starts_a_word = before.is_empty() or before.trim_end() != before
      allows_space = ends_a_column(before) and scheme != "file://"
      is_prose = rest.is_empty() or (rest.trim_start() != rest and not allows_space)
      if starts_a_word and not is_prose { starts.push(start) }
    }
  }

  starts.sorted()
}

pub fn starts_a_column(body: Str, start: Int) -> Bool {
  (_, some(rest)) = body[start..].cut(':') else return false
  ends_a_column(body[..start]) and rest.trim_start() == rest
}

fn ends_a_column(text: Str) -> Bool { text.trim_end().ends_with("|") or text.ends_with("\t") }

pub fn read_to_end(body: Str, start: Int?) -> (Text, Text)? {
  at = try start
  (title_around(body[..at], ""), Text(body[at..]))
}
