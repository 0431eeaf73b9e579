// Finds an address that has a column of a row to itself. A tab or " | " separates the columns.
import unicode
import ./forms { Form, scheme_bytes, starts_as }
import ./marks { unwrapped }

// An address that has a column to itself keeps any spaces in it. Cutting two addresses short could
// make them look like one.
pub fn read_columns(body: Str, form: Form) -> (Text, Text)? {
  var columns = columns_of(body)
  if columns.size < 2 { return none }
  address = columns.remove(try columns.find_last_where(it => starts_as(form, unwrapped(it))))
  (columns.join(" | "), unwrapped(address))
}

// A name such as "re:Invent" has this form too, so it has to fill the last column or the whole row.
pub fn read_any_scheme(body: Str) -> (Text, Text)? {
  var columns = columns_of(body)
  last = try columns.pop()
  [word] = unicode.words(last) else return none
  (scheme, some(rest)) = word.cut(':') else return none
  is_scheme = word[0] is 'a'..='z' | 'A'..='Z' and scheme.bytes.all(byte => scheme_bytes.has(byte))
  if is_scheme and not rest.is_empty() { (columns.join(" | "), word) } else { none }
}

fn columns_of(body: Str) -> List<Text> {
  barred = " {body.replace("\t", " | ")} "
  barred.split_text(" | ").map(it => Text(it.trim())).filter(it => not it.is_empty())
}
