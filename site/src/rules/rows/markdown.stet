// Reads a row that starts with a Markdown link.
import ../address { is_code }
import ./forms { starts_as_address }
import ./marks { first_unopened, positions_of, title_around, unwrapped }

// Reads [title](address "tooltip"). Whatever follows the link is kept in its title.
pub fn read_markdown(body: Str) -> (Text, Text)? {
  (title, rest) = try cut_markdown_title(try body.strip_prefix("["))
  (target, note) = try cut_markdown_target(rest)
  address = unwrapped(without_tooltip(target))
  if address.is_empty() or (not note.is_empty() and not starts_as_address(address)) { return none }
  (if note.is_empty() { Text(title) } else { title_around(title, note) }, address)
}

// An address may have "](" in it too, and a title may have a bracket with no partner.
fn cut_markdown_title(inside: Str) -> (Str, Str)? {
  ends = positions_of("](", inside)
  end = if first_unopened(inside, '[', ']') is some(at) and ends.has(at) {
    at
  } else {
    try ends.first_where(it => starts_as_address(inside[it + 2..].trim_prefix("<")))
  }

  (inside[..end], inside[end + 2..])
}

fn cut_markdown_target(rest: Str) -> (Str, Str)? {
  if first_unopened(rest, '(', ')') is some(end) {
    note = rest[end + 1..]
    is_cut_short = note.ends_with(")") and first_unopened(note, '(', ')') is not none
    if not is_cut_short { return (rest[..end], note) }
  }

  (try rest.strip_suffix(")"), "")
}

// A script may well end with a string of its own.
fn without_tooltip(target: Str) -> Str {
  if is_code(target) { return target }
  unclosed = target.strip_suffix(`"`) else return target
  (address, some(tooltip)) = unclosed.cut_last_text(` "`) else return target
  if tooltip.replace(`\"`, "").has('"') { target } else { address }
}
