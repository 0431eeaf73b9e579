// Decides when two addresses are the same link. An address is cut into parts without losing a
// byte, and only the parts that are listed here are ever left out of the comparison.
import json { Json }

pub const tracking_prefix = "utm_"

// Short names such as "ref" and "si" aren't here, since some sites use them to choose the page.
pub const tracking_names: List<Text> = [
  "fbclid", "gclid", "dclid", "gbraid", "wbraid", "msclkid", "yclid", "twclid", "ttclid", "igshid",
  "mc_cid", "mc_eid", "mkt_tok", "_hsenc", "_hsmi", "_ga", "_gl",
]

pub const path_marks = ascii_set("/?#")

// A tracking tag that the person has added for one site.
pub data OwnTag { name: Text, site: Text }
pub OwnTag is Json

// The fixed tracking tags are always ignored. These parts are ignored only if the person asks.
pub data Ignored {
  scheme: Bool = false,
  www: Bool = false,
  last_slash: Bool = false,
  tags: List<OwnTag> = [],
}

pub Ignored is Json

// Any scheme other than http and https stays in `page`, where it always counts.
pub data Parts {
  scheme: Text,
  www: Text,
  page: Text,
  last_slash: Text,
  parameters: List<Text>,
  fragment: Text?,
}

spec fn written(parts: Parts) -> [u8] {
  query: [u8] = if parts.parameters.is_empty() { [] } else { "?" + parts.parameters.join("&") }
  fragment: [u8] = if parts.fragment is some(name) { "#" + name } else { [] }
  parts.scheme + parts.www + parts.page + parts.last_slash + query + fragment
}

pub fn parts_of(address: Str) -> Parts {
  claim written(result) == address
  claim result.scheme == "" or result.scheme == "http://" or result.scheme == "https://"
  claim result.www == "" or result.www == "www."
  claim result.last_slash == "" or result.last_slash == "/"

  // A parameter ends at the next "&" or "#", so ignoring one never hides what follows it.
  claim every it in result.parameters { not it.has('&') and not it.has('#') }
  claim not result.page.has('#')
  claim if is_code(address) { result.parameters.is_empty() } else { not result.page.has('?') }

  (before_fragment, fragment) = address.cut('#')
  (location, query) = if is_code(address) {
    (before_fragment, none)
  } else {
    before_fragment.cut('?')
  }

  web_scheme = if location.starts_with("http://") { "http://" } else { "https://" }
  (scheme, after_scheme) = cut_prefix(location, web_scheme)
  (www, after_www) = cut_prefix(after_scheme, "www.")
  (page, last_slash) = cut_suffix(after_www, "/")
  parameters: List<Text> = if query is some(text) { split_query(text) } else { [] }

  Parts { scheme, www, page, last_slash, parameters, fragment }
}

// The site's name without "www.", or "" for an address such as a bookmarklet, which has none.
pub fn Parts.site(self) -> Text {
  (site, _) = @page.cut('/')
  if @scheme.is_empty() and site.has(':') { "" } else { site.lower_ascii() }
}

pub fn site_of(address: Str) -> Text { parts_of(address).site() }

// A script or a whole document has no query, so nothing in it is a tag, whatever it looks like.
pub fn is_code(address: Str) -> Bool {
  (scheme, some(_)) = address.cut(':') else return false
  scheme.equals_no_case_ascii("javascript") or scheme.equals_no_case_ascii("data")
}

// Whether an address has a site and no scheme, as "a.de/soup", "10.0.0.1" and "localhost:81" do.
pub fn starts_with_site(address: Str) -> Bool {
  (site, port) = address.cut_in(path_marks).0.cut(':')
  if port is some(number) and number.parse_digits(10) is none { return false }
  if site.equals_no_case_ascii("localhost") { return site != address }
  names = site.split('.').list()
  if names.size < 2 or names.has("") { return false }
  ending = names[names.size - 1]
  (ending.size >= 2 and ending.bytes.all(byte => byte is 'a'..='z' | 'A'..='Z'))
    or (names.size == 4 and names.all(name => name.parse_digits(10) is not none))
}

fn split_query(query: Str) -> List<Text> {
  claim not result.is_empty() and result.join("&") == query
  claim every it in result { not it.has('&') and (query.has('#') or not it.has('#')) }

  parameters = query.split('&').list().map(part => Text(part))
  prove parameters == query.parts('&')
  parameters
}

fn cut_prefix(text: Str, prefix: Str) -> (Str, Str) {
  if text.strip_prefix(prefix) is some(rest) { (prefix, rest) } else { ("", text) }
}

fn cut_suffix(text: Str, suffix: Str) -> (Str, Str) {
  if text.strip_suffix(suffix) is some(rest) { (rest, suffix) } else { (text, "") }
}

// The claims have their own copy of the list, so that a slip in `tracking_names` is caught.
spec fn is_listed_name(name: Str) -> Bool {
  name.starts_with("utm_")
    or name is "fbclid" | "gclid" | "dclid" | "gbraid" | "wbraid" | "msclkid" | "yclid" | "twclid"
    or name is "ttclid" | "igshid" | "mc_cid" | "mc_eid" | "mkt_tok" | "_hsenc" | "_hsmi"
    or name is "_ga" | "_gl"
}

spec fn is_listed_tag(parameter: Str, site: Str, tags: [OwnTag]) -> Bool {
  name = parameter.cut('=').0
  (is_listed_name(name) or any tag in tags { tag.name == name and tag.site == site })
    and not parameter.has(';')
    and not parameter.has('?')
    and not parameter.char_list().any(it => it.is_space() or it is '\u{200b}' | '\u{feff}')
}

pub fn is_tracking_tag(parameter: Str, site: Str, tags: [OwnTag]) -> Bool {
  claim result == is_listed_tag(parameter, site, tags)

  // Some servers read a ";" or a second "?" as the start of another parameter, which may matter.
  if parameter.has(';') or parameter.has('?') { return false }
  (name, _) = parameter.cut('=')
  is_listed = name.starts_with(tracking_prefix)
    or tracking_names.has(name)
    or tags.any(tag => tag.name == name and tag.site == site)

  // What follows a space may be a second address.
  is_listed and not has_space(parameter)
}

// Unicode's list of spaces leaves out the two that have no width.
fn has_space(text: Str) -> Bool {
  text.char_list().any(it => it.is_space() or it is '\u{200b}' | '\u{feff}')
}

// What's left of an address once its ignorable parts are gone.
pub fn link_of(address: Str, ignored: Ignored) -> Parts {
  var link = parts_of(address)
  site = link.site()
  if ignored.scheme and link.scheme == "http://" { link.scheme = "https://" }
  if ignored.www { link.www = "" }
  if ignored.last_slash { link.last_slash = "" }
  link.parameters = link.parameters.filter(it => not is_tracking_tag(it, site, ignored.tags))
  link
}

// The link as it would be with every switch on. Suggestions and proposals count links by this,
// whatever the switches say, so that one page in several disguises never passes for several pages.
pub fn loose_link_of(address: Str, tags: [OwnTag]) -> Parts {
  link_of(address, Ignored { scheme: true, www: true, last_slash: true, tags })
}

pub fn is_same_link(first: Str, second: Str, ignored: Ignored) -> Bool {
  claim result == differ_only_in(ignored, parts_of(first), parts_of(second))

  link_of(first, ignored) == link_of(second, ignored)
}

spec fn differ_only_in(ignored: Ignored, a: Parts, b: Parts) -> Bool {
  a.page == b.page
    and a.fragment == b.fragment
    and a.parameters.filter(it => not is_listed_tag(it, a.site(), ignored.tags))
      == b.parameters.filter(it => not is_listed_tag(it, b.site(), ignored.tags))
    and (a.scheme == b.scheme or (ignored.scheme and a.scheme != "" and b.scheme != ""))
    and (a.www == b.www or ignored.www)
    and (a.last_slash == b.last_slash or ignored.last_slash)
}

// The harm would be to take two different pages for one. With nothing to ignore, a single byte is
// enough to keep two addresses apart.
pub proof fn untagged_addresses_stay_apart(first: Str, second: Str) {
  require first != second
  require not parts_of(first).parameters.any(it => is_listed_tag(it, site_of(first), []))
  require not parts_of(second).parameters.any(it => is_listed_tag(it, site_of(second), []))
  claim not is_same_link(first, second, Ignored {})
}

// Nor does a tag hide what's beside it. Any other parameter of one address is in the other too.
pub proof fn other_parameters_count(first: Str, second: Str, ignored: Ignored, parameter: Text) {
  require parts_of(first).parameters.has(parameter)
  require not is_listed_tag(parameter, site_of(first), ignored.tags)
  require not parts_of(second).parameters.has(parameter)
  claim not is_same_link(first, second, ignored)
}

// Nor does a tag hide what was written after it. A space may be where a second address or a note
// begins, so a parameter that has one is in both addresses, whatever its name.
pub proof fn words_after_a_tag_count(first: Str, second: Str, ignored: Ignored, parameter: Text) {
  require parts_of(first).parameters.has(parameter)
  require parameter.char_list().any(it => it.is_space())
  require not parts_of(second).parameters.has(parameter)
  claim not is_same_link(first, second, ignored)
}

// Nor does a tag of one's own reach another site. Addresses on two sites are never one link, and
// the tags for other sites make no difference to whether two addresses are.
pub proof fn sites_stay_apart(first: Str, second: Str, ignored: Ignored) {
  require site_of(first) != site_of(second)
  claim not is_same_link(first, second, ignored)
}

pub proof fn other_sites_tags_change_nothing(
  first: Str,
  second: Str,
  one: Ignored,
  other: Ignored,
) {
  require one.scheme == other.scheme and one.www == other.www and one.last_slash == other.last_slash
  require every tag: OwnTag {
    if tag.site == site_of(first) { one.tags.has(tag) == other.tags.has(tag) }
  }

  claim is_same_link(first, second, one) == is_same_link(first, second, other)

  (a, b) = (parts_of(first), parts_of(second))
  if a.site() != b.site() { return }
  site = a.site()
  prove every it: Text {
    is_listed_tag(it, site, one.tags) == is_listed_tag(it, site, other.tags)
  }

  prove a.parameters.filter(it => not is_listed_tag(it, site, one.tags))
    == a.parameters.filter(it => not is_listed_tag(it, site, other.tags))
  prove b.parameters.filter(it => not is_listed_tag(it, site, one.tags))
    == b.parameters.filter(it => not is_listed_tag(it, site, other.tags))
}

pub data Piece { text: Text, is_ignored: Bool = false }

// The whole address, cut up for showing which of its parts don't count.
pub fn pieces_of(address: Str, ignored: Ignored) -> List<Piece> {
  parts = parts_of(address)
  var pieces: List<Piece> = [
    Piece { text: parts.scheme, is_ignored: ignored.scheme },
    Piece { text: parts.www, is_ignored: ignored.www },
    Piece { text: parts.page },
    Piece { text: parts.last_slash, is_ignored: ignored.last_slash },
  ]
  for position, parameter in parts.parameters {
    mark = if position == 0 { "?" } else { "&" }
    is_ignored = is_tracking_tag(parameter, parts.site(), ignored.tags)
    pieces.push(Piece { text: "{mark}{parameter}", is_ignored })
  }

  if parts.fragment is some(name) { pieces.push(Piece { text: "#{name}" }) }
  pieces.filter(piece => not piece.text.is_empty())
}
