// Reads a tracking tag that the person has typed, and adds it to their own or says why not.
import unicode
import ./address { OwnTag, is_tracking_tag }

const site_marks = ascii_set("/?#*")

pub type TagRefusal = blank_name | bad_name | blank_site | bad_site | already_ignored

pub fn add_tag(edit tags: List<OwnTag>, typed_name: Str, typed_site: Str) {
  claim if fails { identical(tags, old tags) }
  claim if succeeds {
    tags.last() is some(tag) and tags == old tags + [tag] and not (old tags).has(tag)
  }

  // A blank site would stand for every address that has none.
  claim if succeeds {
    tags.last() is some(tag) and tag.name != "" and tag.site != ""
  }

  name = unicode.trim(typed_name)
  lowered = unicode.lower(unicode.trim(typed_site))
  site = lowered.strip_prefix("www.") else lowered

  if name.is_empty() { fail TagRefusal.blank_name }
  if not name.bytes.all(byte => byte is 'a'..='z' | 'A'..='Z' | '0'..='9' | '_' | '-' | '.') {
    fail TagRefusal.bad_name
  }

  if site.is_empty() { fail TagRefusal.blank_site }
  if site.bytes.any(byte => site_marks.has(byte)) or site.char_list().any(it => it.is_space()) {
    fail TagRefusal.bad_site
  }

  if is_tracking_tag(name, site, tags) { fail TagRefusal.already_ignored }
  tags.push(OwnTag { name, site })
}

pub fn label_of(tag: OwnTag) -> Text { "{tag.name} on {tag.site}" }
