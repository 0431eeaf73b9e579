// The small pieces that show a bookmark, wherever it appears.
import icons { Icon }
import ./desk
import ./rules/address { Ignored, parts_of, pieces_of, site_of }
import ./rules/clues { Clue }
import ./rules/outline { Bookmark, top_id }
import ./rules/words { runs_of, stem_of }

// Stands in for a site's icon, since fetching that would tell the site what has been saved.
pub view SiteMark(address: Str) {
  site = site_of(address)
  name = site.split('.').list().max_by(part => part.size) else ""
  hue = name.bytes.sum(byte => Int(byte)) * 47 % 360

  <span
    class="site-mark"
    aria-hidden="true"
    data-letter={name.first_chars(1)}
    style.--hue={hue}
  ></span>
}

pub view Whereabouts(folder: Int) {
  place = desk.index.places.get(folder) else return

  <span class="whereabouts">
    <Icon name={if folder == top_id { icons.inbox } else { icons.folder }} class="folder-icon"/>
    if folder == top_id { "Not in a folder" } else { {place.path} }
  </span>
}

pub view MarkedAddress(address: Str, ignored: Ignored) {
  <span class="address">
    for position, piece in pieces_of(address, ignored) key position {
      if piece.is_ignored { <del>{piece.text}</del> } else { {piece.text} }
    }
  </span>
}

// A bookmark's title and site, with these clues highlighted.
pub view MarkedClues(bookmark: Bookmark, clues: List<Clue>) {
  site = site_of(bookmark.address)

  <SiteMark address={bookmark.address}/>
  <span class="title">
    for position, run in runs_of(bookmark.label()) key position {
      if stem_of(run) is some(stem) and clues.has(:word(stem)) { <mark>{run}</mark> } else { {run} }
    }
  </span>
  <span class="site">
    if clues.has(:site(site)) { <mark>{site}</mark> } else { {site} }
  </span>
}

// Only a web address becomes a link, since a pasted list may have scripts in it.
pub view AddressLink(address: Str) {
  if not parts_of(address).scheme.is_empty() and safe_href(address) is some(href) {
    <a class="address" href={href} target="_blank" rel="noreferrer">{address}</a>
  } else {
    <span class="address">{address}</span>
  }
}
