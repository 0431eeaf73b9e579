// A bookmark with what suggestions and proposals compare it by: its link and its clues.
import ./address { Parts }
import ./clues { Clue, clues_of }
import ./outline { Bookmark }

pub type Profile {
  pub readonly bookmark: Bookmark,
  pub readonly link: Parts,
  pub readonly clues: List<Clue>,
}
  claim @clues == clues_of(@bookmark)

// `link` is from `loose_link_of`. It's passed in, so that a caller can use it to skip a copy before
// the clues are read, which takes far longer.
pub fn Profile.of(bookmark: Bookmark, link: Parts) -> Profile {
  claim result.bookmark == bookmark and result.link == link

  Profile { bookmark, link, clues: clues_of(bookmark) }
}
