// Suggests a folder for a stray, from the words and sites of the bookmarks that are already filed.
import ./address { Ignored, OwnTag, Parts, is_same_link, link_of, loose_link_of }
import ./catalog { Catalog, Filed }
import ./clues { Clue, clues_of, points_for }
import ./outline { Bookmark, top_id }
import ./profiles { Profile }
import ./words { may_be_one_word }

const min_supporters = 2
const min_points = 3

// A filed bookmark, and the clues by which it supports a suggestion.
pub data Supporter { filed: Filed, shared: List<Clue> }

pub type Suggestion {
  pub readonly stray: Bookmark,
  pub readonly folder: Int,
  pub readonly supporters: List<Supporter>,
  // The person's own tags, by which the supporters were told apart.
  tags: List<OwnTag>,
}
  // Weak evidence yields no suggestion. These numbers are written out, so that a slip in the
  // constants above is caught.
  claim @supporters.size >= 2 and worth(@supporters) >= 3
  claim every supporter in @supporters { is_like(@stray, supporter) }
  claim are_different_links(@supporters, @tags)
  claim every stem: Text { not rests_on(@supporters, stem) }

// With `split`, the evidence was strong, but a rival folder had nearly as much.
pub type Verdict = home(Suggestion) | split | weak

spec fn is_like(stray: Bookmark, supporter: Supporter) -> Bool {
  not supporter.shared.is_empty() and every clue in supporter.shared {
    clues_of(stray).has(clue) and clues_of(supporter.filed.bookmark).has(clue)
  }
}

// Whether this word is all that any supporter is credited with.
spec fn rests_on(supporters: [Supporter], stem: Text) -> Bool {
  every it in supporters {
    every clue in it.shared { clue is :word(word) and word == stem }
  }
}

// One link that was saved many times never passes for a crowd.
spec fn are_different_links(supporters: [Supporter], tags: List<OwnTag>) -> Bool {
  every later in 0..supporters.size {
    every earlier in 0..later {
      not is_same_link(
        supporters[earlier].filed.bookmark.address,
        supporters[later].filed.bookmark.address,
        Ignored { scheme: true, www: true, last_slash: true, tags },
      )
    }
  }
}

spec fn are_filed_in(catalog: Catalog, folder: Int, supporters: [Supporter]) -> Bool {
  every it in supporters {
    catalog.bookmarks.values().has(it.filed)
      and not catalog.is_in_catch_all(it.filed)
      and catalog.is_within(it.filed.folder, folder)
  }
}

spec fn worth(supporters: [Supporter]) -> Int {
  supporters.sum(it => it.shared.sum(clue => if clue is :site(_) { 2 } else { 1 }))
}

pub fn points_of(supporters: [Supporter]) -> Int {
  claim result == worth(supporters)

  supporters.sum(supporter => supporter.shared.sum(clue => points_for(clue)))
}

// One word is weak evidence, however many links have it.
fn has_site_or_two_words(supporters: [Supporter]) -> Bool {
  first = supporters.first()?.shared.first() else return false
  :word(stem) = first else return true
  not supporters.all(
    it => it.shared.all(clue => clue is :word(other) and may_be_one_word(stem, other))
  )
}

// A bookmark that counts as evidence for the folder that it's in.
type Witness { profile: Profile, folder: Int }

fn Witness.filed(self) -> Filed { Filed { bookmark: @profile.bookmark, folder: @folder } }

// The positions of the witnesses that have a clue, and how many of them each folder holds.
type Spread { witnesses: List<Int> = [], by_folder: Map<Int, Tally> = Map() }

// `first` is the position of the folder's first such witness. The others may all be its copies.
type Tally { first: Int, count: Int = 0, has_two_links: Bool = false }

pub type Evidence {
  catalog: Catalog,
  tags: List<OwnTag>,
  witnesses: List<Witness>,
  spreads: Map<Clue, Spread>,
}
  claim every witness in @witnesses { @catalog.bookmarks.values().has(witness.filed()) }
  claim every witness in @witnesses { not @catalog.is_in_catch_all(witness.filed()) }
  claim every witness in @witnesses { witness.profile.link == link_for(witness.filed(), @tags) }

spec fn link_for(filed: Filed, tags: List<OwnTag>) -> Parts {
  link_of(filed.bookmark.address, Ignored { scheme: true, www: true, last_slash: true, tags })
}

pub fn Evidence.of(catalog: Catalog, tags: List<OwnTag>) -> Evidence {
  claim identical(result.catalog, catalog) and result.tags == tags

  var witnesses = List<Witness>(), seen = Set<(Int, Parts)>()
  for filed in catalog.bookmarks.values() {
    if catalog.is_in_catch_all(filed) { continue }
    link = loose_link_of(filed.bookmark.address, tags)
    if seen.put((filed.folder, link)) {
      witnesses.push(Witness { profile: Profile.of(filed.bookmark, link), folder: filed.folder })
    }
  }

  Evidence { catalog, tags, spreads: spreads_of(witnesses, catalog), witnesses }
}

fn spreads_of(witnesses: [Witness], catalog: Catalog) -> Map<Clue, Spread> {
  var spreads = Map<Clue, Spread>()
  for position, witness in witnesses {
    homes = catalog.places[witness.folder].trail.filter(id => not catalog.places[id].is_catch_all)
    for clue in witness.profile.clues {
      edit spread = spreads.get_or_insert(clue, Spread {})
      spread.witnesses.push(position)
      for folder in homes {
        edit tally = spread.by_folder.get_or_insert(folder, Tally { first: position })
        tally.count += 1
        tally.has_two_links =
          tally.has_two_links or witness.profile.link != witnesses[tally.first].profile.link
      }
    }
  }

  spreads
}

// Goes down from the top for as long as one folder has strong evidence, and twice any rival's.
pub fn Evidence.verdict(self, stray: Bookmark) -> Verdict {
  claim if result is :home(it) {
    it.stray == stray and it.tags == @tags and are_filed_in(@catalog, it.folder, it.supporters)
  }

  clues = clues_of(stray)
  var verdict = Verdict.weak, outer = top_id
  loop {
    rivals = @rank_inside(outer, clues)
    (folder, _) = rivals.first() else return verdict
    supporters = @supporters_in(folder, clues)
    points = points_of(supporters)
    if supporters.size < min_supporters or points < min_points { return verdict }
    if not has_site_or_two_words(supporters) { return verdict }
    if rivals.get(1) is some((_, rival_points)) and points < 2 * rival_points {
      return if verdict is :weak { :split } else { verdict }
    }

    verdict = :home(Suggestion { stray, folder, supporters, tags: @tags })
    outer = folder
  }
}

// The folders just inside `outer` that any of these clues points to, with their points, best first.
// One with a single word loses a tie, so that the order of the folders doesn't decide the verdict.
fn Evidence.rank_inside(self, outer: Int, clues: [Clue]) -> List<(Int, Int)> {
  var folders = Set<Int>()
  for clue in clues {
    spread = @spreads.get(clue) else continue
    for folder, _ in spread.by_folder {
      if spread.points_to(folder) and @catalog.home_above(folder) == outer { folders.add(folder) }
    }
  }

  folders
    .map(folder => (folder, @supporters_in(folder, clues)))
    .sorted_by(((_, supporters)) => (-points_of(supporters), not has_site_or_two_words(supporters)))
    .map(((folder, supporters)) => (folder, points_of(supporters)))
}

// A clue points to a folder where two different links have it, and that has two thirds of all its
// uses.
fn Spread.points_to(self, folder: Int) -> Bool {
  inside = @by_folder.get(folder) else return false
  inside.has_two_links and 3 * inside.count >= 2 * @witnesses.size
}

fn Evidence.supporters_in(self, folder: Int, clues: [Clue]) -> List<Supporter> {
  claim are_filed_in(@catalog, folder, result) and are_different_links(result, @tags)
  claim every it in result {
    not it.shared.is_empty()
      and every clue in it.shared { clues.has(clue) and clues_of(it.filed.bookmark).has(clue) }
  }

  telling = clues.filter(clue => @spreads.get(clue) is some(spread) and spread.points_to(folder))
  var supporters = List<Supporter>(), links = Set<Parts>()
  for position in telling.flat_map(clue => @spreads[clue].witnesses) {
    invariant every it in supporters { links.has(link_for(it.filed, @tags)) }

    witness = @witnesses[position]
    shared = telling.filter(clue => witness.profile.clues.has(clue))
    if shared.is_empty() or not @catalog.is_within(witness.folder, folder) { continue }
    if links.add(witness.profile.link) {
      supporters.push(Supporter { filed: witness.filed(), shared })
    }
  }

  supporters
}
