// Proposes new folders for the leftovers that share a site, or two words.
import ./address { Ignored, OwnTag, is_same_link, loose_link_of }
import ./clues { Clue, clues_of, spelling }
import ./outline { Bookmark }
import ./profiles { Profile }
import ./words { may_be_one_word }

const min_links = 3

// The words are stems in alphabetical order, so a theme stays the same as its members come and go.
pub type Theme = site(Text) | words(Text, Text)

pub fn Theme.clues(self) -> List<Clue> {
  match self {
    :site(site) => [:site(site)]
    :words(one, other) => [:word(one), :word(other)]
  }
}

pub type Proposal {
  pub readonly theme: Theme,
  pub readonly members: List<Bookmark>,
  // The person's own tags, by which the links were told apart.
  tags: List<OwnTag>,
}
  claim every member in @members { shares(member, @theme) }
  claim has_three_links(@members, @tags)

spec fn shares(member: Bookmark, theme: Theme) -> Bool {
  clues = clues_of(member)
  match theme {
    :site(site) => clues.has(:site(site))
    :words(one, other) => one != other and clues.has(:word(one)) and clues.has(:word(other))
  }
}

spec fn has_three_links(members: [Bookmark], tags: List<OwnTag>) -> Bool {
  any a in members {
    any b in members {
      any c in members {
        are_apart(a, b, tags) and are_apart(a, c, tags) and are_apart(b, c, tags)
      }
    }
  }
}

spec fn are_apart(a: Bookmark, b: Bookmark, tags: List<OwnTag>) -> Bool {
  not is_same_link(a.address, b.address, Ignored {
    scheme: true,
    www: true,
    last_slash: true,
    tags,
  })
}

// The site, or the two words as the first member spells and orders them.
pub fn Proposal.name(self) -> Text {
  (first, shared) = (@members[0], @theme.clues())
  clues_of(first).filter(clue => shared.has(clue)).map(clue => spelling(clue, first)).join(" ")
}

// The search below isn't proved, so this checks each group that it comes up with.
fn Proposal.of(theme: Theme, group: [Profile], tags: List<OwnTag>) -> Proposal? {
  proved require every it in group { it.link == loose_link_of(it.bookmark.address, tags) }

  claim if result is some(proposal) { proposal.tags == tags }
  claim if result is some(proposal) { proposal.members == group.map(it => it.bookmark) }

  is_shared = group.all(it => match theme {
    :site(site) => it.clues.has(:site(site))
    :words(one, other) => one != other and it.clues.has(:word(one)) and it.clues.has(:word(other))
  })

  first = try group.first()
  second = try group.first_where(it => it.link != first.link)
  has_third = group.any(it => it.link != first.link and it.link != second.link)
  if is_shared and has_third {
    Proposal { theme, members: group.map(it => it.bookmark), tags }
  } else {
    none
  }
}

// The positions of the candidates that have a theme. The cluster with the least `rank` goes first.
type Cluster { theme: Theme, positions: List<Int>, rank: List<Int> }

fn goes_before(a: Cluster, b: Cluster) -> Bool { a.rank < b.rank }

// `leftovers` are in outline order, and so are each proposal's members, and the first members.
pub fn proposals_for(leftovers: [Bookmark], tags: List<OwnTag>) -> List<Proposal> {
  claim every it: Bookmark { result.count(proposal => proposal.members.has(it)) <= 1 }
  claim every proposal in result {
    proposal.tags == tags and every it in proposal.members { leftovers.has(it) }
  }

  candidates = leftovers.map(it => Profile.of(it, loose_link_of(it.address, tags)))
  prove every it in candidates { leftovers.has(it.bookmark) }
  var queue = Heap<Cluster>()
  for theme, positions in by_theme(candidates) { enqueue(edit queue, theme, positions, candidates) }

  var found = List<(Int, Proposal)>(), taken = Set<Int>()
  while queue.pop(goes_before) is some(cluster) {
    invariant every one in found {
      one.1.tags == tags and every it in one.1.members { leftovers.has(it) }
    }

    invariant every it: Bookmark {
      found.count(one => one.1.members.has(it)) <= if taken.has(it.id) { 1 } else { 0 }
    }

    free = cluster.positions.filter(at => not taken.has(candidates[at].bookmark.id))
    if free.size < cluster.positions.size {
      // Losing members never moves a cluster forward, so it needn't be ranked again until now.
      enqueue(edit queue, cluster.theme, free, candidates)
      continue
    }

    proposal = Proposal.of(cluster.theme, free.map(at => candidates[at]), tags)
      else panic("a cluster has its theme in three links")
    prove every it in proposal.members { leftovers.has(it) }
    prove every it in proposal.members { not taken.has(it.id) }
    taken.extend(proposal.members.map(it => it.id))
    found.push((free[0], proposal))
  }

  found.sorted_by(it => it.0).map(it => it.1)
}

fn enqueue(edit queue: Heap<Cluster>, theme: Theme, positions: [Int], candidates: [Profile]) {
  if positions.size < min_links { return }
  links = Set.of(positions.map(at => candidates[at].link)).size
  if links < min_links { return }
  first = positions[0]
  places = theme.clues().filter_map(clue => candidates[first].clues.find(clue)).sorted()
  rank = [if theme is :site(_) { 0 } else { 1 }, -links, first] + places
  queue.push(Cluster { theme, positions, rank }, goes_before)
}

// Most pairs of words occur just once, so they're counted a word at a time and dropped early.
fn by_theme(candidates: [Profile]) -> Map<Theme, List<Int>> {
  var found = Map<Theme, List<Int>>(), by_word = Map<Text, List<Int>>()
  for at, candidate in candidates {
    for clue in candidate.clues {
      match clue {
        :site(site) => found.get_or_insert(:site(site), []).push(at)
        :word(word) => by_word.get_or_insert(word, []).push(at)
      }
    }
  }

  for word, positions in by_word {
    if positions.size < min_links { continue }
    for other, both in partners_of(word, positions, candidates) {
      if both.size >= min_links and not may_be_one_word(word, other) {
        found[:words(word, other)] = both
      }
    }
  }

  found
}

// Each later word that the candidates at these positions have, with those that have it.
fn partners_of(word: Str, positions: [Int], candidates: [Profile]) -> Map<Text, List<Int>> {
  var partners = Map<Text, List<Int>>()
  for at in positions {
    for clue in candidates[at].clues {
      if clue is :word(other) and word < other { partners.get_or_insert(other, []).push(at) }
    }
  }

  partners
}
