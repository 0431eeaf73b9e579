// Offers a home for each stray that has one, and lists the rest.
import ./desk
import ./ignored_parts
import ./left_in_place { LeftInPlace }
import ./leftover_list { Leftover, LeftoverList }
import ./panel_views { AllDone, PanelHeading }
import ./proposal_cards { ProposalCards }
import ./rules/address { OwnTag }
import ./rules/catalog { Catalog }
import ./rules/changes { Move }
import ./rules/homes { Evidence, Suggestion, Verdict }
import ./rules/outline { Bookmark }
import ./rules/proposals { proposals_for }
import ./suggestion_card { SuggestionCard }

data Case { stray: Bookmark, verdict: Verdict }

// A verdict by id for each bookmark that could be a stray. It doesn't depend on the choices, so
// that making one doesn't weigh them all again.
fn verdicts_in(index: Catalog, tags: List<OwnTag>) -> Map<Int, Verdict> {
  evidence = Evidence.of(index, tags)
  Map.of(index.in_catch_alls(), it => (it.bookmark.id, evidence.verdict(it.bookmark)))
}

fn offer_for(case: Case) -> Suggestion? {
  :home(suggestion) = case.verdict else return none
  if desk.chosen.has_declined(suggestion) { none } else { suggestion }
}

fn file(suggestions: [Suggestion]) {
  desk.tidy(:move(suggestions.map(it => Move { id: it.stray.id, folder: it.folder })))
}

pub view StraysPanel() {
  live verdicts = verdicts_in(desk.index, ignored_parts.tags)
  live cases =
    desk.strays.map(it => Case { stray: it.bookmark, verdict: @verdicts[it.bookmark.id] })
  live offers = @cases.filter_map(case => offer_for(case))
  live others = @cases.filter(case => offer_for(case) is none)
  live proposed = proposals_for(
    @others.map(case => case.stray).filter(it => not desk.chosen.dismissed.has(it)),
    ignored_parts.tags,
  )

  <PanelHeading
    title="Homes for strays"
    about="Each suggestion comes from bookmarks that you've already filed. Merging folders first makes the evidence clearer."
  >
    if @offers.size > 1 {
      <button class="primary" on.click={file(@offers)}>
        "File all {@offers.size.with_commas()}"
      </button>
    }
  </PanelHeading>
  <div><Method/><ProposalMethod/></div>
  if @cases.is_empty() { <AllDone text="Every bookmark has a home."/> }
  <div>
    for offer in @offers key offer.stray.id row_height 200 {
      <div class="card-row">
        <SuggestionCard
          suggestion={offer}
          on.accept={file([offer])}
          on.decline={desk.choose(it => it.decline(offer))}
        />
      </div>
    }
    <ProposalCards proposals={@proposed} key={desk.list_number}/>
    if not @others.is_empty() {
      <LeftoverList leftovers={@others.map(it => Leftover.of(it.stray, it.verdict))}/>
    }
  </div>
  <LeftInPlace/>
}

view Method() {
  <details>
    <summary>"What counts as evidence?"</summary>
    <p>
      "A stray is in no folder, or in one such as “Unsorted” or “Bookmarks bar”. "
      "One of its words, or its site, is a clue if a folder has it in two different links, "
      "and has two thirds of all its filed uses. Sites such as YouTube that cover everything aren't clues."
    </p>
    <p>
      "Each different link in the folder gives one point for a word and two for the site. "
      "A suggestion takes two links, three points, and twice the points of any folder beside it."
    </p>
    <p>
      "It also takes the site, or two different words, among its supporters' clues. "
      "One word is too little however many links have it, and a word and its plural are one word."
    </p>
  </details>
}

view ProposalMethod() {
  <details>
    <summary>"When is a new folder proposed?"</summary>
    <p>
      "When strays with no suggestion share a site, or the same two words, in at least three different links. "
      "Sites are grouped first, and then the pair of words with the most links, so no stray is in two proposals. "
      "Filler words and sites such as YouTube don't count."
    </p>
    <p>
      "The folder is made where the first of them is. “File all” makes none. "
      "“No thanks” keeps those strays out of later proposals, and “Leave it here” stops one from being a stray. "
      "“Ask me again” takes back either, and “Not there” too."
    </p>
  </details>
}
