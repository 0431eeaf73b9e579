// The new folders that are proposed, each beside its members.
import ./bookmark_views { MarkedClues }
import ./desk
import ./new_folder_form { NewFolderForm }
import ./rules/proposals { Proposal, Theme }

pub view ProposalCards(proposals: List<Proposal>) {
  // A card loses its own vars when it's scrolled away, so the names that were typed are kept here.
  var names = Map<Theme, Text>()

  task forget_settled_names {
    restart on proposals

    @names.retain((theme, _) => proposals.any(it => it.theme == theme))
  }

  <div>
    for proposal in proposals key proposal.theme row_height 200 {
      <div class="card-row">
        <ProposalCard
          proposal={proposal}
          name={@names.get(proposal.theme) else proposal.name()}
          on.rename={@names[proposal.theme] = value}
        />
      </div>
    }
  </div>
}

view ProposalCard(proposal: Proposal, name: Text, on.rename: Text) {
  members = proposal.members

  <article class="card proposal">
    <h3>"A new folder for “{proposal.name()}”?"</h3>
    <NewFolderForm strays={members} name={name} on.rename={on.rename(value)}>
      <button
        type="button"
        class="ghost"
        aria-label="No thanks: {proposal.name()}"
        on.click={desk.choose(it => it.dismiss(members))}
      >
        "No thanks"
      </button>
    </NewFolderForm>
    <div class="members">
      <p class="muted">
        "{members.size.with_commas()} strays share "
        if proposal.theme is :site(_) { "this site" } else { "these two words" }
      </p>
      <ul>
        for member in members row_height 26 {
          <li class="member"><MarkedClues bookmark={member} clues={proposal.theme.clues()}/></li>
        }
      </ul>
    </div>
  </article>
}
