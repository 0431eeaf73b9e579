// One suggested home, beside the bookmarks that support it.
import icons { Icon }
import ./bookmark_views { MarkedClues }
import ./desk
import ./left_in_place { AskAgainButton, LeaveButton }
import ./rules/clues { Clue, spelling }
import ./rules/homes { Suggestion }
import ./selection

const shown_at_first = 4

pub view SuggestionCard(suggestion: Suggestion, on.accept, on.decline) {
  stray = suggestion.stray
  clues = Set.of(suggestion.supporters.flat_map(supporter => supporter.shared)).into_list()

  <article class="card suggestion">
    <div class="offer">
      <div class="stray"><MarkedClues bookmark={stray} clues={clues}/></div>
      <p class="home">
        <Icon name={icons.corner_down_right}/>
        <Icon name={icons.folder_open} class="folder-icon"/>
        <span>{desk.index.path(suggestion.folder)}</span>
      </p>
      <div class="row">
        <button aria-label="File it: {stray.label()}" on.click={on.accept()}>
          <Icon name={icons.check}/>"File it"
        </button>
        <button class="ghost" aria-label="Not there: {stray.label()}" on.click={on.decline()}>
          "Not there"
        </button>
        <LeaveButton stray={stray} class="ghost"/>
        <AskAgainButton bookmark={stray} class="ghost"/>
      </div>
    </div>
    <Support suggestion={suggestion} clues={clues}/>
  </article>
}

view Support(suggestion: Suggestion, clues: List<Clue>) {
  var shows_all = false

  count = suggestion.supporters.size
  shared = clues.map(clue => "“{spelling(clue, suggestion.stray)}”").join(" or ")

  <div class="support">
    <p class="because">"{count} links there share {shared}"</p>
    <ul>
      for it in suggestion.supporters.first_items(if @shows_all { count } else { shown_at_first })
          key it.filed.bookmark.id {
        <li>
          <button
            class="plain supporter"
            data-tip="Show in the outline"
            on.click={selection.show(it.filed.bookmark.id)}
          >
            <MarkedClues bookmark={it.filed.bookmark} clues={it.shared}/>
          </button>
        </li>
      }
    </ul>
    if count > shown_at_first {
      <button class="link" on.click={@shows_all = not @shows_all}>
        if @shows_all { "Show fewer" } else { "Show all {count}" }
      </button>
    }
  </div>
}
