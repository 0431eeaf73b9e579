// The bookmarks that stay where they are on purpose, and the buttons that say so or take it back.
import ./bookmark_views { SiteMark, Whereabouts }
import ./desk
import ./rules/outline { Bookmark }

pub view LeaveButton(stray: Bookmark, ...button) {
  <button
    aria-label="Leave it here: {stray.label()}"
    on.click={desk.choose(it => it.leave([stray]))}
    ...
  >
    "Leave it here"
  </button>
}

pub view AskAgainButton(bookmark: Bookmark, ...button) {
  if desk.chosen.has_answered(bookmark) {
    <button
      aria-label="Ask me again: {bookmark.label()}"
      on.click={desk.choose(it => it.ask_again(bookmark))}
      ...
    >
      "Ask me again"
    </button>
  }
}

pub view LeftInPlace() {
  if desk.left_in_place.is_empty() { return }

  <article class="card stack">
    <h3>"Left in place"</h3>
    <ul>
      for filed in desk.left_in_place key filed.bookmark.id row_height 56 {
        <li class="left">
          <SiteMark address={filed.bookmark.address}/>
          <div><strong>{filed.bookmark.label()}</strong><Whereabouts folder={filed.folder}/></div>
          <AskAgainButton bookmark={filed.bookmark} class="small"/>
        </li>
      }
    </ul>
  </article>
}
