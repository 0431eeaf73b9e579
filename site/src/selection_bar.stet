// What can be done with the row that's selected in the outline.
import icons { Icon }
import ./bookmark_views { AddressLink }
import ./desk
import ./item_dialogs { ask }
import ./rules/outline { top_id }
import ./selection

pub view SelectionBar() {
  id = selection.id else return

  if id == top_id { return }

  place = copy desk.index.places.get(id)

  <section class="selection" aria-label="Selected">
    <div class="about">
      <strong>{place?.path else desk.index.label(id) else ""}</strong>
      if desk.index.bookmarks.get(id) is some(filed) {
        <AddressLink address={filed.bookmark.address}/>
      }
    </div>
    <button class="ghost icon small" aria-label="Deselect" on.click={selection.select(none)}>
      <Icon name={icons.x}/>
    </button>
    <div class="row">
      if place is not none {
        <button class="small" on.click={ask(:merge, id)}>"Merge into…"</button>
      }
      <button class="small" on.click={ask(:move, id)}>"Move to…"</button>
      if place is not none {
        <button class="small" on.click={ask(:rename, id)}>"Rename"</button>
        <button class="small" on.click={ask(:add_folder, id)}>"Add subfolder"</button>
      }
      if (place?.count else 0) == 0 {
        <button class="small" on.click={desk.apply(:delete([id]))}>"Delete"</button>
      }
    </div>
  </section>
}
