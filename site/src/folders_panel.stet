// Offers to merge the folders that look alike, and to delete those that are empty.
import icons { Icon }
import ./desk
import ./merge_preview { MergePreview }
import ./panel_views { AllDone, PanelHeading }
import ./rules/catalog { Place }
import ./rules/lookalikes { empty_folders, lookalikes }

live groups = lookalikes(desk.index)
live empties = empty_folders(desk.index)
pub live job_count = @groups.size + min(@empties.size, 1)

pub view FoldersPanel() {
  <PanelHeading
    title="Merge folders"
    about="Drag any folder onto another in the outline. Subfolders with the same name join at every level, and no address is lost."
  />
  if @groups.is_empty() {
    <AllDone text="No folders look alike. You can still drag any two together."/>
  }
  for group in @groups key group[0].id { <Lookalikes group={group}/> }
  if not @empties.is_empty() {
    <article class="card stack">
      <h3>"Folders with no bookmarks"</h3>
      <footer class="card-footer">
        <span class="empties">{@empties.map(place => place.path).join(", ")}</span>
        <button on.click={desk.apply(:delete(@empties.map(place => place.id)))}>
          <Icon name={icons.trash_2}/>"Delete empty folders"
        </button>
      </footer>
    </article>
  }
}

view Lookalikes(group: List<Place>) {
  var chosen: Int? = none
  live target = group.first_where(place => place.id == @chosen)?.id else group[0].id

  <article class="card stack">
    <h3>"{group.size} folders look like “{group[0].name}”"</h3>
    <MergePreview folders={group} target={@target} on.choose={@chosen = value}/>
  </article>
}
