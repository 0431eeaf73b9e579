// The dialogs that ask for a folder or a name. With them, nothing needs a drag.
import icons { Icon }
import text_search
import widgets/combobox
import widgets/dialog
import ./desk
import ./new_folder_form { NewFolderForm }
import ./rules/catalog { Place }
import ./rules/changes { Change, Move }
import ./rules/outline { Bookmark, top_id }
import ./wording { quoted }

// `move_stray` is asked under Strays, and the rest in the outline.
pub type ItemQuestion = move | move_stray | merge | rename | add_folder

const most_offered = 100

var asked: (ItemQuestion, Int)? = none

pub fn ask(question: ItemQuestion, id: Int) { @asked = (question, id) }

fn close() { @asked = none }

fn close_and_apply(change: Change) {
  close()
  desk.apply(change)
}

fn close_and_tidy(change: Change) {
  close()
  desk.tidy(change)
}

// If another tab loads a new list, the id that was asked about may mean something else.
task close_when_outdated {
  restart on desk.current

  close()
}

fn destinations(question: ItemQuestion, id: Int) -> List<Place> {
  pointless = if question == :merge { top_id } else { desk.index.parent_of(id) else top_id }
  desk.index.places.values().filter(place => place.id != pointless and not place.trail.has(id))
}

pub view ItemDialogs() {
  (question, id) = @asked else return
  name = quoted(desk.index, id)

  match question {
    :move => <MoveDialog id={id} on.move={close_and_apply(value)}/>
    :move_stray => <MoveDialog id={id} on.move={close_and_tidy(value)}/>
    :merge => <FolderDialog
      title="Merge {name} into…"
      places={destinations(question, id)}
      on.pick={close_and_apply(:merge([id], value))}
      on.close={close()}
    />
    :rename => <NameDialog
      title="Rename {name}"
      start={desk.index.label(id) else ""}
      on.save={close_and_apply(:rename(id, value))}
    />
    :add_folder => <NameDialog
      title="New folder in {name}"
      start=""
      on.save={close_and_apply(:add_folder(value, id))}
    />
  }
}

view MoveDialog(id: Int, on.move: Change) {
  <FolderDialog
    title="Move {quoted(desk.index, id)} to…"
    places={destinations(:move, id)}
    on.pick={on.move(:move([Move { id, folder: value }]))}
    on.close={close()}
  />
}

pub view FolderDialog(title: Str, places: List<Place>, on.pick: Int, on.close) {
  var typed = ""
  live matching = places.filter(place => text_search.contains(place.path, @typed.trim()))

  <dialog.Dialog class="question" aria-label={title} on.close={on.close()}>
    <h2>{title}</h2>
    <combobox.Combobox
      aria-label="Find a folder"
      placeholder="Find a folder"
      mode={:always_open}
      text={@typed}
      options={@matching.first_items(most_offered)}
      on.input={@typed = value}
      on.pick={on.pick(value.id)}
    >
      view row(place) {
        <Icon name={icons.folder} class="folder-icon"/> {place.path}
      }
    </combobox.Combobox>
    if places.is_empty() { <p class="muted">"There's no other folder yet."</p> }
    if @matching.size > most_offered { <p class="muted">"Type to find the other folders."</p> }
    <footer class="row"><button class="ghost end" on.click={on.close()}>"Cancel"</button></footer>
  </dialog.Dialog>
}

view NameDialog(title: Str, start: Text, on.save: Text) {
  var name = start

  <dialog.Dialog class="question" aria-label={title} on.close={close()}>
    <h2>{title}</h2>
    <form on.submit={on.save(@name.trim())}>
      <label>"Name" <input autofocus autocomplete="off" value={edit @name}/></label>
      <footer>
        <button type="button" class="ghost" on.click={close()}>"Cancel"</button>
        <button class="primary" disabled={@name.is_blank() or @name.trim() == start}>"Save"</button>
      </footer>
    </form>
  </dialog.Dialog>
}

pub view NewFolderDialog(title: Str, strays: List<Bookmark>, on.close) {
  var name = ""

  <dialog.Dialog class="question" aria-label={title} on.close={on.close()}>
    <h2>{title}</h2>
    <NewFolderForm strays={strays} name={@name} on.rename={@name = value} on.filed={on.close()}>
      <button type="button" class="ghost" on.click={on.close()}>"Cancel"</button>
    </NewFolderForm>
  </dialog.Dialog>
}
