// Asks for a new folder's name, and files some strays in it or says why it can't.
import icons { Icon }
import ./desk
import ./rules/library { Refusal }
import ./rules/outline { Bookmark }
import ./wording { excuse }

// `children` are the form's other buttons.
pub view NewFolderForm(
  strays: List<Bookmark>,
  name: Text,
  children: view(),
  on.rename: Text,
  on.filed,
) {
  var refused: Refusal? = none

  fn make_folder() {
    desk.tidy_or_fail(:file(strays.map(it => it.id), :named(name))) catch refusal {
      @refused = refusal
      return
    }

    on.filed()
  }

  fn rename(typed: Text) {
    @refused = none
    on.rename(typed)
  }

  <form on.submit={make_folder()}>
    <label>"Folder name" <input autocomplete="off" value={name} on.input={rename(value)}/></label>
    if @refused is some(refusal) {
      <p class="alert warning" role="alert">{excuse(refusal)}</p>
    }
    <div class="row">
      <button><Icon name={icons.folder_plus}/>"Make the folder"</button>
      children()
    </div>
  </form>
}
