// Takes in a list, and says how it will be read before anything is changed.
import icons { Icon }
import uploads
import extra/code_view
import widgets/dialog
import ./desk
import ./rules/browser_file { as_list }
import ./rules/catalog { Catalog }
import ./rules/indented
import ./rules/lines { Line, nest }
import ./rules/outline { max_levels }
import ./selection

const sample_shape = """
  Recipes
    Soups
      Red lentil soup | https://example.com/lentil-soup
    Pan pizza https://example.com/pizza
  [A stray, in Markdown](https://example.com/stray)
  """

var is_open = false

// The draft outlasts the dialog, so that a slip of the mouse doesn't cost a long paste.
var draft = ""
var has_bad_file = false

live pasted = indented.read(as_list(@draft))
live preview = preview_of(@pasted)
live is_usable = @preview is some(preview) and not preview.bookmarks.is_empty()

pub fn open() {
  @is_open = true
  @has_bad_file = false
}

// A file goes after whatever is in the draft, so several browsers' files can be tidied together.
action open_files(files: List<File>) {
  queue if running

  @has_bad_file = false
  for file in files {
    if await Files.read_text(file) is some(text) {
      @draft = if @draft.is_blank() {
        as_list(text)
      } else {
        "{as_list(@draft).trim_end()}\n{as_list(text)}"
      }
    } else {
      @has_bad_file = true
    }
  }
}

// Returns none if the folders are nested too deeply.
fn preview_of(lines: [Line]) -> Catalog? {
  Catalog.of(nest(lines, 1) catch _ { return none })
}

fn finish(adds: Bool) {
  {
    if adds { desk.add(@pasted) } else { desk.replace_with(@pasted) }
  } catch _ {
    panic("the preview has read these lines")
  }

  selection.clear()
  @draft = ""
  @is_open = false
}

pub view PasteDialog() {
  if not @is_open { return }
  <dialog.Dialog class="paste" aria-label="Paste your bookmarks" on.close={@is_open = false}>
    <h2>"Paste your bookmarks"</h2>
    <p class="muted">
      "Put a title and an address on each line. A line with no address is a folder, "
      "and holds the lines indented under it. Nothing leaves this browser."
    </p>
    <uploads.DropZone on.files={open_files(value)}>
      <code_view.CodeField
        aria-label="Your list"
        placeholder={sample_shape}
        autofocus
        value={edit @draft}
      />
    </uploads.DropZone>
    if @has_bad_file {
      <p class="alert danger" role="alert">"That file couldn't be read as text."</p>
    }
    <Reading/>
    <footer class="row">
      <uploads.FileButton accept=".html,.htm,.txt,.md" on.files={open_files(value)}>
        <Icon name={icons.file_up}/>"Open a browser's export"
      </uploads.FileButton>
      <button class="ghost end" on.click={@is_open = false}>"Cancel"</button>
      if not desk.is_example {
        <button disabled={not @is_usable} on.click={finish(true)}>"Add to my list"</button>
      }
      <button class="primary" disabled={not @is_usable} on.click={finish(false)}>
        if desk.is_example { "Tidy this list" } else { "Replace my list" }
      </button>
    </footer>
  </dialog.Dialog>
}

view Reading() {
  <p id="reading" role="status" class.danger={not @is_usable and not @draft.is_blank()}>
    match @preview {
      none => "Folders can only be {max_levels} deep. Is every line indented more than the last?"
      some(_) if @draft.is_blank() => "Nothing has been pasted yet."
      some(found)
        if found.bookmarks.is_empty() => "No line has an address, such as https://example.com."
      some(found) => "Found {found.totals(left: Set())}."
    }
  </p>
}
