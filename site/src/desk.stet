// The list that's being tidied, with its undo history. It's saved in the browser after each change.
import json { Json }
import storage
import extra/undo
import widgets/toasts
import ./rules/catalog { Catalog }
import ./rules/changes { Change, changed }
import ./rules/indented
import ./rules/library { Library }
import ./rules/lines { Line }
import ./wording

const example_text: Str = embed "example.txt"

data Work { library: Library, is_example: Bool = false }
Work is Json

live saved = storage.slot(
  "work",
  example(),
  to_text: encoded,
  area: :unsent,
  on.outside_change: forget_history(),
)

var history = undo.History<Work>.new(max_steps: 50)

pub live current = @saved.value.library
pub live is_example = @saved.value.is_example
pub live is_unreadable = @saved.is_unreadable
pub live index = Catalog.of(@current.top)
pub live can_undo = @history.can_undo()
pub live can_redo = @history.can_redo()

fn example() -> Work {
  library = Library.of(indented.read(example_text)) catch _ { panic("the example is shallow") }
  Work { library, is_example: true }
}

fn encoded(work: Work) -> Text {
  json.encode_deep(work) catch _ { panic("an outline has too few levels for this to fail") }
}

pub fn apply(change: Change) {
  library = changed(@current, change) catch refusal {
    return toasts.show(wording.excuse(refusal), kind: :warning)
  }

  news = wording.news(change, @index, library.removals_since(@current))
  commit(Work { library, is_example: @is_example }, news)
}

pub fn replace_with(lines: [Line]) {
  commit(Work { library: Library.of(lines) }, "Loaded your list.")
}

pub fn add(lines: [Line]) {
  var library = @current
  library.add_lines(lines)
  commit(Work { library }, "Added to your list.")
}

pub fn erase() { commit(example(), "Cleared your list and its record.") }

fn commit(work: Work, news: Text) {
  @history.record(@saved.value)
  @saved.set(work)
  offer_undo(news)
}

// Any later step takes this toast away, so its button can only undo what it describes.
action offer_undo(news: Text) {
  restart if running

  if await toasts.show_with_button(news, "Undo that", kind: :success, duration: 6s) { step_back() }
}

pub fn step_back() {
  var work = copy @saved.value
  if @history.undo(edit work) { @saved.set(work) }
  offer_undo.stop()
}

pub fn step_forward() {
  var work = copy @saved.value
  if @history.redo(edit work) { @saved.set(work) }
  offer_undo.stop()
}

// Undoing past a change that was made in another tab would erase it.
fn forget_history() {
  @history.clear()
  offer_undo.stop()
}
