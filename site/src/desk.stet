// The list that's being tidied, with its choices and its undo history. The list and the choices are
// saved in the browser after each change.
import json { Json }
import storage
import extra/undo
import widgets/toasts
import ./rules/catalog { Catalog }
import ./rules/changes { Change, changed, tidied }
import ./rules/choices { Choices }
import ./rules/indented
import ./rules/library { Library, Refusal }
import ./rules/lines { Line }
import ./wording

const example_text: Str = embed "example.txt"

data Work {
  library: Library,
  is_example: Bool = false,
  choices: Choices = Choices {},
  // This goes up when the list is replaced or cleared, and not when it's edited.
  list_number: Int = 0,
}

Work is Json

// Choices belong to a list, and not to one version of it.
fn Work.caught_up_with(self, latest: Work) -> Work {
  if @list_number == latest.list_number { Work { ..self, choices: latest.choices } } else { self }
}

live saved = storage.slot(
  "work",
  example(),
  to_text: encoded,
  area: :unsent,
  on.outside_change: follow_other_tab(),
)

var history = undo.History<Work>.new(max_steps: 50)

// Where this tab's last step, undo or redo led.
var reached: Work? = none

pub live current = @saved.value.library
pub live chosen = @saved.value.choices
pub live list_number = @saved.value.list_number
pub live is_example = @saved.value.is_example
pub live is_unreadable = @saved.is_unreadable
pub live index = Catalog.of(@current.top)
pub live strays = @index.strays(@chosen.left)

pub live left_in_place =
  @index.bookmarks.values().filter(it => @chosen.is_left_in_place(it, @index))

pub live can_undo = @history.can_undo()
pub live can_redo = @history.can_redo()

fn example() -> Work {
  library = Library.of(indented.read(example_text)) catch _ { panic("the example is shallow") }
  Work { library, is_example: true }
}

fn encoded(work: Work) -> Text {
  json.encode_deep(work) catch _ { panic("an outline has too few levels for this to fail") }
}

pub fn apply(change: Change) {
  adopt(change, changed(@current, change)) catch refusal { warn(refusal) }
}

// The buttons under Strays and Duplicates call this in place of `apply`.
pub fn tidy(change: Change) {
  tidy_or_fail(change) catch refusal { warn(refusal) }
}

pub fn tidy_or_fail(change: Change) { adopt(change, tidied(@current, change, @chosen)) }

fn warn(refusal: Refusal) { toasts.show(wording.excuse(refusal), kind: :warning) }

fn adopt(change: Change, library: Library) {
  news = wording.news(change, @index, library.removals_since(@current))
  commit(Work { ..@saved.value, library }, news)
}

pub fn replace_with(lines: [Line]) {
  start_list(Work { library: Library.of(lines) }, "Loaded your list.")
}

pub fn add(lines: [Line]) {
  var library = @current
  library.add_lines(lines)
  commit(Work { ..@saved.value, library, is_example: false }, "Added to your list.")
}

pub fn erase() { start_list(example(), "Cleared your list and its record.") }

// Making a choice isn't a step of undo.
pub fn choose(make_choice: pure fn(edit Choices)) {
  @saved.change(work => make_choice(edit work.choices))
}

fn start_list(work: Work, news: Text) {
  commit(Work { ..work, list_number: @saved.value.list_number + 1 }, news)
}

fn commit(work: Work, news: Text) {
  @history.record(@saved.value)
  reach(work)
  offer_undo(news)
}

fn reach(work: Work) {
  @reached = work
  @saved.set(work.caught_up_with(@saved.value))
}

// Any later step takes this toast away, so its button can only undo what it describes.
action offer_undo(news: Text) {
  restart if running

  if await toasts.show_with_button(news, "Undo that", kind: :success, duration: 6s) { step_back() }
}

pub fn step_back() {
  var work = copy @saved.value
  if @history.undo(edit work) { reach(work) }
  offer_undo.stop()
}

pub fn step_forward() {
  var work = copy @saved.value
  if @history.redo(edit work) { reach(work) }
  offer_undo.stop()
}

// Undoing past a change that was made in another tab would erase it, unless it's only a choice.
fn follow_other_tab() {
  if @reached?.caught_up_with(@saved.value) == @saved.value { return }
  @history.clear()
  offer_undo.stop()
}
