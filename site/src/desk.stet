// The list that's being tidied, with its choices and its undo history. The list and the choices are
// saved in the browser after each change, unless that would erase what another tab has saved.
import json { Json }
import storage
import extra/undo
import widgets/toasts
import ./rules/catalog { Catalog }
import ./rules/changes { Change, changed, tidied }
import ./rules/choices { Choices }
import ./rules/indented
import ./rules/library { Library, Refusal }
import ./rules/lines { Line }
import ./wording

const example_text: Str = embed "example.txt"
const storage_key = "work"

data Work {
  library: Library,
  is_example: Bool = false,
  choices: Choices = Choices {},
  // This goes up when the list is replaced or cleared, and not when it's edited.
  list_number: Int = 0,
}

Work is Json

// Choices belong to a list, and not to one version of it.
fn Work.caught_up_with(self, latest: Work) -> Work {
  if @list_number == latest.list_number { Work { ..self, choices: latest.choices } } else { self }
}

// "Not there" outlasts a folder that's undone, so no later folder may have that one's id.
fn Work.with_ids_reserved(take self) -> Work {
  for (_, folder) in @choices.declined { @library.reserve(folder) }

  self
}

live saved = storage.slot(
  storage_key,
  example(),
  to_text: encoded,
  area: :unsent,
  on.outside_change: follow_other_tab(),
)

// The latest saved text that this tab has shown.
var seen = stored_text()

// What this tab shows once it has missed another's save. It then saves nothing until a reload.
var set_aside: Work? = none

// A slot stops following the other tabs while it has a change that it couldn't save.
live other_tabs =
  storage.watch(storage_key, on.outside_change: if @saved.has_failed { check_for_missed_save() })

live shown = (@set_aside else @saved.value).with_ids_reserved()

var history = undo.History<Work>.new(max_steps: 50)

// Where this tab's last step, undo or redo led.
var reached: Work? = none

pub live current = @shown.library
pub live chosen = @shown.choices
pub live list_number = @shown.list_number
pub live is_example = @shown.is_example
pub live is_unreadable = @saved.is_unreadable
pub live is_behind = @set_aside is not none
pub live index = Catalog.of(@current.top)
pub live strays = @index.strays(@chosen.left)

pub live left_in_place =
  @index.bookmarks.values().filter(it => @chosen.is_left_in_place(it, @index))

pub live can_undo = @history.can_undo()
pub live can_redo = @history.can_redo()

fn example() -> Work {
  library = Library.of(indented.read(example_text)) catch _ { panic("the example is shallow") }
  Work { library, is_example: true }
}

fn encoded(work: Work) -> Text {
  json.encode_deep(work) catch _ { panic("an outline has too few levels for this to fail") }
}

pub fn apply(change: Change) {
  adopt(change, changed(@current, change)) catch refusal { warn(refusal) }
}

// The buttons under Strays and Duplicates call this in place of `apply`.
pub fn tidy(change: Change) {
  tidy_or_fail(change) catch refusal { warn(refusal) }
}

pub fn tidy_or_fail(change: Change) { adopt(change, tidied(@current, change, @chosen)) }

fn warn(refusal: Refusal) { toasts.show(wording.excuse(refusal), kind: :warning) }

fn adopt(change: Change, library: Library) {
  news = wording.news(change, @index, library.removals_since(@current))
  commit(Work { ..@shown, library }, news)
}

pub fn replace_with(lines: [Line]) {
  start_list(Work { library: Library.of(lines) }, "Loaded your list.")
}

pub fn add(lines: [Line]) {
  var library = @current
  library.add_lines(lines)
  commit(Work { ..@shown, library, is_example: false }, "Added to your list.")
}

pub fn erase() { start_list(example(), "Cleared your list and its record.") }

// Making a choice isn't a step of undo.
pub fn choose(make_choice: pure fn(edit Choices)) {
  var work = copy @shown
  make_choice(edit work.choices)
  save(work)
}

fn start_list(work: Work, news: Text) {
  commit(Work { ..work, list_number: @shown.list_number + 1 }, news)
}

fn commit(work: Work, news: Text) {
  @history.record(@shown)
  reach(work)
  offer_undo(news)
}

fn reach(work: Work) {
  save(work.caught_up_with(@shown))
  @reached = @shown
}

// A tab that was frozen hasn't heard of every save, so this looks for itself.
fn save(work: Work) {
  check_for_missed_save()
  if @is_behind {
    @set_aside = work
    return
  }

  @saved.set(work)
  @seen = stored_text()
}

fn check_for_missed_save() {
  if stored_text() is some(text) and text != @seen { @set_aside = @shown }
}

fn stored_text() -> Text? { Storage.get(:unsent, storage_key) }

// Any later step takes this toast away, so its button can only undo what it describes.
action offer_undo(news: Text) {
  restart if running

  if await toasts.show_with_button(news, "Undo that", kind: :success, duration: 6s) { step_back() }
}

pub fn step_back() {
  var work = copy @shown
  if @history.undo(edit work) { reach(work) }
  offer_undo.stop()
}

pub fn step_forward() {
  var work = copy @shown
  if @history.redo(edit work) { reach(work) }
  offer_undo.stop()
}

// Undoing past a change that was made in another tab would erase it, unless it's only a choice.
fn follow_other_tab() {
  if @is_behind { return }
  @seen = stored_text()
  if @reached?.caught_up_with(@shown) == @shown { return }
  @history.clear()
  offer_undo.stop()
}
