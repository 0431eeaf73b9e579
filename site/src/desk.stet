// The list that's being tidied, as the views read it, and the ways in which they can change it.
// history.stet makes a change a step of undo, and saving.stet keeps it in the browser.
import widgets/toasts
import ./example { example_work }
import ./history
import ./rules/catalog { Catalog }
import ./rules/changes { Change, changed, tidied }
import ./rules/choices { Choices }
import ./rules/library { Library, Refusal }
import ./rules/lines { Line }
import ./rules/work { Work }
import ./saving
import ./wording

pub live current = saving.shown.library
pub live chosen = saving.shown.choices
pub live list_number = saving.shown.list_number
pub live is_example = saving.shown.is_example
pub live index = Catalog.of(@current.top)
pub live strays = @index.strays(@chosen.left)

pub live left_in_place =
  @index.bookmarks.values().filter(it => @chosen.is_left_in_place(it, @index))

pub fn apply(change: Change) {
  take_edit_as_step(change, changed(@current, change)) catch refusal { warn(refusal) }
}

// The buttons under Strays and Duplicates call this in place of `apply`, since it refuses to
// disturb a bookmark that's left in place.
pub fn tidy(change: Change) {
  tidy_or_fail(change) catch refusal { warn(refusal) }
}

pub fn tidy_or_fail(change: Change) { take_edit_as_step(change, tidied(@current, change, @chosen)) }

fn warn(refusal: Refusal) { toasts.show(wording.excuse(refusal), kind: :warning) }

fn take_edit_as_step(change: Change, edited: Library) {
  news = wording.news(change, @index, edited.removals_since(@current))
  history.take_step(Work { ..saving.shown, library: edited }, news)
}

pub fn add(lines: [Line]) {
  var library = @current
  library.add_lines(lines)
  history.take_step(Work { ..saving.shown, library, is_example: false }, "Added to your list.")
}

pub fn replace_with(lines: [Line]) {
  start_list(Work { library: Library.of(lines) }, "Loaded your list.")
}

pub fn erase() {
  start_list(example_work(), "Cleared your list and its record.")
}

fn start_list(work: Work, news: Text) {
  history.take_step(Work { ..work, list_number: @list_number + 1 }, news)
}

// Making a choice isn't a step of undo.
pub fn choose(make_choice: pure fn(edit Choices)) {
  var work = copy saving.shown
  make_choice(edit work.choices)
  saving.show_and_save(work)
}
