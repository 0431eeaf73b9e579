// This tab's steps of undo and redo, and the toast that offers to undo the latest.
import extra/undo
import widgets/toasts
import ./rules/work { Work }
import ./saving

var steps = undo.History<Work>.new(max_steps: 50)

// Where this tab's last step, undo or redo led, to tell whether another tab has gone on from there.
var last_result: Work? = none

pub live can_undo = @steps.can_undo()
pub live can_redo = @steps.can_redo()

// Changes the work as one step of undo. `news` is what the toast says of it.
pub fn take_step(work: Work, news: Text) {
  @steps.record(saving.shown)
  finish_step(work)
  offer_undo(news)
}

// Undo and redo take no choice back, so they carry the latest ones along.
pub fn step_back() {
  var work = copy saving.shown
  if @steps.undo(edit work) { finish_step(work.with_choices_of(saving.shown)) }
  offer_undo.stop()
}

pub fn step_forward() {
  var work = copy saving.shown
  if @steps.redo(edit work) { finish_step(work.with_choices_of(saving.shown)) }
  offer_undo.stop()
}

fn finish_step(work: Work) {
  saving.show_and_save(work)
  @last_result = saving.shown
}

// Undoing past a change that was made in another tab would erase it, unless it's only a choice. An
// id that has been reserved there counts as a change, since a redo here could give it to a folder.
pub fn forget_if_overtaken() {
  if @last_result?.with_choices_of(saving.shown) == saving.shown { return }
  @steps.clear()
  offer_undo.stop()
}

// Any later step takes this toast away, so its button can only undo what it describes.
action offer_undo(news: Text) {
  restart if running

  if await toasts.show_with_button(news, "Undo that", kind: :success, duration: 6s) { step_back() }
}
