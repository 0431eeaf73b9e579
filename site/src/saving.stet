// Keeps the work in the browser, and follows what other tabs save there. A tab never saves over a
// save that it hasn't shown.
import json
import storage
import ./example { example_work }
import ./history
import ./rules/work { Work }

const storage_key = "work"

// A tab is up to date for as long as it has shown every save, and `seen` is the text of the latest.
// Once it has missed one, it's behind until it's reloaded, and keeps its work to itself.
type Standing = up_to_date(seen: Text?) | behind(work: Work)

live slot = storage.slot(
  storage_key,
  example_work(),
  to_text: encoded,
  area: :unsent,
  on.outside_change: follow_other_tab(),
)

// A slot stops following the other tabs while it has a change that it couldn't save.
live other_tabs =
  storage.watch(storage_key, on.outside_change: if @slot.has_failed { check_for_missed_save() })

var standing = Standing.up_to_date(stored_text())

// The ids are reserved here, and not just at an undo, because a list can also arrive with a freed
// id: an earlier version of the page may have saved it right after such an undo. Every edit starts
// from this value, so none can give that id out.
pub live shown = (if @standing is :behind(work) { work } else { @slot.value }).with_ids_reserved()

pub live is_behind = @standing is :behind(_)
pub live is_unreadable = @slot.is_unreadable

// Every change to the work ends here. It's shown either way, and saved unless the tab is behind.
pub fn show_and_save(work: Work) {
  // A tab that was frozen hasn't heard of every save, so this looks for itself.
  check_for_missed_save()
  if @is_behind {
    @standing = :behind(work)
    return
  }

  @slot.set(work)
  @standing = :up_to_date(stored_text())
}

fn check_for_missed_save() {
  :up_to_date(seen) = @standing else return
  if stored_text() is some(text) and text != seen { @standing = :behind(@shown) }
}

fn follow_other_tab() {
  if @is_behind { return }
  @standing = :up_to_date(stored_text())
  history.forget_if_overtaken()
}

fn stored_text() -> Text? { Storage.get(:unsent, storage_key) }

fn encoded(work: Work) -> Text {
  json.encode_deep(work) catch _ { panic("an outline has too few levels for this to fail") }
}
