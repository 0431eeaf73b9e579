// Dragging a row of the outline. A folder that's dropped on another is merged into it, and a
// bookmark is moved there.
import browser
import icons { Icon }
import extra/sortable/dragging
import ./desk
import ./rules/changes { Change, Move, changed }
import ./rules/outline { top_id }
import ./wording { excuse, merge_effects, quoted }

pub var held: Int? = none

// The folder that the pointer is aiming at.
var under: Int? = none

live drag =
  dragging.drag<Int>(on.lift: lift(value), on.follow: aim(), on.drop: drop(), on.cancel: let_go())

live planned = change_for(@held, @under)
live hint = hint_for(@planned)

// The folder that a drop would go to right now.
pub live target: Int? = if @hint.is_allowed { @under } else { none }

data Hint { text: Text, detail: Text = "", is_allowed: Bool = false }

pub fn press(id: Int, handle: EventHandle) {
  if id != top_id { @drag.begin(id, handle) }
}

fn outline_element() -> HTMLElement? { document.query_selector(".outline")?.as<HTMLElement>() }

fn lift(id: Int) {
  @held = id
  if outline_element() is some(element) { @drag.capture_in(element) }
  aim()
}

fn aim() {
  row = document.element_from_point(@drag.pointer.x, @drag.pointer.y)?.closest("[data-item]")
  id = row?.get_attribute("data-item")?.to_int()
  @under = folder_at(id)
}

// A bookmark can be dropped among its new neighbors, but a merge has to be aimed at the folder
// itself, so that a near miss doesn't dissolve a folder into its parent.
fn folder_at(row: Int?) -> Int? {
  filed = desk.index.bookmarks.get(try row) else return row
  if desk.index.bookmarks.has(try @held) { filed.folder } else { none }
}

fn drop() {
  change = if @hint.is_allowed { copy @planned } else { none }
  let_go()
  if change is some(it) { desk.apply(it) }
}

fn let_go() {
  @held = none
  @under = none
}

task cancel_on_escape {
  run while @held is not none

  await Window.wait_for_key("Escape")
  @drag.stop()
  let_go()
}

task scroll_while_held {
  run while @held is not none

  var last_frame = await Window.next_frame()
  loop {
    now = await Window.next_frame()
    if outline_element() is some(element) { @drag.scroll_near_edges(element, now - last_frame) }
    last_frame = now
    aim()
  }
}

fn change_for(dragged: Int?, onto: Int?) -> Change? {
  (id, folder) = (try dragged, try onto)
  if desk.index.bookmarks.get(id) is some(filed) {
    return if filed.folder == folder { none } else { :move([Move { id, folder }]) }
  }

  if folder == id or folder == top_id { none } else { :merge([id], folder) }
}

// The change is tried on a copy, so the hint says exactly what a drop will do.
fn hint_for(plan: Change?) -> Hint {
  match plan {
    some(:move([move])) => Hint {
      text: "Move to {quoted(desk.index, move.folder)}",
      is_allowed: true,
    }
    some(:merge(sources, into)) => {
      after = changed(desk.current, :merge(sources, into)) catch refusal {
        return Hint { text: excuse(refusal) }
      }

      detail = merge_effects(after.removals_since(desk.current), 1)
      Hint { text: "Merge into {quoted(desk.index, into)}", detail, is_allowed: true }
    }
    else => Hint { text: "Drop it on another folder" }
  }
}

pub view DragCard() {
  id = @held else return

  <div
    class="drag-card"
    class.allowed={@hint.is_allowed}
    style.--x="{@drag.pointer.x}px"
    style.--y="{@drag.pointer.y}px"
  >
    <strong>
      if desk.index.places.has(id) { <Icon name={icons.folder} class="folder-icon"/> }
      <span>{desk.index.label(id) else ""}</span>
    </strong>
    <p>{@hint.text}</p>
    <small>{@hint.detail}</small>
  </div>
}
