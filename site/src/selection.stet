// What the outline is showing: its search, its open folders and the row that's selected.
import ./desk

pub var search = ""
var chosen: Int? = none

// This is none until the person opens or closes a folder.
pub var opened: List<Text>? = none

// A narrow window has room for only one pane. This says whether that's the outline.
pub var is_in_front = false

// A row that has left the outline is no longer selected.
pub live id: Int? = if @chosen is some(chosen) and desk.index.label(chosen) is not none {
  chosen
} else {
  none
}

pub fn set_search(text: Str) { @search = text }

pub fn set_opened(ids: [Text]) { @opened = ids.list() }

pub fn set_in_front(is_wanted: Bool) { @is_in_front = is_wanted }

pub fn select(row: Int?) { @chosen = row }

// The search is dropped, since it might hide the row.
pub fn show(row: Int) {
  @search = ""
  @chosen = row
  @is_in_front = true
}

pub fn clear() {
  @search = ""
  @chosen = none
  @opened = none
}
