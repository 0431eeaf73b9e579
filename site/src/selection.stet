// What the outline is showing: its search, and the row that's selected.
import ./desk

pub var search = ""
var chosen: Int? = none

// A row that has left the outline is no longer selected.
pub live id: Int? = if @chosen is some(chosen) and desk.index.label(chosen) is not none {
  chosen
} else {
  none
}

pub fn set_search(text: Str) { @search = text }

pub fn select(row: Int?) { @chosen = row }

// The search is dropped, since it might hide the row.
pub fn show(row: Int) {
  @search = ""
  @chosen = row
}

pub fn clear() {
  @search = ""
  @chosen = none
}
