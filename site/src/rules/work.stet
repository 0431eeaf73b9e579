// All that's saved for one list, and that a step of undo goes back to.
import json { Json }
import ./choices { Choices }
import ./library { Library }

pub data Work {
  library: Library,
  is_example: Bool = false,
  choices: Choices = Choices {},
  // This goes up when the list is replaced or cleared, and not when it's edited.
  list_number: Int = 0,
}

pub Work is Json

// Choices belong to a list, and not to one version of it.
pub fn Work.with_choices_of(self, latest: Work) -> Work {
  if @list_number == latest.list_number { Work { ..self, choices: latest.choices } } else { self }
}

// Undoing a new folder frees its id, but a "Not there" that names it stays. No later folder may
// have that id, or it would be turned down too.
pub fn Work.with_ids_reserved(take self) -> Work {
  for (_, folder) in @choices.declined { @library.reserve(folder) }

  self
}
