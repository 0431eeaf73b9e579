import ./address { Ignored }
import ./indented
import ./library { Library }
import ./lines { flatten }

pub const every_switch_on = Ignored { scheme: true, www: true, last_slash: true }

// Each item's id is the number of its line.
pub fn library_of(text: Str) -> Library { Library.of(indented.read(text)) }

pub fn outline_of(library: Library) -> Text { indented.write(flatten(library.top)).trim_end() }
