// The made-up list, which the page shows until it has one of the person's own.
import ./rules/indented
import ./rules/library { Library }
import ./rules/work { Work }

const example_text: Str = embed "example.txt"

pub fn example_work() -> Work {
  library = Library.of(indented.read(example_text)) catch _ { panic("the example is shallow") }
  Work { library, is_example: true }
}
