// The list that's being tidied, and all that follows from it.
import ./rules/catalog { Catalog }
import ./rules/indented
import ./rules/library { Library }

const example_text: Str = embed "example.txt"

pub fn example() -> Library {
  Library.of(indented.read(example_text)) catch _ { panic("the example is only a few levels deep") }
}

pub live current = example()
pub live index = Catalog.of(@current.top)
