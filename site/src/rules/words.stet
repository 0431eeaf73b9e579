// Splits titles and folder names into the words that say what they're about.
import text_search
import unicode

const filler_text = """
  about after again all also and any are back been before best better but can com complete could did
  does doing don down easy ever every first for free from get getting good great guide had has have
  her here his home how htm html http https index into introduction its just know last like make
  making many more most much need new next not now off official old one online only org other our
  out over page part php quick really review she should simple site some started than that the
  their them then there these they thing this three tip top two ultimate untitled use using very
  video was way website welcome were what when where which who why will with without would www you
  your
  """
const fillers: List<Text> = filler_text.words().list().map(word => Text(word))

const plural_endings: List<(Text, Text)> = [
  ("sses", "ss"), ("ies", "y"), ("ie", "y"), ("toes", "to"), ("shes", "sh"), ("ches", "ch"),
  ("xes", "x"), ("s", ""),
]

// How the stems of a word and its plural end where `singular` leaves them apart, as it does for
// "lens" and "lenses", or "shelf" and "shelves".
const unjoined_endings: List<(Text, Text)> = [
  ("", "se"), ("o", "oe"), ("z", "ze"), ("z", "zze"), ("f", "ve"), ("ife", "ive"), ("che", "ch"),
  ("xe", "x"), ("sse", "ss"),
]

// Cuts a text into words and the gaps between them, which together are the whole text.
pub fn runs_of(text: Str) -> List<Text> {
  var runs = List<Text>(), was_in_word = false
  for character in text.chars {
    is_in_word = unicode.is_word_char(character) and character != '_'
    if runs.is_empty() or is_in_word != was_in_word { runs.push("") }
    runs[runs.size - 1].push_char(character)
    was_in_word = is_in_word
  }

  runs
}

// The form in which a word is compared, or none if the word says nothing.
pub fn stem_of(run: Str) -> Text? {
  word = text_search.fold(run)
  if unicode.display_width(word) < 3
      or not word.char_list().any(character => unicode.is_letter(character)) {
    return none
  }

  stem = singular(word)
  if fillers.has(word) or fillers.has(stem) { none } else { stem }
}

pub fn stems_of(text: Str) -> List<Text> {
  Set.of(runs_of(text).filter_map(run => stem_of(run))).into_list()
}

// This only has to give a word and its plural the same form, so "cookie" becomes "cooky".
pub fn singular(word: Str) -> Text {
  if word.ends_with("ss") { return word }
  for (ending, replacement) in plural_endings {
    if word.strip_suffix(ending) is some(start) and start.size >= 2 {
      return "{start}{replacement}"
    }
  }

  word
}

// This leans toward yes, as for "tea" and "tease", so it's no way to match one title with another.
pub fn may_be_one_word(stem: Str, other: Str) -> Bool {
  stem == other or may_be_plural_of(stem, other) or may_be_plural_of(other, stem)
}

fn may_be_plural_of(one: Str, many: Str) -> Bool {
  unjoined_endings.any(
    ((ending, plural)) => one.strip_suffix(ending) is some(start) and many == "{start}{plural}"
  )
}

expect not may_be_one_word("plan", "plane") and not may_be_one_word("safe", "save")

expect stems_of("Tomatoes, cookies, berries, pies, glasses & CRÊPES")
  == stems_of("tomato cookie berry pie glass crepe")

expect stems_of("How to make the 100 best things — CSS tips for CSS") == ["css"]
