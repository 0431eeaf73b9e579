// This is written out again, so that a word can't come or go unnoticed.
const expected_fillers = """
  about after again all also and any are back been before best better but can com complete could did
  does doing don down easy ever every first for free from get getting good great guide had has have
  her here his home how htm html http https index into introduction its just know last like make
  making many more most much need new next not now off official old one online only org other our
  out over page part php quick really review she should simple site some started than that the
  their them then there these they thing this three tip top two ultimate untitled use using very
  video was way website welcome were what when where which who why will with without would www you
  your
  """

expect fillers.join(" ") == expected_fillers.replace("\n", " ")

test "a filler says nothing, in any letter case" {
  for filler in expected_fillers.words() {
    expect stems_of("{filler} rye {filler.upper_ascii()}") == ["rye"]
  }
}

expect stems_of("Go to 2024 by car: mp3 guides") == ["car", "mp3"]

test "each kind of plural has the stem of its singular" {
  (one, many) = each(
    ("glass", "glasses"),
    ("berry", "berries"),
    ("cookie", "cookies"),
    ("potato", "potatoes"),
    ("dish", "dishes"),
    ("beach", "beaches"),
    ("box", "boxes"),
    ("pie", "pies"),
    ("toe", "toes"),
  )
  expect stem_of(one) is not none and stem_of(one) == stem_of(many)
}

// Two letters say as little in Russian as in English, but two Chinese characters are a word.
expect stems_of("суп на обед 的 食谱") == ["суп", "обед", "食谱"]
