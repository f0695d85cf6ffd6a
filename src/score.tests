import ./word_list { Vocabulary }

fn score_of(first: Str, second: Str) -> Score {
  var vocabulary = Vocabulary.new(), ruler = Ruler.new()
  compare(edit ruler, vocabulary.parse(first), vocabulary.parse(second))
}

fn shown(first: Str, second: Str, min_shared: MinShared = 1) -> Text {
  match score_of(first, second).verdict(min_shared) {
    :distance(distance) => "{distance}"
    :incomparable => "incomparable"
  }
}

test "the distance is the mean share of the longer word that has to change" {
  expect shown("dog\thund", "dog\thund") == "0.000000"
  expect shown("dog\thund", "dog\tperro") == "1.000000"
  expect shown("dog\thund", "dog\thound") == "0.200000"
  expect shown("sun\tsol", "sun\tsun") == "0.666667"
  expect shown("dog\thund\nsun\tsol", "sun\tsun\ndog\thound") == "0.433333"
}

test "an exact half of a millionth rounds to the even digit" {
  (changed, expected) = each((1, "0.007812"), (3, "0.023438"))
  first = List.filled_by(128, meaning => "{meaning}\ta")
  second = List.filled_by(128, meaning => "{meaning}\t{if meaning < changed { "b" } else { "a" }}")
  expect shown(first.join("\n"), second.join("\n")) == expected
}

test "each consonant of a conjunct is a letter" {
  expect shown("woman\tस्त्री", "woman\tस्त्रा") == "0.333333"
}

test "only words with the same meaning are compared" {
  expect shown("dog\thund\nsun\tsol", "moon\tsol\ndog\thound\nsun\t?") == "0.200000"
}

test "the closest synonyms count" {
  expect shown("dog\tköter, hund", "dog\thound, dog") == "0.200000"
}

test "too few shared meanings are incomparable" {
  (first, second) = ("dog\thund\nsun\tsol\nmoon\tmåne", "dog\thund\nsun\tsol\nstar\tstjärna")
  expect shown(first, second, min_shared: 2) == "0.000000"
  expect shown(first, second, min_shared: 3) == "incomparable"
  expect shown("dog\thund", "sun\tsol") == "incomparable"
  expect shown("", "") == "incomparable"
}

type Spelling = a | ab | ba | abc | cabba

test "the order of the two lists doesn't matter" (
  first: List<(Spelling, Spelling)>,
  second: List<(Spelling, Spelling)>,
) {
  texts = [first, second].map(lines => {
    lines.map(((meaning, word)) => "{meaning.name}\t{word.name}").join("\n")
  })

  expect score_of(texts[0], texts[1]) == score_of(texts[1], texts[0])
}
