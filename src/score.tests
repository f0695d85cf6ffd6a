import ./word_list { Vocabulary }

fn score_of(first: Str, second: Str, measure: Measure = :plain) -> Score {
  var vocabulary = Vocabulary.new(), ruler = Ruler.new()
  compare(edit ruler, vocabulary.parse(first), vocabulary.parse(second), measure)
}

fn shown(first: Str, second: Str, min_shared: MinShared = 1, measure: Measure = :plain) -> Text {
  match score_of(first, second, measure).verdict(measure, min_shared) {
    some(:distance(distance)) => "{distance}"
    some(:incomparable) => "incomparable"
    none => "not computed"
  }
}

test "the distance is the mean share of the longer word that has to change" {
  expect shown("dog\thund", "dog\thund") == "0.000000"
  expect shown("dog\thund", "dog\tperro") == "1.000000"
  expect shown("dog\thund", "dog\thound") == "0.200000"
  expect shown("sun\tsol", "sun\tsun") == "0.666667"
  expect shown("dog\thund\nsun\tsol", "sun\tsun\ndog\thound") == "0.433333"
}

test "an exact half of a millionth rounds to the even digit" {
  (changed, expected) = each((1, "0.007812"), (3, "0.023438"))
  first = List.filled_by(128, meaning => "{meaning}\ta")
  second = List.filled_by(128, meaning => "{meaning}\t{if meaning < changed { "b" } else { "a" }}")
  expect shown(first.join("\n"), second.join("\n")) == expected
}

test "each consonant of a conjunct is a letter" {
  expect shown("woman\tस्त्री", "woman\tस्त्रा") == "0.333333"
}

test "only words with the same meaning are compared" {
  expect shown("dog\thund\nsun\tsol", "moon\tsol\ndog\thound\nsun\t?") == "0.200000"
}

test "the closest synonyms count" {
  expect shown("dog\tköter, hund", "dog\thound, dog") == "0.200000"
}

test "too few shared meanings are incomparable" {
  (first, second) = ("dog\thund\nsun\tsol\nmoon\tmåne", "dog\thund\nsun\tsol\nstar\tstjärna")
  expect shown(first, second, min_shared: 2) == "0.000000"
  expect shown(first, second, min_shared: 3) == "incomparable"
  expect shown("dog\thund", "sun\tsol") == "incomparable"
  expect shown("", "") == "incomparable"
}

type Spelling = a | ab | ba | abc | cabba

test "the order of the two lists doesn't matter" (
  first: List<(Spelling, Spelling)>,
  second: List<(Spelling, Spelling)>,
) {
  texts = [first, second].map(lines => {
    lines.map(((meaning, word)) => "{meaning.name}\t{word.name}").join("\n")
  })

  for measure in Measure.all {
    expect score_of(texts[0], texts[1], measure) == score_of(texts[1], texts[0], measure)
  }
}

// Each list is written as its words, whose meanings are their positions.
fn corrected(first: Str, second: Str, min_shared: MinShared = 1) -> Text {
  texts = [first, second].map(list => {
    words = list.words().list()
    List.filled_by(words.size, meaning => "{meaning}\t{words[meaning]}").join("\n")
  })

  shown(texts[0], texts[1], min_shared, :corrected)
}

test "the corrected distance is the plain one over the chance level, and can exceed 1" {
  expect corrected("hund sol", "hund sol") == "0.000000"
  expect corrected("pata taka kapa", "pfot,hund tag kopf") == "0.636364"
  expect corrected("pata taka kapa", "kaka tata papa") == "1.000000"
  expect corrected("pfot,hund tag", "taka pata") == "1.400000"
}

test "meanings that aren't shared play no part in the chance level" {
  expect corrected("pata taka kapa tag ?", "pfot,hund tag kopf ? pata") == "0.636364"
}

// 1 over a chance level of 1/6 that was rounded first would be 5.999988.
test "neither the distance nor the chance level is rounded first" {
  expect corrected("aaa bbb", "bbc aaa") == "6.000000"
  expect corrected("aaa bbb", "bba aaa") == "5.000000"
}

// Each meaning has its own letter, so the chance level is 1.
test "an exact half of a millionth in a corrected distance rounds to the even digit" {
  (changed, expected) = each((1, "0.007812"), (3, "0.023438"))
  letters = List.filled_by(131, number => "{Char.of(u32(0x4e00 + number)) else panic("it's Han")}")
  second = letters[128..128 + changed] + letters[changed..128]
  expect corrected(letters[..128].join(" "), second.join(" ")) == expected
}

test "a pair with no chance level, or one of 0, has no corrected distance" {
  expect corrected("", "") == "incomparable"
  expect corrected("hund sol ?", "hond ? maan") == "incomparable"
  expect corrected("a a", "a a") == "incomparable"
  expect corrected("pata taka", "taka pata") == "incomparable"
  expect corrected("a b c", "b,c a,c a,b") == "incomparable"
}

test "the minimum of shared meanings holds for a corrected distance" {
  expect corrected("hund sol", "hund sol", min_shared: 2) == "0.000000"
  expect corrected("hund sol", "hund sol", min_shared: 3) == "incomparable"
}

test "a corrected score has the plain distance, and a plain one has no correction" {
  (first, second) = ("dog\thund\nsun\tsol", each("dog\thond\nsun\tzon", "dog\thond", ""))
  plain = score_of(first, second)
  expect score_of(first, second, :corrected).verdict(:plain, 1) == plain.verdict(:plain, 1)
  expect plain.verdict(:corrected, each(1, 20)) is none
}
