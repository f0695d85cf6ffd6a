// Hashes of how the program scores a fixed set of lists. store.tests has them on record for each
// method, to catch a change to reading or scoring that leaves `method` alone.
//
// Editing a set's samples changes its fingerprint too, so put new samples in a new set.
import codec
import random
import sha256 { Sha256 }
import unicode
import ./edit_distance { Ruler }
import ./edition { Edition }
import ./score { Measure }
import ./texts { all_texts }
import ./word_list { Vocabulary }

pub type SampleSet = characters | lines | words | measures | chance_levels | notes | placeholders

pub fn SampleSet.fingerprint(self, measure: Measure) -> Text {
  var recorder = Recorder { measure, ruler: Ruler.new(), hash: Sha256.new() }
  match self {
    :characters => recorder.add_characters()
    :lines => recorder.add_lines()
    :words => recorder.add_words()
    :measures => recorder.add_measures()
    :chance_levels => recorder.add_chance_levels()
    :notes => recorder.add_notes()
    :placeholders => recorder.add_placeholders()
  }

  codec.hex(recorder.hash.digest()[..8])
}

type Recorder { measure: Measure, ruler: Ruler, hash: Sha256 }

// It records only what a user could see, so a change that keeps every score keeps the fingerprint.
fn Recorder.add(edit self, first: Str, second: Str) {
  var vocabulary = Vocabulary.new()
  (ours, theirs) = (
    Edition.parse(first, edit vocabulary),
    Edition.parse(second, edit vocabulary),
  ) catch _ {
    @hash.add("unusable\n")
    return
  }

  found = score.compare(edit @ruler, ours.list, theirs.list, @measure)
  match (found.verdict(@measure, 1) else panic("it was just computed")) {
    :distance(distance) => @hash.add("{found.shared} {distance}\n")
    :incomparable => @hash.add("{found.shared}\n")
  }
}

// Tries the text as a word and in and around one, then in a meaning, and then against its other
// cases and normal forms.
fn Recorder.add_in_each_place(edit self, text: Str) {
  @add("x\t{text}\ny\t{text}a{text}b{text}", "x\ta\ny\tab")
  @add("{text}x{text}\tab\n{text}x\ta", "x\tabc\n{text}x{text}\tb")
  other = unicode.nfkd(unicode.upper(text)) + unicode.lower(text)
  @add("{text}\t{text}{text}", "{text}\t{other}\n{unicode.upper(text)}\t{text}a")
}

// The last two planes are left out, since they're all for private use.
fn Recorder.add_characters(edit self) {
  var list = ""
  for code in 0..0xf_0000 {
    character = Char.of(u32(code)) else continue
    if unicode.category(character) is :unassigned { continue }
    @add_in_each_place("{character}")
    if not character.is_space() { list.add("x{character}\ta{character}\n") }
  }

  // If any two characters are taken for the same, there are fewer meanings or fewer words.
  var vocabulary = Vocabulary.new()
  meanings = Edition.parse(list, edit vocabulary).list.words
  words = Set.of(meanings.values().flat_map(synonyms => copy synonyms[..]))
  @hash.add("{meanings.size} {words.size}\n")
}

// Every short mix of the characters that give a line its shape.
fn Recorder.add_lines(edit self) {
  shapes = all_texts([`"`, "\t", "\n", "\r", " ", "#", ",", "?", "a"], 5)
  quotings = all_texts([`"`, "a"], 9) + all_texts([`"`, "a", "\u{a0}", "\u{200e}"], 6)
  for text in shapes + quotings {
    @add(text, "a\taa")
    @add("a\t{text}\nb\tb", "a\taa\nb\tab")
    @add("{text}a\ta", "a\taa\n{text}a\taaa")
  }
}

// What lists use for gaps, notes and headers, and so what a later version might treat specially.
const likely_words =
  "N/A|n/a|n.a.|#N/A|NaN|NULL|null|none|None|nil|missing|unknown|XXX|xxx|...|(?)|(hund)|[hund]|"
    + "/hund/|<hund>|hund (old)|*hund|hund1|to eat|the dog|t\u{361}sʰa|a\u{303}\u{301}\u{323}|"
    + "स्त्री|한글|meaning|Meaning|MEANING|meanings|word|Word|WORD|words|gloss|concept|English|"
    + "form|IPA"

fn Recorder.add_words(edit self) {
  for first in 0x20..0x7f {
    for second in 0x20..0x7f { @add_in_each_place("{Char(u8(first))}{Char(u8(second))}") }
  }

  for text in all_texts(["?", "-", "–", " ", ".", "a", "\u{303}", "\u{200d}", "\u{200e}"], 4) {
    @add_in_each_place(text)
  }

  for meaning in likely_words.split('|') {
    @add_in_each_place(meaning)
    for word in likely_words.split('|') {
      @add("{meaning}\t{word}\nx\ta\n{meaning}\t{word}", "{meaning}\t{word}\nx\tb")
      @add("{meaning}\ta\nx\t{meaning}", "{word}\tab\nx\t{word}")
    }
  }
}

fn random_list(edit rng: random.Rng, meanings: Int, most_synonyms: Int, longest: Int) -> Text {
  var list = ""
  for meaning in 0..meanings {
    for _ in 0..rng.below(most_synonyms + 1) {
      word = List.filled_by(1 + rng.below(longest), _ => ["a", "e", "p", "b"][rng.below(4)])
      list.add("{meaning}\t{word.join("")}\n")
    }
  }

  list
}

// Lists with many meanings, many synonyms or long words, and means that end in exactly a half.
fn Recorder.add_measures(edit self) {
  var rng = random.new(1)
  sizes = [(1, 1, 5), (5, 3, 8), (2000, 2, 8), (2, 40, 12), (3, 2, 200)]
  for (meanings, most_synonyms, longest) in sizes {
    for _ in 0..20 {
      first = random_list(edit rng, meanings, most_synonyms, longest)
      @add(first, random_list(edit rng, meanings, most_synonyms, longest))
    }
  }

  for changed in 0..=128 {
    list = List.filled_by(128, meaning => "{meaning}\t{if meaning < changed { "b" } else { "a" }}")
    @add(list.join("\n"), list.join("\n").replace("b", "a"))
  }
}

// Chance levels of 0 or near it, and corrected distances that end in exactly a half.
fn Recorder.add_chance_levels(edit self) {
  var rng = random.new(2)
  for _ in 0..2000 {
    first = random_list(edit rng, 3, 4, 2)
    @add(first, random_list(edit rng, 3, 4, 2))
  }

  // Each meaning has a letter of its own, so the chance level is 1.
  for changed in 0..=8 { @add(lettered_list(0), lettered_list(changed)) }
}

fn lettered_list(changed: Int) -> Text {
  var list = ""
  for meaning in 0..128 {
    code = meaning + if meaning < changed { 0x5000 } else { 0x6000 }
    list.add("{meaning}\t{Char.of(u32(code)) else panic("it's Han")}\n")
  }

  list
}

// Every short mix of brackets and commas.
fn Recorder.add_notes(edit self) {
  for text in all_texts(["(", ")", "[", "]", ",", "a"], 6) { @add("x\t{text}", "x\ta,a") }
}

// Those that are gaps, and others that a later version might add.
const likely_placeholders = "XXX #N/A #NAME? #REF! #VALUE! #DIV/0! #NUM! #NULL! "
  + "XX XXXX #n/a #NAME #SPILL! #CALC! #ERROR! #NV #WERT! Err:502 ###"

fn Recorder.add_placeholders(edit self) {
  for word in likely_placeholders.words() {
    @add_in_each_place(word)
    @add("x\ta, {word}", "x\t{word}, b")
  }
}
