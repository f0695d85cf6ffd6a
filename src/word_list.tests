// Writes a list back as text, such as "dog=hund/köter", with a dot between letters if asked.
fn read_back(contents: [u8], between_letters: Str = "") -> Text {
  var vocabulary = Vocabulary.new()
  list = vocabulary.parse(contents)
  meanings = vocabulary.meanings.keys()
  letters = vocabulary.letters.keys()
  entries = list.words.map((meaning, synonyms) => {
    spellings = synonyms.map(word => word.map(letter => copy letters[letter]).join(between_letters))
    "{meanings[meaning]}={spellings.join("/")}"
  })

  entries.join(" ")
}

test "each line has a meaning and a word" {
  expect read_back("dog\thund\nwater\tvann") == "dog=hund water=vann"
  expect read_back("") == ""
}

test "comments, blank lines and what editors add are ignored" {
  expect read_back("\u{feff}dog\t hund \r\n\r\n # a\tb\tc\n\t\nsun \tsol\t\t\r\n")
    == "dog=hund sun=sol"
}

test "synonyms have commas between them, or lines of their own" {
  expect read_back("dog\thund, köter,\nsun\tsol\ndog\ttöle") == "dog=hund/köter/töle sun=sol"
}

test "case matters in a word, but not in a meaning" {
  expect read_back("Dog\thuNd\nDOG\thund") == "dog=huNd/hund"
}

test "a gap isn't a word" {
  expect read_back("dog\t\nsun\t?\nmoon\t - \nstar\t?, stern") == "star=stern"
}

test "a letter includes its marks, however they were typed" {
  expect read_back("hand\tma\u{303}o, m\u{e3}o", ".") == "hand=m.\u{e3}.o/m.\u{e3}.o"
  expect read_back("bread\tpɛ\u{303}, tʰa", ".") == "bread=p.ɛ\u{303}/t.ʰ.a"
}

// Many of these run together when they're displayed: the Devanagari, Bengali, Khmer and Burmese k,
// a Thai vowel, a Malayalam r and an old Korean consonant.
const characters: List<Text> = ["t", "ʰ", "क", "ক", "ក", "က", "ำ", "ൎ", "ᅀ"]

// A tilde, a tie, a vowel sign, a circle, four signs that stack consonants, and the two joiners.
const marks: List<Text> = [
  "",
  "\u{303}",
  "\u{361}",
  "\u{940}",
  "\u{20dd}",
  "\u{94d}",
  "\u{9cd}",
  "\u{17d2}",
  "\u{1039}",
  "\u{200c}",
  "\u{94d}\u{200d}",
]

test "in any script, a letter is one character and its marks, whatever comes next" {
  letter = characters[each(0..characters.size)] + marks[each(0..marks.size)]
  for next in characters {
    expect read_back("x\t{letter}{next}{letter}", ".") == "x={letter}.{next}.{letter}"
  }
}

test "marks that begin a word are a letter" {
  expect read_back("x\t\u{303}\u{301}a", ".") == "x=\u{303}\u{301}.a"
}

test "a mistake is reported with its line" {
  expect read_back("dog\thund\n\nsun sol") fails Mistake { line_number: 3, kind: :no_tab }
  expect read_back(" \thund") fails Mistake { line_number: 1, kind: :no_meaning }
  expect read_back("dog\thund\tnoun") fails Mistake { line_number: 1, kind: :extra_column }
  expect read_back("dog\t\thund") fails Mistake { line_number: 1, kind: :extra_column }
  expect read_back(['\n', 'a', '\t', 0xf6]) fails Mistake { line_number: 2, kind: :not_utf8 }
}

// An editor may show any of these as the end of a line.
table LineEnd         | characters: Str {
  lf                  | "\n"
  cr_lf               | "\r\n"
  cr                  | "\r"
  vertical_tab        | "\u{b}"
  form_feed           | "\u{c}"
  next_line           | "\u{85}"
  line_separator      | "\u{2028}"
  paragraph_separator | "\u{2029}"
}

table Line | characters: Str {
  word     | "dog\thund"
  synonyms | "sun\tsol, sunna\t"
  gap      | "moon\t"
  comment  | "# checked"
  blank    | ""
}

test "however its lines end, a list is refused or read as it looks" (lines: List<(Line, LineEnd)>) {
  typed = lines.map(((line, end)) => "{line.characters}{end.characters}").join("")
  found = read_back(typed) catch Mistake(_) {
    expect lines.any(((_, end)) => end is not :lf | :cr_lf)
    return
  }

  expect found == read_back(lines.map(((line, _)) => "{line.characters}\n").join(""))
}

test "a CR may end any cell, as it does when files with CR LF are pasted side by side" {
  expect read_back("# meanings\r\t# Danish\r\ndog\r\thund\r\r\n") == "dog=hund"
}

test "any text is read or refused, without a panic" (meaning: Text, word: Text, rest: List<u8>) {
  _ = read_back(concat(["{meaning}\t{word}\n", rest])) catch Mistake(_) { "" }
}
