import ./texts { all_texts }

// Writes a list back as text, such as "dog=hund/köter", with a dot between letters if asked.
fn read_back(contents: [u8], between_letters: Str = "") -> Text {
  var vocabulary = Vocabulary.new()
  list = vocabulary.parse(contents)
  meanings = vocabulary.meanings.keys()
  letters = vocabulary.letters.keys()
  entries = list.words.map((meaning, synonyms) => {
    spellings = synonyms.map(word => word.map(letter => copy letters[letter]).join(between_letters))
    "{meanings[meaning]}={spellings.join("/")}"
  })

  entries.join(" ")
}

test "each line has a meaning and a word" {
  expect read_back("dog\thund\nwater\tvann") == "dog=hund water=vann"
  expect read_back("") == ""
}

test "comments, blank lines and what editors add are ignored" {
  expect read_back("\u{feff}dog\t hund \r\n\r\n # a\tb\tc\n\t\nsun \tsol\t\t\r\n")
    == "dog=hund sun=sol"
}

test "synonyms have commas between them, or lines of their own" {
  expect read_back("dog\thund, köter,\nsun\tsol\ndog\ttöle") == "dog=hund/köter/töle sun=sol"
}

// A bracket's partner is the first after it at which as many of its kind have closed as opened.
fn is_in_brackets(cell: Str, at: Int) -> Bool {
  ["()", "[]"].any(kind => {
    for start in 0..at {
      if cell[start] != kind[0] { continue }
      for end in start..cell.size {
        span = cell[start..end + 1]
        if span.count(kind[..1]) > span.count(kind[1..]) { continue }
        if end > at { return true }
        break
      }
    }

    false
  })
}

test "a comma separates synonyms just when it isn't between a bracket and its partner" {
  for cell in all_texts(["(", ")", "[", "]", ",", "a"], 7) {
    var marked = copy cell.bytes
    for at, byte in cell.bytes {
      if byte == ',' and not is_in_brackets(cell, at) { marked[at] = '/' }
    }

    words = marked.utf8_lossy().split('/').filter(word => not word.is_empty()).join("/")
    expect read_back("x\t{cell}") == if words.is_empty() { "" } else { "x={words}" }
  }
}

test "brackets and their contents are letters, and only pair within a cell" {
  expect read_back("x\t\"ö (é, b), c\"", ".") == "x=ö. .(.é.,. .b.)/c"
  expect read_back("x (\ta, b)\ny\t(a, b\ny\tc, d)") == "x (=a/b) y=(a/b/c/d)"
  expect read_back("x\t\{a, b}, <c, d>, （e, f）") == "x=\{a/b}/<c/d>/（e/f）"
}

test "case matters in a word, but not in a meaning" {
  expect read_back("Dog\thuNd\nDOG\thund") == "dog=huNd/hund"
}

test "a gap isn't a word" {
  expect read_back("dog\t\nsun\t?\nmoon\t - \nstar\t?, stern") == "star=stern"
}

const gap_marks = "?-\u{2010}\u{2011}\u{2012}\u{2013}\u{2014}\u{2015}\u{2212}"

// These come just before and after the dashes, or look like gap marks.
const other_marks = "a>.\u{2016}\u{2211}\u{2213}_¿"

test "a word is a gap just when it's all question marks and dashes, even among synonyms" {
  marks_to_try = (gap_marks + other_marks).char_list().map(mark => "{mark}")
  for word in all_texts(marks_to_try.map(mark => mark[..]), 3) {
    if word.chars.all(character => gap_marks.contains("{character}")) {
      expect read_back("x\t{word}\ny\t{word} , sol, {word}") == "y=sol"
    } else {
      expect read_back("x\t{word}") == "x={word}"
    }
  }
}

test "a gap may be of any length, but has no space inside it" {
  expect read_back("x\t{gap_marks.repeat(20)}\ny\t? ?") == "y=? ?"
}

const placeholders = "XXX #N/A #NAME? #REF! #VALUE! #DIV/0! #NUM! #NULL!"

test "ASJP's XXX and a spreadsheet's errors are gaps wherever a word can be, but not as meanings" {
  for gap in placeholders.words() {
    for cell in ["{gap}", "\u{a0}{gap} \r", quoted(gap), "{gap}\u{200e}", "{gap},{gap}, ?"] {
      expect read_back("x\t{cell}") == ""
    }

    expect read_back("x\t{gap}, a, {gap} ,b,{gap}\nx\t{gap}") == "x=a/b"
  }

  expect read_back("XXX\ta") == "xxx=a"
}

test "a word that's only like ASJP's XXX or a spreadsheet's error isn't a gap" {
  for gap in placeholders.words() {
    var words: List<Text> = [gap.lower_ascii(), "({gap})", "a (b, {gap}, c)", "{gap} {gap}"]
    for at in 0..gap.size { words.push("{gap[..at]}{gap[at + 1..]}") }
    for at in 0..=gap.size {
      for extra in "aX#?!-".chars { words.push("{gap[..at]}{extra}{gap[at..]}") }
    }

    for word in words { expect read_back("x\t{word}") == "x={word}" }
  }
}

test "a letter includes its marks, however they were typed" {
  expect read_back("hand\tma\u{303}o, m\u{e3}o", ".") == "hand=m.\u{e3}.o/m.\u{e3}.o"
  expect read_back("bread\tpɛ\u{303}, tʰa", ".") == "bread=p.ɛ\u{303}/t.ʰ.a"
}

// Many of these run together when they're displayed: the Devanagari, Bengali, Khmer and Burmese k,
// a Thai vowel, a Malayalam r and an old Korean consonant.
const characters: List<Text> = ["t", "ʰ", "क", "ক", "ក", "က", "ำ", "ൎ", "ᅀ"]

// A tilde, a tie, a vowel sign, a circle, four signs that stack consonants, and the two joiners.
const marks: List<Text> = [
  "",
  "\u{303}",
  "\u{361}",
  "\u{940}",
  "\u{20dd}",
  "\u{94d}",
  "\u{9cd}",
  "\u{17d2}",
  "\u{1039}",
  "\u{200c}",
  "\u{94d}\u{200d}",
]

test "in any script, a letter is one character and its marks, whatever comes next" {
  letter = characters[each(0..characters.size)] + marks[each(0..marks.size)]
  for next in characters {
    expect read_back("x\t{letter}{next}{letter}", ".") == "x={letter}.{next}.{letter}"
  }
}

test "marks that begin a word are a letter" {
  expect read_back("x\t\u{303}\u{301}a", ".") == "x=\u{303}\u{301}.a"
}

test "a mistake is reported with its line" {
  expect read_back("dog\thund\n\nsun sol") fails Mistake { line_number: 3, kind: :no_tab }
  expect read_back(" \thund") fails Mistake { line_number: 1, kind: :no_meaning }
  expect read_back("dog\thund\tnoun") fails Mistake { line_number: 1, kind: :extra_column }
  expect read_back("dog\t\thund") fails Mistake { line_number: 1, kind: :extra_column }
  expect read_back(['\n', 'a', '\t', 0xf6]) fails Mistake { line_number: 2, kind: :not_utf8 }
}

// An editor may show any of these as the end of a line.
table LineEnd         | characters: Str {
  lf                  | "\n"
  cr_lf               | "\r\n"
  cr                  | "\r"
  vertical_tab        | "\u{b}"
  form_feed           | "\u{c}"
  next_line           | "\u{85}"
  line_separator      | "\u{2028}"
  paragraph_separator | "\u{2029}"
}

table Line | characters: Str {
  word     | "dog\thund"
  synonyms | "sun\tsol, sunna\t"
  gap      | "moon\t"
  comment  | "# checked"
  blank    | ""
}

test "however its lines end, a list is refused or read as it looks" (lines: List<(Line, LineEnd)>) {
  typed = lines.map(((line, end)) => "{line.characters}{end.characters}").join("")
  found = read_back(typed) catch Mistake(_) {
    expect lines.any(((_, end)) => end is not :lf | :cr_lf)
    return
  }

  expect found == read_back(lines.map(((line, _)) => "{line.characters}\n").join(""))
}

test "a CR may end any cell, as it does when files with CR LF are pasted side by side" {
  expect read_back("# meanings\r\t# Danish\r\ndog\r\thund\r\r\n") == "dog=hund"
}

fn read_or_mistake(contents: Str) -> Text {
  read_back(contents, ".") catch mistake { "line {mistake.line_number}: {mistake.kind.name}" }
}

table Piece | characters: Str {
  dog       | "dog"
  hund      | "hund"
  quote     | `"`
  comma     | ","
  space     | " "
  hash      | "#"
  gap       | "?"
  cr        | "\r"
}

table Padding | characters: Str {
  nothing     | ""
  space       | " "
  no_break    | "\u{a0}"
  cr          | "\r"
}

data SheetCell { before: Padding, pieces: List<Piece>, after: Padding, is_quoted: Bool }

fn quoted(content: Str) -> Text { `"` + content.replace(`"`, `""`) + `"` }

fn SheetCell.content(self) -> Text {
  @pieces.first_items(3).map(piece => Text(piece.characters)).join("")
}

fn SheetCell.padded(self, content: Str) -> Text {
  "{@before.characters}{content}{@after.characters}"
}

// A cell that begins and ends with a quote of its own could be taken for a quoted one if left bare.
fn SheetCell.exported(self) -> Text {
  content = @content()
  has_to_be_quoted = content.trim().starts_with(`"`) and content.trim().ends_with(`"`)
  @padded(if @is_quoted or has_to_be_quoted { quoted(content) } else { content })
}

// The expected list has § for each of its own quotes, so reading it involves no quoting.
fn expect_quoting_to_change_nothing(rows: [List<SheetCell>]) {
  exported = rows.map(row => row.map(cell => cell.exported()).join("\t"))
  typed = rows.map(row => row.map(cell => cell.padded(cell.content())).join("\t"))
  expect read_or_mistake(exported.join("\n"))
    == read_or_mistake(typed.join("\n").replace(`"`, "§")).replace("§", `"`)
}

test "a list is read the same whichever of its cells are quoted" (rows: List<[SheetCell; 2]>) {
  expect_quoting_to_change_nothing(rows.map(row => copy row[..]))
}

test "a row with any number of cells is read the same whichever of them are quoted" (
  row: List<SheetCell>,
) {
  expect_quoting_to_change_nothing([row])
}

test "a quote is a letter in any cell that quoting couldn't have made" {
  cells = all_texts([`"`, "a"], 8)
  contents = Map.of(cells, content => (quoted(content), copy content))
  for cell in cells {
    word = contents.get(cell) else cell
    expect read_back("x\t{cell}") == if word.is_empty() { "" } else { "x={word}" }
  }
}

test "a cell is unquoted once, even if its word begins and ends with a quote of its own" {
  expect read_back("x\t" + `"""a"""`) == `x="a"`
  expect read_back("x\t" + `"a"`) == "x=a"
}

test "quotes never join cells or lines, and don't hide a comma" {
  expect read_back("\"dog\thund\"") == `"dog=hund"`
  expect read_back("dog\t\"hund\nsun\tsol\"") == `dog="hund sun=sol"`
  expect read_back("dog\t\"hund\tköter\"") fails Mistake { line_number: 1, kind: :extra_column }
  expect read_back("dog\t\"hund\nköter\"") fails Mistake { line_number: 2, kind: :no_tab }
  expect read_back("dog\t\"hund, köter\"") == "dog=hund/köter"
}

fn in_case(name: Str, capitals: u8) -> Text {
  var text = ""
  for at, letter in name.char_list() {
    text.add(if (capitals >> at) & 1 == 1 { "{letter}".upper_ascii() } else { "{letter}" })
  }

  text
}

data Header { meaning_capitals: u8, word_capitals: u8, padding: Padding, is_quoted: Bool }

fn Header.line(self) -> Text {
  cells = [in_case("meaning", @meaning_capitals), in_case("word", @word_capitals)]
  cells
    .map(cell => (if @is_quoted { quoted(cell) } else { copy cell }) + @padding.characters)
    .join("\t")
}

test "headers change nothing, in any case and wherever they stand" (lines: List<(Line, Header?)>) {
  with_headers = lines.map(((line, header)) => "{line.characters}\n{header?.line() else ""}\n")
  expect read_back(with_headers.join(""))
    == read_back(lines.map(((line, _)) => "{line.characters}\n").join(""))
}

test "only a line whose cells are meaning and word is taken for a header" {
  expect read_back("meaning\tsense\nword\tword") == "meaning=sense word=word"
  expect read_back("word\tmeaning\ngloss\tform") == "word=meaning gloss=form"
  expect read_back("meaning\tword, sense\nmeanings\tword") == "meaning=word/sense meanings=word"
  expect read_back("meaning\twords\nmeaning\tword,") == "meaning=words/word"
  expect read_back("meaning\tword\tnotes") fails Mistake { line_number: 1, kind: :extra_column }
}

test "a header still counts in the number of a line with a mistake" {
  expect read_back("meaning\tword\ndog") fails Mistake { line_number: 2, kind: :no_tab }
}

const invisibles = "\u{ad}\u{61c}\u{200b}\u{200e}\u{200f}\u{202a}\u{202b}\u{202c}\u{202d}\u{202e}"
  + "\u{2060}\u{2066}\u{2067}\u{2068}\u{2069}\u{feff}"

// Between them, these depend on every step of reading a line.
const lists_to_paste_into: List<Text> = [
  "Meaning\tWord\r\n # note\n\t\ndog\t hund , ?–\t\t\r\nma\u{303}o\tma\u{303}o",
  "\"cat\"\t \"k\"\"at, \"\"\" \t\"\"\n\"\"",
  "dog\thund\n \tsol",
  "dog\thu\rnd",
]

test "an invisible character changes nothing, wherever it is" {
  list = lists_to_paste_into[each(0..lists_to_paste_into.size)]
  expected = read_or_mistake(list)
  for at in 0..=list.size {
    if not list.is_boundary(at) { continue }
    for pasted in invisibles.char_list().map(character => "{character}") + [Text(invisibles)] {
      expect read_or_mistake("{list[..at]}{pasted}{list[at..]}") == expected
    }
  }
}

test "only the listed invisible characters are ignored, and not the joiners" {
  for code in 0x21..0x1_0000 {
    character = Char.of(u32(code)) else continue
    if character.is_space() { continue }
    expect (read_back("x\ta{character}b") == "x=ab") == invisibles.contains("{character}")
  }
}

test "bytes on both sides of an invisible character don't join up into a letter" {
  expect read_back(concat(["dog\tk", [0xc3], "\u{200e}", [0xb6]])) fails Mistake {
    line_number: 1,
    kind: :not_utf8,
  }
}

test "any text is read or refused, without a panic" (meaning: Text, word: Text, rest: List<u8>) {
  _ = read_back(concat(["{meaning}\t{word}\n", rest])) catch Mistake(_) { "" }
}
