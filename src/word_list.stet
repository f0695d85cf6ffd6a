// Reads a word list. Each line has a meaning, a tab, and the words for that meaning.
//
// A change to how a list is read makes saved results wrong, so raise `method` in store.stet with
// it.
import unicode

// Meanings and letters are numbered as they're first seen, so that comparing them is cheap. Lists
// can only be compared if they were read with the same Vocabulary.
pub type Vocabulary { meanings: Map<Text, Size> = Map(), letters: Map<Text, Size> = Map() }

pub type Meaning = Size
pub type Letter = Size
pub type Word = List<Letter> where it.size > 0
pub type Synonyms = List<Word> where it.size > 0

// A meaning that has no word is left out.
pub data WordList { words: Map<Meaning, Synonyms> }

pub table MistakeKind | message: Str {
  not_utf8            | "the text isn't UTF-8"
  other_line_end      | "lines have to end in LF or CR LF"
  no_tab              | "expected a meaning, a tab and a word"
  no_meaning          | "the meaning is missing"
  extra_column        | "expected only two columns (put commas between synonyms)"
}

pub data Mistake { line_number: Int, kind: MistakeKind }

pub fn Vocabulary.new() -> Vocabulary { Vocabulary {} }

pub fn Vocabulary.parse(edit self, contents: [u8]) -> WordList {
  var words = Map<Meaning, Synonyms>(), line_number = 0
  for line in contents.split('\n') {
    line_number += 1
    text = line.utf8() else fail Mistake { line_number, kind: :not_utf8 }
    typed = unquote_cells(without_invisibles(text))
    (name, spellings) =
      (split_line(typed) catch kind { fail Mistake { line_number, kind } }) else continue
    key = unicode.name_key(name)
    if is_header(key, spellings) { continue }
    meaning = number_of(edit @meanings, key)
    for spelling in split_synonyms(spellings) {
      word = @parse_word(unicode.trim(spelling)) else continue
      if edit words.get(meaning) is some(synonyms) {
        synonyms.push(word)
      } else {
        words[meaning] = [word]
      }
    }
  }

  WordList { words }
}

fn without_invisibles(line: Str) -> Text {
  if line.is_ascii() { return line }
  unicode.split_where(line, is_invisible).join("")
}

// The soft hyphen, zero-width space, word joiner, byte-order mark and controls of text's direction.
// The zero-width joiner and non-joiner aren't among them, since some scripts spell with those.
fn is_invisible(character: Char) -> Bool {
  character is '\u{ad}' | '\u{200b}' | '\u{2060}' | '\u{feff}'
    or character is '\u{61c}' | '\u{200e}' | '\u{200f}'
    or character is '\u{202a}'..='\u{202e}' | '\u{2066}'..='\u{2069}'
}

// The line is cut into cells first, so quotes never join two.
fn unquote_cells(line: Str) -> Text {
  if not line.has('"') { return line }
  line.split('\t').map(cell => unquote(cell) else cell).join("\t")
}

// Returns none if the cell isn't quoted. Its quotes are then letters, as in X-SAMPA and ASJP.
fn unquote(cell: Str) -> Text? {
  (before, rest) = unicode.split_prefix_where(cell, character => character.is_space())
  (content, after) = unicode.split_suffix_where(rest, character => character.is_space())
  inside = try content.strip_prefix(`"`)?.strip_suffix(`"`)
  parts = inside.split_text(`""`)
  if parts.any(part => part.has('"')) { return none }
  "{before}{parts.join(`"`)}{after}"
}

// Returns a line's meaning and its words, or none for a blank line or a comment.
fn split_line(text: Str) -> (Str, Str)? {
  trimmed = unicode.trim(text)
  if trimmed.split('\t').any(spans_lines) { fail MistakeKind.other_line_end }
  if trimmed.is_empty() or trimmed.starts_with("#") { return none }

  (meaning, some(spellings)) = text.cut('\t') else fail MistakeKind.no_tab
  if unicode.trim(meaning).is_empty() { fail MistakeKind.no_meaning }

  // A spreadsheet may add empty cells at the end of a row.
  if spellings.trim_end().has('\t') { fail MistakeKind.extra_column }
  (meaning, spellings)
}

fn is_header(meaning_key: Str, spellings: Str) -> Bool {
  meaning_key == "meaning" and unicode.name_key(spellings) == "word"
}

// What an editor shows as the next line mustn't pass for more of a comment or a word.
fn spans_lines(cell: Str) -> Bool {
  (content, _) = unicode.split_suffix_where(cell, character => character.is_space())
  content.chars.any(
    character => character is '\r' | '\u{b}' | '\u{c}' | '\u{85}' | '\u{2028}' | '\u{2029}'
  )
}

// A comma between a bracket and its partner is a letter. Whether a bracket has a partner isn't
// known until that comes, so a closing bracket takes back the commas since its opening one.
fn split_synonyms(cell: Str) -> List<Str> {
  var separators = List<Int>(), open_round = List<Int>(), open_square = List<Int>()
  for at, byte in cell.bytes {
    match byte {
      ',' => separators.push(at)
      '(' => open_round.push(at)
      '[' => open_square.push(at)
      ')' | ']' => {
        opened = (if byte == ')' { open_round.pop() } else { open_square.pop() }) else continue
        separators.truncate(separators.partition_point(comma => comma < opened))
      }
      else => {}
    }
  }

  var synonyms = List<Str>(), start = 0
  for comma in separators {
    synonyms.push(cell[start..comma])
    start = comma + 1
  }

  synonyms.push(cell[start..])
  synonyms
}

// Returns none for a gap. If "?" counted as a word, two lists' gaps would be a perfect match.
fn Vocabulary.parse_word(edit self, spelling: Str) -> Word? {
  if spelling.chars.all(is_gap_mark) or is_placeholder(spelling) { return none }
  composed = unicode.nfc(spelling)
  split_letters(composed).map(letter => number_of(edit @letters, letter))
}

// A question mark or a dash.
fn is_gap_mark(character: Char) -> Bool {
  character is '?' | '-' | '\u{2010}'..='\u{2015}' | '\u{2212}'
}

// ASJP's mark for a missing word, or what a spreadsheet shows for a formula that failed.
fn is_placeholder(spelling: Str) -> Bool {
  spelling is "XXX" | "#N/A" | "#NAME?" | "#REF!" | "#VALUE!" | "#DIV/0!" | "#NUM!" | "#NULL!"
}

// A letter is a character with its combining marks. A grapheme won't do, since that can be a whole
// cluster of consonants, as in Devanagari.
fn split_letters(word: Str) -> List<Str> {
  var letters = List<Str>(), start = 0
  for (at, character) in unicode.char_indices(word) {
    if at == 0 or is_combining(character) { continue }
    letters.push(word[start..at])
    start = at
  }

  letters.push(word[start..])
  letters
}

// The zero-width joiner and non-joiner count, since they only change how a letter is drawn.
fn is_combining(character: Char) -> Bool {
  unicode.category(character) is :nonspacing_mark | :spacing_mark | :enclosing_mark
    or character is '\u{200c}' | '\u{200d}'
}

fn number_of(edit numbers: Map<Text, Size>, name: Str) -> Size {
  next = numbers.size
  numbers.get_or_insert(name, next)
}
