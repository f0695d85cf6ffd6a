// Writes the table as PHYLIP's square matrix, which tree programs read.
import ./score { Distance }
import ./snapshot { Cell, Snapshot }

const name_bytes = 10

// Has a message for each thing that's in the way of a matrix.
pub data Refusal { reasons: List<Text> }

// Trees have their own punctuation, and white space would end a name early.
fn is_reserved(character: Char) -> Bool {
  character.is_space() or character is '(' | ')' | '[' | ']' | ':' | ';' | ',' | '\''
}

fn tree_name(language: Str) -> Text {
  claim result.bytes == name_of(language)

  var name = ""
  characters = language.char_list()
  for at, character in characters {
    invariant name.bytes == spelling(characters[..at])

    name.push_char(if is_reserved(character) { '_' } else { character })
  }

  name
}

// Returns what a language's row begins with. PHYLIP counts bytes, and `pad_end` counts characters.
fn label(language: Str) -> Text {
  claim result.bytes == padded(name_of(language))

  name = tree_name(language)
  name + " ".repeat(name_bytes - name.size)
}

// Returns a message for each language whose name comes out the same as an earlier one's.
fn name_clashes(languages: [Text]) -> List<Text> {
  claim result.is_empty() == have_distinct_names(languages)

  var owners = Map<Text, Text>(), clashes = List<Text>()
  for at, language in languages {
    invariant every name: Text {
      owners.has(name) == any done in 0..at { name_of(languages[done]) == name.bytes }
    }

    name = tree_name(language)
    if owners.get(name) is some(owner) {
      clashes.push("\"{owner}\" and \"{language}\" would both be named {name}")
    } else {
      owners[name] = language
    }
  }

  clashes
}

// Returns one message for all the pairs of a kind, since there may be millions, or no message if
// there's no such pair.
fn pairs_in_the_way(snapshot: Snapshot, kind: Str, is_of_kind: fn(Cell) -> Bool) -> List<Text> {
  claim result.is_empty() == every row in 0..snapshot.languages.size {
    every column in row + 1..snapshot.languages.size { not is_of_kind(snapshot.cell(row, column)) }
  }

  var first = "", count = 0
  for row, language in snapshot.languages {
    for column in row + 1..snapshot.languages.size {
      if not is_of_kind(snapshot.cell(row, column)) { continue }
      if count == 0 {
        first = "\"{language}\" and \"{snapshot.languages[column]}\""
      }

      count += 1
    }
  }

  if count == 0 { [] } else { ["{first} are {kind} pair (1 of {count.with_commas()})"] }
}

fn distance(snapshot: Snapshot, row: Int, column: Int) -> Distance {
  proved require has_every_distance(snapshot)

  if row == column { return Distance(0) }
  :measured(measured, _) = snapshot.cell(row, column) else panic("such a matrix is refused")
  measured
}

// A tree program would take any number for a real distance, so none stands in for a missing one.
pub fn matrix(snapshot: Snapshot) -> Text {
  claim succeeds == (has_every_distance(snapshot) and have_distinct_names(snapshot.languages))
  claim if succeeds {
    result.bytes == first_lines(snapshot, snapshot.languages.size)
  }

  reasons = name_clashes(snapshot.languages)
    + pairs_in_the_way(snapshot, "an outstanding", cell => cell is :outstanding(_))
    + pairs_in_the_way(snapshot, "an incomparable", cell => cell is :incomparable)
  if not reasons.is_empty() { fail Refusal { reasons } }

  var text = "{snapshot.languages.size}\n"
  for row, language in snapshot.languages {
    invariant text.bytes == first_lines(snapshot, row)

    text.add(label(language))
    spec start = text.bytes
    for column in 0..snapshot.languages.size {
      invariant text.bytes == start + first_numbers(snapshot, row, column)

      text.add(" {distance(snapshot, row, column)}")
    }

    text.add("\n")
  }

  text
}

// The rest of this file is the format as README.md gives it, for the claims.

spec fn spelling(characters: [Char]) -> [u8] {
  characters.flat_map(it => {
    is_punctuation = "()[]:;,'".bytes.any(mark => Int(mark) == Int(it))
    if it.is_space() or is_punctuation { "_".bytes } else { utf8_of(Int(it)) }
  })
}

spec fn name_of(language: Str) -> [u8] { spelling(language.chars.remaining()) }

spec fn padded(name: [u8]) -> [u8] { name + " ".bytes.repeat(max(10 - name.size, 0)) }

spec fn have_distinct_names(languages: [Text]) -> Bool {
  languages.all_distinct(language => name_of(language))
}

spec fn has_every_distance(snapshot: Snapshot) -> Bool {
  every row in 0..snapshot.languages.size {
    every column in 0..snapshot.languages.size {
      row == column or snapshot.cell(row, column) is :measured(_, _)
    }
  }
}

// The table's distance, to six places. It's empty if the table has none.
spec fn number_at(snapshot: Snapshot, row: Int, column: Int) -> [u8] {
  size = snapshot.languages.size
  if not (0 <= row < size and 0 <= column < size) { return [] }
  if row == column { return fixed_point_text(0, 6) }
  :measured(measured, _) = snapshot.cell(row, column) else return []
  fixed_point_text(measured.units, 6)
}

spec fn first_numbers(snapshot: Snapshot, row: Int, count: Int) -> [u8] {
  range_list(0, count).flat_map(column => " ".bytes + number_at(snapshot, row, column))
}

spec fn line_of(snapshot: Snapshot, row: Int) -> [u8] {
  language = snapshot.languages.get(row) else return []
  padded(name_of(language)) + first_numbers(snapshot, row, snapshot.languages.size) + "\n".bytes
}

// The number of languages, and then the lines of the first `count`.
spec fn first_lines(snapshot: Snapshot, count: Int) -> [u8] {
  signed_decimal(snapshot.languages.size)
    + "\n".bytes
    + range_list(0, count).flat_map(row => line_of(snapshot, row))
}

pub proof fn a_pair_has_one_number(snapshot: Snapshot, one: Int, other: Int) {
  claim number_at(snapshot, one, other) == number_at(snapshot, other, one)
}

// So a name can't add a line or a cell, and padding can't make two names the same.
pub proof fn a_name_has_no_space_or_line_break(language: Str) {
  claim every byte in name_of(language) { byte is not ' ' | '\t' | '\n' | '\r' }
}
