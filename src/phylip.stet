// Writes the table as PHYLIP's square matrix, which tree programs read.
import ./score { Distance }
import ./snapshot { Cell, Snapshot }

const name_bytes = 10

// Has a message for each thing that's in the way of a matrix.
pub data Refusal { reasons: List<Text> }

// Trees have their own punctuation, and white space would end a name early.
fn is_reserved(character: Char) -> Bool {
  character.is_space() or character is '(' | ')' | '[' | ']' | ':' | ';' | ',' | '\''
}

fn tree_name(language: Str) -> Text {
  var name = ""
  for character in language.chars {
    name.push_char(if is_reserved(character) { '_' } else { character })
  }

  name
}

// Returns what a language's row begins with. PHYLIP counts bytes, and `pad_end` counts characters.
fn label(language: Str) -> Text {
  name = tree_name(language)
  name + " ".repeat(name_bytes - name.size)
}

// Returns a message for each language whose row would begin as an earlier one's does.
fn name_clashes(languages: [Text]) -> List<Text> {
  var owners = Map<Text, Text>(), clashes = List<Text>()
  for language in languages {
    if owners.get(label(language)) is some(owner) {
      clashes.push("\"{owner}\" and \"{language}\" would both be named {tree_name(language)}")
    } else {
      owners[label(language)] = language
    }
  }

  clashes
}

// Returns one message for all the pairs of a kind, since there may be millions, or no message if
// there's no such pair.
fn pairs_in_the_way(snapshot: Snapshot, kind: Str, is_of_kind: fn(Cell) -> Bool) -> List<Text> {
  var first = "", count = 0
  for row, language in snapshot.languages {
    for column in row + 1..snapshot.languages.size {
      if not is_of_kind(snapshot.cell(row, column)) { continue }
      if count == 0 {
        first = "\"{language}\" and \"{snapshot.languages[column]}\""
      }

      count += 1
    }
  }

  if count == 0 { [] } else { ["{first} are {kind} pair (1 of {count.with_commas()})"] }
}

fn distance(snapshot: Snapshot, row: Int, column: Int) -> Distance {
  if row == column { return Distance(0) }
  :measured(measured, _) = snapshot.cell(row, column) else panic("such a matrix is refused")
  measured
}

// A tree program would take any number for a real distance, so none stands in for a missing one.
pub fn matrix(snapshot: Snapshot) -> Text {
  reasons = name_clashes(snapshot.languages)
    + pairs_in_the_way(snapshot, "an outstanding", cell => cell is :outstanding(_))
    + pairs_in_the_way(snapshot, "an incomparable", cell => cell is :incomparable)
  if not reasons.is_empty() { fail Refusal { reasons } }

  var text = "{snapshot.languages.size}\n"
  for row, language in snapshot.languages {
    text.add(label(language))
    for column in 0..snapshot.languages.size { text.add(" {distance(snapshot, row, column)}") }
    text.add("\n")
  }

  text
}
