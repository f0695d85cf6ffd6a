// Writes the table as PHYLIP's square matrix, which tree programs read.

const name_bytes = 10

// Trees have their own punctuation, and white space would end a name early.
fn is_reserved(character: Char) -> Bool {
  character.is_space() or character is '(' | ')' | '[' | ']' | ':' | ';' | ',' | '\''
}

fn tree_name(language: Str) -> Text {
  var name = ""
  for character in language.chars {
    name.push_char(if is_reserved(character) { '_' } else { character })
  }

  name
}

// Returns what a language's row begins with. PHYLIP counts bytes, and `pad_end` counts characters.
pub fn label(language: Str) -> Text {
  name = tree_name(language)
  name + " ".repeat(name_bytes - name.size)
}
