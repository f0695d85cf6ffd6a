// A word list together with the revision that it was read from.
import bytes { Bytes }
import sha256
import ./word_list { Vocabulary, WordList }

// A hash of a list's bytes. Unlike a time or a counter, it needs no help from the user's editor,
// and it's the same in every worker.
pub type Revision { high: u64, low: u64 }

pub Revision is Bytes

pub fn Revision.of(contents: [u8]) -> Revision {
  digest = sha256.sha256(contents)
  Revision { high: digest.load_be64(0), low: digest.load_be64(8) }
}

// Only `parse` makes one, so words can't be labeled with a revision that they didn't come from.
pub type Edition { pub readonly revision: Revision, pub readonly list: WordList }

pub fn Edition.parse(contents: [u8], edit vocabulary: Vocabulary) -> Edition {
  claim if succeeds { result.revision == Revision.of(contents) }

  Edition { revision: Revision.of(contents), list: vocabulary.parse(contents) }
}
