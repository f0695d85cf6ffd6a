// What one process knows of the folder of word lists: each list's revision, and the words of those
// that it has loaded. A language's list is the file NAME.tsv.
import io
import system { FsError }
import ./edition { Edition, Revision }
import ./pairs { Block }
import ./results { Revisions }
import ./word_list { Mistake, Vocabulary }

const extension = ".tsv"

type State =
  | unloaded(Revision)
  | loaded(Edition)
  | mistaken(Revision, Mistake)
  | unreadable(FsError)
  | empty

// The stat is from just before the file was read.
type Entry { stat: io.Stat?, state: State }

pub type Shelf {
  folder: Path,
  vocabulary: Vocabulary,
  entries: Map<Text, Entry> = Map(),
  pub readonly load_count: Int = 0,
}

pub fn Shelf.new(folder: Path) -> Shelf { Shelf { folder, vocabulary: Vocabulary.new() } }

pub spec fn Shelf.knows(self, language: Text) -> Bool { @entries.has(language) }

// Hidden files are left out, since editors keep their locks and drafts in those.
pub fn language_of(file_name: Str) -> Str? {
  if file_name.starts_with(".") { none } else { file_name.strip_suffix(extension) }
}

// Hashes every list, so no edit is missed. A loaded list stays loaded unless it has changed.
pub fn Shelf.survey(edit self) {
  for language in @list_folder() { @examine(language) }
}

// Catches up with edits to one block's lists, and reads only the files that look different. That
// misses an edit that keeps a file's size and time, but only until the next survey. Meanwhile the
// old words keep their old revision, so results from them are stale and never wrong.
pub fn Shelf.refresh(edit self, block: Block) {
  for language in @list_folder() {
    if block.involves(language) and not @looks_unchanged(language) { @examine(language) }
  }
}

// Hashes these lists, even if their files look the same. It skips any that have been removed.
pub fn Shelf.recheck(edit self, languages: Set<Text>) {
  for language in languages {
    if @entries.has(language) { @examine(language) }
  }
}

// Parses a list if that hasn't been done. It may turn out to be unusable, or at a newer revision.
pub fn Shelf.load(edit self, language: Str) {
  claim every other: Text {
    if (old self).knows(other) { @knows(other) }
  }

  if @entries.get(language)?.state is not some(:unloaded(_)) { return }
  (stat, contents) = @read(language) else return
  @load_count += 1
  state = State.loaded(Edition.parse(contents, edit @vocabulary)) catch mistake {
    State.mistaken(Revision.of(contents), mistake)
  }

  @entries[language] = Entry { stat, state }
}

// Returns the languages that have files, and forgets the others.
fn Shelf.list_folder(edit self) -> List<Text> {
  languages = io.list_names(@folder).filter_map(name => language_of(name).map(it => Text(it)))
  present = Set.of(languages)
  @entries.retain((language, _) => present.has(language))
  languages
}

fn Shelf.file(self, language: Str) -> Path { "{@folder}/{language}{extension}" }

fn Shelf.looks_unchanged(self, language: Str) -> Bool {
  before = @entries.get(language)?.stat else return false
  (io.stat(@file(language)) catch _ { none }) == before  // Reading it will report the failure.
}

fn Shelf.examine(edit self, language: Str) {
  (stat, contents) = @read(language) else return
  revision = Revision.of(contents)
  if edit @entries.get(language) is some(entry) and entry.state.revision() == revision {
    entry.stat = stat
  } else {
    @entries[language] = Entry { stat, state: :unloaded(revision) }
  }
}

// If the file is empty or can't be read, this records that. One bad list mustn't hold up the
// others.
fn Shelf.read(edit self, language: Str) -> (io.Stat, List<u8>)? {
  claim every other: Text {
    if (old self).knows(other) { @knows(other) }
  }

  (stat, contents) = read_regular_file(@file(language)) catch e {
    @entries[language] = Entry { stat: none, state: :unreadable(e.reason) }
    return none
  }

  // It's most likely in the middle of being saved.
  if contents.is_empty() {
    @entries[language] = Entry { stat: none, state: :empty }
    return none
  }

  (stat, contents)
}

fn read_regular_file(file: Path) -> (io.Stat, List<u8>) {
  stat = io.stat(file) else fail io.error(file, :missing)
  if stat.kind is :folder { fail io.error(file, :is_folder) }
  if stat.kind is not :file { fail io.error(file, :not_file) }  // A pipe would block forever.
  (stat, io.read(file))
}

fn State.revision(self) -> Revision? {
  match self {
    :unloaded(revision) | :mistaken(revision, _) => revision
    :loaded(edition) => edition.revision
    :unreadable(_) | :empty => none
  }
}

// Returns every language in order, including those whose lists are unusable.
pub fn Shelf.languages(self) -> List<Text> {
  claim every language: Text { result.has(language) == @entries.has(language) }
  claim every later in 0..result.size {
    every at in 0..later { result[at] < result[later] }
  }

  @entries.keys().sorted()
}

// Leaves out the lists that are known to be unusable.
pub fn Shelf.revisions(self) -> Revisions {
  claim every language: Text {
    result.get(language)
      == if @entries.get(language)?.state is some(:mistaken(_, _)) {
        none
      } else {
        @entries.get(language)?.state.revision()
      }
  }

  var revisions = Revisions()
  for language, entry in @entries {
    match entry.state {
      :unloaded(revision) => revisions[language] = revision
      :loaded(edition) => revisions[language] = edition.revision
      :mistaken(_, _) | :unreadable(_) | :empty => {}
    }
  }

  revisions
}

pub fn Shelf.edition(self, language: Str) -> read Edition? {
  claim if @entries.get(language)?.state is some(:loaded(kept)) {
    result is some(found) and identical(found, kept)
  } else {
    result is none
  }

  entry = try @entries.get(language)
  if entry.state is :loaded(edition) { edition } else { none }
}

pub fn Shelf.loaded(self) -> Set<Text> {
  claim every language: Text { result.has(language) == (@edition(language) is not none) }

  Set.of(@entries.keys().filter(language => @edition(language) is not none))
}

// Returns a message for each list that's known to be unusable.
pub fn Shelf.problems(self) -> List<Text> {
  @languages().filter_map(language => match @entries[language].state {
    :mistaken(_, mistake) => "{language}{extension}:{mistake.line_number}: {mistake.kind.message}"
    :unreadable(reason) => "{language}{extension}: {reason}"
    :empty => "{language}{extension}: the file is empty"
    :unloaded(_) | :loaded(_) => none
  })
}
