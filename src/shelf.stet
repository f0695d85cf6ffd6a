// What one process knows of the folder of word lists: each list's revision, and the words of those
// that it has loaded. A language's list is the file NAME.tsv, with any capitals in its ending.
import io
import system { FsError }
import ./edition { Edition, Revision }
import ./pairs { Block }
import ./results { Revisions }
import ./word_list { Mistake, Vocabulary }

type State =
  | unloaded(Revision)
  | loaded(Edition)
  | mistaken(Revision, Mistake)
  | unreadable(FsError)
  | empty
  | several_files

// `files` has the names of all that give the language. The stat is from just before one was read.
type Entry { files: List<Text>, stat: io.Stat?, state: State }

pub type Shelf {
  folder: Path,
  vocabulary: Vocabulary,
  entries: Map<Text, Entry> = Map(),
  pub readonly load_count: Int = 0,
}

pub fn Shelf.new(folder: Path) -> Shelf { Shelf { folder, vocabulary: Vocabulary.new() } }

pub spec fn Shelf.knows(self, language: Text) -> Bool { @entries.has(language) }

// Hidden files are left out, since editors keep their locks and drafts in those.
pub fn language_of(file_name: Str) -> Str? {
  (language, some(ending)) = file_name.cut_last('.') else return none
  if file_name.starts_with(".") or not ending.equals_no_case_ascii("tsv") { none } else { language }
}

// Hashes every list, so no edit is missed. A loaded list stays loaded unless it has changed.
pub fn Shelf.survey(edit self) {
  for language, files in @list_folder() { @examine(language, files) }
}

// Catches up with edits to one block's lists, and reads only the files that look different. That
// misses an edit that keeps a file's size and time, but only until the next survey. Meanwhile the
// old words keep their old revision, so results from them are stale and never wrong.
pub fn Shelf.refresh(edit self, block: Block) {
  for language, files in @list_folder() {
    if block.involves(language) and not @looks_unchanged(language, files) {
      @examine(language, files)
    }
  }
}

// Hashes these lists, even if their files look the same. It skips any that have been removed.
pub fn Shelf.recheck(edit self, languages: Set<Text>) {
  for language in languages {
    if @entries.get(language)?.files is some(files) { @examine(language, files) }
  }
}

// Parses a list if that hasn't been done. It may turn out to be unusable, or at a newer revision.
pub fn Shelf.load(edit self, language: Str) {
  claim every other: Text {
    if (old self).knows(other) { @knows(other) }
  }

  if @entries.get(language)?.state is not some(:unloaded(_)) { return }
  files = copy @entries[language].files
  (stat, contents) = @read(language, files) else return
  @load_count += 1
  state = State.loaded(Edition.parse(contents, edit @vocabulary)) catch mistake {
    State.mistaken(Revision.of(contents), mistake)
  }

  @entries[language] = Entry { files, stat, state }
}

// Returns the languages that have files, with those files' names, and forgets the others.
fn Shelf.list_folder(edit self) -> Map<Text, List<Text>> {
  var present = Map<Text, List<Text>>()
  for name in io.list_names(@folder) {
    language = language_of(name) else continue
    present.get_or_insert(language, []).push(name)
  }

  @entries.retain((language, _) => present.has(language))
  present
}

fn Shelf.path(self, file: Str) -> Path { "{@folder}/{file}" }

fn Shelf.looks_unchanged(self, language: Str, files: [Text]) -> Bool {
  entry = @entries.get(language) else return false
  before = entry.stat else return false

  // If the stat fails, reading the file will report that.
  entry.files == files and (io.stat(@path(files[0])) catch _ { none }) == before
}

fn Shelf.examine(edit self, language: Str, files: [Text]) {
  (stat, contents) = @read(language, files) else return
  revision = Revision.of(contents)
  if edit @entries.get(language) is some(entry) and entry.state.revision() == revision {
    entry.files = files
    entry.stat = stat
  } else {
    @entries[language] = Entry { files, stat, state: :unloaded(revision) }
  }
}

// If there's nothing to parse, this records why. One bad list mustn't hold up all the others.
fn Shelf.read(edit self, language: Str, files: [Text]) -> (io.Stat, List<u8>)? {
  claim every other: Text {
    if (old self).knows(other) { @knows(other) }
  }

  [file] = files else {
    @entries[language] = Entry { files, stat: none, state: :several_files }
    return none
  }

  (stat, contents) = read_regular_file(@path(file)) catch e {
    @entries[language] = Entry { files, stat: none, state: :unreadable(e.reason) }
    return none
  }

  // It's most likely in the middle of being saved.
  if contents.is_empty() {
    @entries[language] = Entry { files, stat: none, state: :empty }
    return none
  }

  (stat, contents)
}

fn read_regular_file(file: Path) -> (io.Stat, List<u8>) {
  stat = io.stat(file) else fail io.error(file, :missing)
  if stat.kind is :folder { fail io.error(file, :is_folder) }
  if stat.kind is not :file { fail io.error(file, :not_file) }  // A pipe would block forever.
  (stat, io.read(file))
}

fn State.revision(self) -> Revision? {
  match self {
    :unloaded(revision) | :mistaken(revision, _) => revision
    :loaded(edition) => edition.revision
    :unreadable(_) | :empty | :several_files => none
  }
}

// Returns every language in order, including those whose lists are unusable.
pub fn Shelf.languages(self) -> List<Text> {
  claim every language: Text { result.has(language) == @entries.has(language) }
  claim every later in 0..result.size {
    every at in 0..later { result[at] < result[later] }
  }

  @entries.keys().sorted()
}

// Leaves out the lists that are known to be unusable.
pub fn Shelf.revisions(self) -> Revisions {
  claim every language: Text {
    result.get(language)
      == if @entries.get(language)?.state is some(:mistaken(_, _)) {
        none
      } else {
        @entries.get(language)?.state.revision()
      }
  }

  var revisions = Revisions()
  for language, entry in @entries {
    match entry.state {
      :unloaded(revision) => revisions[language] = revision
      :loaded(edition) => revisions[language] = edition.revision
      :mistaken(_, _) | :unreadable(_) | :empty | :several_files => {}
    }
  }

  revisions
}

pub fn Shelf.edition(self, language: Str) -> read Edition? {
  claim if @entries.get(language)?.state is some(:loaded(kept)) {
    result is some(found) and identical(found, kept)
  } else {
    result is none
  }

  entry = try @entries.get(language)
  if entry.state is :loaded(edition) { edition } else { none }
}

pub fn Shelf.loaded(self) -> Set<Text> {
  claim every language: Text { result.has(language) == (@edition(language) is not none) }

  Set.of(@entries.keys().filter(language => @edition(language) is not none))
}

// Returns a message for each list that's known to be unusable.
pub fn Shelf.problems(self) -> List<Text> {
  @languages().filter_map(language => @entries[language].problem())
}

fn Entry.problem(self) -> Text? {
  names = @files.join(" and ")
  match @state {
    :mistaken(_, mistake) => "{names}:{mistake.line_number}: {mistake.kind.message}"
    :unreadable(reason) => "{names}: {reason}"
    :empty => "{names}: the file is empty"
    :several_files => "{names}: a language can have only one file"
    :unloaded(_) | :loaded(_) => none
  }
}
