import system { FakeDisk }
import ./pairs { Pair }

with Fs, Disk, FileInfo, FileControl = FakeDisk.new()

fn surveyed() -> Shelf {
  io.make_folders("lists")
  io.save("lists/Danish.tsv", "dog\thund")
  io.save("lists/Dutch.tsv", "dog\thond")
  var shelf = Shelf.new("lists")
  shelf.survey()
  shelf
}

fn block_of(one: Str, other: Str) -> Block { Pair.of(one, other)?.block() else panic("two names") }

test "a language is a .tsv file that isn't hidden" {
  var shelf = surveyed()
  for name in ["notes.txt", ".#Dutch.tsv", "Dutch.tsv~", ".tsv", "Old Norse.tsv"] {
    io.save("lists/{name}", "")
  }

  io.remove("lists/Danish.tsv")
  shelf.survey()
  expect shelf.languages() == ["Dutch", "Old Norse"]
}

const endings: List<Text> = ["TSV", "TSv", "TsV", "Tsv", "tSV", "tSv", "tsV", "tsv"]

test "whichever endings a language's files have, it's there once, and usable just if it has one" {
  run_as_written()
  var shelf = surveyed()
  shelf.load("Dutch")
  io.remove("lists/Dutch.tsv")
  files = endings.filter(_ => each(false, true)).map(ending => "Dutch.{ending}")
  for file in files { io.save("lists/{file}", "dog\thond") }
  if each(true, false) { shelf.survey() } else { shelf.refresh(block_of("Danish", "Dutch")) }
  shelf.recheck(Set.of(["Dutch"]))
  shelf.load("Dutch")

  expect shelf.languages().join(" ") == if files.is_empty() { "Danish" } else { "Danish Dutch" }
  expect shelf.revisions().has("Dutch") == (files.size == 1)
  expect shelf.loaded().has("Dutch") == (files.size == 1)
  expect shelf.problems().join("\n")
    == if files.size > 1 { "{files.join(" and ")}: a language can have only one file" } else { "" }
}

test "a warning has the file's name as it is now" {
  var shelf = surveyed()
  io.save("lists/Dutch.tsv", each("", "dog hond"))
  shelf.load("Dutch")
  io.rename("lists/Dutch.tsv", "lists/Dutch.Tsv")
  if each(true, false) { shelf.survey() } else { shelf.refresh(block_of("Danish", "Dutch")) }
  expect shelf.problems().map(problem => Text(problem.cut(':').0)) == ["Dutch.Tsv"]
}

test "case matters in a file's name, apart from its ending" {
  var shelf = surveyed()
  for name in ["dutch.TSV", "É.tsv.TSV", ".Dutch.TSV", ".TSV", "TSV", "ééa", "Dutch.TSV~"] {
    io.save("lists/{name}", "\n")
  }

  shelf.survey()
  expect shelf.languages() == ["Danish", "Dutch", "dutch", "É.tsv"] and shelf.problems() == []
}

test "a list is loaded once, until its bytes change" {
  var shelf = surveyed()
  shelf.load("Danish")
  shelf.load("Dutch")
  io.save("lists/Danish.tsv", "dog\thund")
  io.save("lists/Dutch.tsv", "dog\thont")
  if each(true, false) { shelf.survey() } else { shelf.refresh(block_of("Danish", "Dutch")) }
  expect shelf.loaded() == Set.of(["Danish"])
  expect shelf.revisions().get("Dutch") == Revision.of("dog\thont")

  shelf.load("Danish")
  shelf.load("Dutch")
  expect shelf.load_count == 3
}

test "a refresh doesn't read lists that look the same" {
  var shelf = surveyed()
  expect Fs.read.calls.size == 2
  shelf.refresh(block_of("Danish", "Dutch"))
  expect Fs.read.calls.size == 2
}

test "a recheck reads only the lists that it's given, and doesn't bring back one that's gone" {
  var shelf = surveyed()
  io.save("lists/Dutch.tsv", "dog\thont")
  shelf.recheck(Set.of(["Dutch", "Gothic"]))
  expect Fs.read.calls.size == 3
  expect shelf.revisions().get("Dutch") == Revision.of("dog\thont")
  expect shelf.languages() == ["Danish", "Dutch"]
}

test "a list that's edited between the survey and the load has the revision that was loaded" {
  var shelf = surveyed()
  io.save("lists/Dutch.tsv", "dog\thont")
  shelf.load("Dutch")
  expect shelf.edition("Dutch")?.revision == Revision.of("dog\thont")
  expect shelf.revisions().get("Dutch") == Revision.of("dog\thont")
}

test "an unusable list is reported and has no revision, until it's mended" {
  var shelf = surveyed()
  io.save("lists/Dutch.tsv", "dog\thond\nsun zon")
  io.make_folders("lists/Gothic.tsv")
  shelf.load("Dutch")
  shelf.survey()
  expect shelf.problems()
    == ["Dutch.tsv:2: expected a meaning, a tab and a word", "Gothic.tsv: it's a folder"]
  expect shelf.revisions().keys() == ["Danish"]

  io.save("lists/Dutch.tsv", "dog\thond\nsun\tzon")
  io.remove("lists/Gothic.tsv")
  shelf.survey()
  shelf.load("Dutch")
  expect shelf.problems() == []
}

test "a file of no bytes is unusable, but one of only comments or blank lines isn't" {
  var shelf = surveyed()
  contents = each("", "\n", " ", "\u{feff}", "# to do\n")
  io.save("lists/Dutch.tsv", contents)
  if each(true, false) { shelf.survey() }
  shelf.load("Dutch")
  if contents.is_empty() {
    expect shelf.problems() == ["Dutch.tsv: the file is empty"]
    expect shelf.languages().has("Dutch") and not shelf.revisions().has("Dutch")
  } else {
    expect shelf.problems() == [] and shelf.loaded().has("Dutch")
  }
}
