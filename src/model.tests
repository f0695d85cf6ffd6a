// A model of the whole program, written from README.md and NOTES.md. It calls none of the
// program's code. end_to_end/against_model.tests compares the two.
pub table Language | title: Str {
  danish           | "Danish"
  dutch            | "Dutch"
  german           | "German"
  swedish          | "Swedish"
}

pub type Meaning = dog | sun | water

pub table Spelling | characters: Str | is_gap: Bool {
  a                | "a"             | false
  ab               | "ab"            | false
  ba               | "ba"            | false
  abc              | "abc"           | false
  cbab             | "cbab"          | false
  suffix           | "-a"            | false
  dash             | "–"             | true
  unknown          | "??"            | true
  asjp_gap         | "XXX"           | true
  sheet_error      | "#N/A"          | true
}

pub type Lines = List<(Meaning, Spelling)>

// How a list was saved. That changes its bytes, and never its distances.
pub data Style { is_quoted: Bool = false, has_header: Bool = false, is_pasted: Bool = false }

pub data Draft {
  lines: Lines,
  style: Style = Style {},
  has_comment: Bool = false,
  has_mistake: Bool = false,
  has_blank_row: Bool = true,  // It shows the style even if there's no other row.
}

pub fn Draft.empty() -> Draft { Draft { lines: [], has_blank_row: false } }

fn Style.line(self, cells: [Str]) -> Text {
  quote = if @is_quoted { `"` } else { "" }
  (before, after) = if @is_pasted { ("\u{feff}", "\u{200e}") } else { ("", "") }
  row(cells.map(cell => "{before}{quote}{cell}{quote}{after}"))
}

pub fn Draft.contents(self) -> Text {
  var text = if @has_mistake { @style.line(["no tab"]) } else { "" }
  if @style.has_header { text.add(@style.line(["Meaning", "Word"])) }
  if @has_comment { text.add(@style.line(["# checked"])) }
  for (meaning, word) in @lines { text.add(@style.line([meaning.name, word.characters])) }
  if @has_blank_row { text.add(@style.line(["", ""])) }
  text
}

// Returns what follows the file's name in a warning, or none if the list is usable.
fn Draft.problem(self) -> Str? {
  if @contents().is_empty() { return ": the file is empty" }
  if @has_mistake { ":1: expected a meaning, a tab and a word" } else { none }
}

// A pair's languages are in order, and so are the contents that were last compared and corrected.
pub type Model {
  drafts: Map<Language, Draft> = Map(),
  compared: Map<(Language, Language), (Text, Text)> = Map(),
  corrected: Map<(Language, Language), (Text, Text)> = Map(),
}

type Cell = measured(millionths: Int, shared: Int) | incomparable | outstanding(Text)

pub fn Model.new() -> Model { Model {} }

pub fn Model.draft(self, language: Language) -> Draft? { copy @drafts.get(language) }

pub fn Model.set(edit self, language: Language, draft: Draft?) {
  if draft is some(saved) { @drafts[language] = saved } else { _ = @drafts.swap_remove(language) }
}

fn Model.languages(self) -> List<Language> { Language.all.filter(it => @drafts.has(it)) }

fn Model.pairs(self) -> List<(Language, Language)> {
  @languages().flat_map(first => {
    @languages().filter(second => Int(first) < Int(second)).map(second => (first, second))
  })
}

// Danish and Swedish are in one group, and each of the others has its own.
fn block_of(pair: (Language, Language)) -> List<Int> {
  [pair.0, pair.1].map(language => if language is :swedish { 0 } else { Int(language) }).sorted()
}

// Returns how many pairs it compared.
pub fn Model.work(edit self, corrected: Bool) -> Int {
  due = @pairs().filter(
    ((first, second)) => @cell(first, second, 1, corrected)
      is :outstanding("new" | "stale" | "uncorrected")
  )
  for (first, second) in due {
    contents = (@drafts[first].contents(), @drafts[second].contents())
    @compared[(first, second)] = contents
    if corrected { @corrected[(first, second)] = contents }
  }

  // A removed language's results go when their blocks are saved.
  present = @pairs()
  @compared.retain((pair, _) => {
    present.has(pair) or not due.any(other => block_of(other) == block_of(pair))
  })

  @corrected.retain((pair, _) => @compared.has(pair))
  due.size
}

fn edits(from: [u8], to: [u8]) -> Int {
  if from.is_empty() or to.is_empty() { return from.size + to.size }
  skipped = 1 + min(edits(from[1..], to), edits(from, to[1..]))
  min(skipped, edits(from[1..], to[1..]) + Int(from[0] != to[0]))
}

// Returns the distance between the closest synonyms, or none if either list has no word.
fn closest(first: Lines, one: Meaning, second: Lines, other: Meaning) -> F64? {
  // A generated list can repeat a line hundreds of times, and `edits` is slow.
  ours = Spelling.all.filter(word => not word.is_gap and first.has((one, word)))
  theirs = Spelling.all.filter(word => not word.is_gap and second.has((other, word)))
  var least: F64? = none
  for our in ours {
    for their in theirs {
      (from, to) = (our.characters, their.characters)
      least = min(F64(edits(from, to)) / F64(max(from.size, to.size)), least else 1.0)
    }
  }

  least
}

fn chance_level(first: Lines, second: Lines) -> F64? {
  shared = Meaning.all.filter(meaning => closest(first, meaning, second, meaning) is not none)
  distances = shared.flat_map(one => {
    shared.filter(other => other != one).filter_map(other => closest(first, one, second, other))
  })

  if distances.is_empty() { none } else { distances.sum() / F64(distances.size) }
}

fn Model.cell(self, one: Language, other: Language, min_shared: Int, corrected: Bool) -> Cell {
  pair = if Int(one) < Int(other) { (one, other) } else { (other, one) }
  (first, second) = (@drafts[pair.0], @drafts[pair.1])
  if (first.problem() else second.problem()) is not none { return :outstanding("unusable") }
  if not @compared.has(pair) { return :outstanding("new") }
  contents = (first.contents(), second.contents())
  if @corrected.get(pair) != contents {
    if @compared[pair] != contents { return :outstanding("stale") }
    if corrected { return :outstanding("uncorrected") }
  }

  distances = Meaning.all.filter_map(it => closest(first.lines, it, second.lines, it))
  if distances.size < min_shared { return :incomparable }
  var distance = distances.sum() / F64(distances.size)
  if corrected {
    chance = chance_level(first.lines, second.lines) else return :incomparable
    if chance == 0.0 { return :incomparable }
    distance /= chance
  }

  :measured((distance * 1e6).round().to_int() else panic("it's finite"), distances.size)
}

fn shown(millionths: Int) -> Text { (F64(millionths) / 1e6).to_fixed(6) }

fn row(cells: [Text]) -> Text { cells.join("\t") + "\n" }

pub fn Model.table(self, min_shared: Int, corrected: Bool) -> Text {
  var report = row(["language"] + @languages().map(language => Text(language.title)))
  for one in @languages() {
    report.add(
      row(
        [Text(one.title)] + @languages().map(other => {
          if one == other { return shown(0) }
          match @cell(one, other, min_shared, corrected) {
            :measured(millionths, _) => shown(millionths)
            :incomparable => "incomparable"
            :outstanding(_) => "outstanding"
          }
        })
      )
    )
  }

  report
}

// Returns none if a cell of the table isn't a number. These names need padding, and nothing else.
pub fn Model.matrix(self, min_shared: Int, corrected: Bool) -> Text? {
  var report = "{@drafts.size}\n"
  for line in @table(min_shared, corrected).lines()[1..] {
    cells = line.split('\t').list()
    if cells[1..].any(cell => cell.to_float() is none) { return none }
    report.add("{cells[0].pad_end(10)} {cells[1..].join(" ")}\n")
  }

  report
}

// A neighbor's rank is one more than the number of languages that are nearer.
pub fn Model.neighbors(self, count: Int, min_shared: Int, corrected: Bool) -> Text {
  var report = "language\trank\tneighbor\tdistance\tshared\toutstanding\n"
  for one in @languages() {
    others = @languages().filter(other => other != one)
    cells = others.map(other => @cell(one, other, min_shared, corrected))
    outstanding = "{cells.count(cell => cell is :outstanding(_))}"
    if not cells.any(cell => cell is :measured(_, _)) {
      report.add(row([one.title, "", "", "", "", outstanding]))
    }

    for rank in 1..=count {
      for at, other in others {
        :measured(distance, shared) = cells[at] else continue
        if cells.count(cell => cell is :measured(nearer, _) and nearer < distance) + 1 == rank {
          report.add(row([
            one.title,
            "{rank}",
            other.title,
            shown(distance),
            "{shared}",
            outstanding,
          ]))
        }
      }
    }
  }

  report
}

pub fn Model.outstanding(self, corrected: Bool) -> Text {
  var report = "first\tsecond\treason\tclaimed\n"
  for (first, second) in @pairs() {
    if @cell(first, second, 1, corrected) is :outstanding(reason) {
      report.add(row([first.title, second.title, reason, "no"]))
    }
  }

  report
}

pub fn Model.status(self, min_shared: Int, corrected: Bool) -> Text {
  cells = @pairs().map(((first, second)) => @cell(first, second, min_shared, corrected))
  """
    languages          {@drafts.size}
    pairs              {cells.size}
      with a distance  {cells.count(cell => cell is :measured(_, _))}
      incomparable     {cells.count(cell => cell is :incomparable)}
      outstanding      {cells.count(cell => cell is :outstanding(_))}
    blocks claimed     0

    """
}

pub fn Model.warnings(self) -> Text {
  @languages()
    .filter_map(it => @drafts[it].problem().map(problem => "everypair: {it.title}.tsv{problem}\n"))
    .join("")
}
