// What's known about every pair, for the lists as they were when a report read them.
import ./pairs { Block, Pair }
import ./results { Results, Revisions }
import ./score { Distance, Measure, MinShared }
import ./shelf { Shelf }
import ./store { Store }

pub type Cell = measured(Distance, shared: Size) | incomparable | outstanding(Reason)

pub type Reason = new | stale | unusable | uncorrected

pub type Snapshot {
  pub readonly languages: List<Text>,
  pub readonly problems: List<Text>,
  pub readonly locked_blocks: Set<Block>,

  // Each pair has one cell, in the row of its later language.
  rows: List<List<Cell>>,
}
  claim @rows.size == @languages.size and every at, row in @rows { row.size == at }

// Takes no lock and writes nothing, so it can run beside workers.
pub fn Snapshot.read(folder: Path, measure: Measure, min_shared: MinShared) -> Snapshot {
  claim never uses files except [files.read]

  // Each pair's cell comes from its own block's results, and the lists as they were read.
  claim if succeeds {
    every pair: Pair {
      if result.languages.find(pair.first) is some(one)
          and result.languages.find(pair.second) is some(other) {
        any Store.read(_, block) returned saved {
          block == pair.block()
            and last Shelf.revisions(_) returned now
            and result.cell(one, other) == cell_of(pair, saved, now, measure, min_shared)
        }
      }
    }
  }

  var shelf = Shelf.new(folder)
  shelf.survey()
  languages = shelf.languages()
  for language in languages { shelf.load(language) }  // This finds the lists that have mistakes.

  revisions = shelf.revisions()
  var positions = Map<Text, Int>()
  for at, language in languages {
    invariant every done in 0..at { positions.get(languages[done]) == done }

    positions[language] = at
  }

  prove every name in languages {
    positions.get(name) is some(at) and 0 <= at < languages.size and languages[at] == name
  }

  prove every pair: Pair {
    if languages.has(pair.first) and languages.has(pair.second) {
      positions[pair.first] < positions[pair.second]
    }
  }

  store = Store.new(folder)
  var rows = List.filled_by(languages.size, size => List.filled(size, Cell.outstanding(:new)))
  blocks = Block.all()
  for done, block in blocks {
    invariant rows.size == languages.size and every at, row in rows { row.size == at }
    invariant every pair: Pair {
      if languages.has(pair.first)
          and languages.has(pair.second)
          and blocks[..done].has(pair.block()) {
        any Store.read(_, from) returned saved {
          from == pair.block()
            and rows[positions[pair.second]][positions[pair.first]]
              == cell_of(pair, saved, revisions, measure, min_shared)
        }
      }
    }

    pairs = block.pairs(languages)
    if pairs.is_empty() { continue }
    results = store.read(block)
    spec earlier = rows
    for filled, pair in pairs {
      invariant rows.size == languages.size and every at, row in rows { row.size == at }
      invariant every other: Pair {
        if languages.has(other.first) and languages.has(other.second) {
          rows[positions[other.second]][positions[other.first]]
            == if pairs[..filled].has(other) {
              cell_of(other, results, revisions, measure, min_shared)
            } else {
              earlier[positions[other.second]][positions[other.first]]
            }
        }
      }

      rows[positions[pair.second]][positions[pair.first]] =
        cell_of(pair, results, revisions, measure, min_shared)
    }
  }

  Snapshot {
    languages,
    problems: shelf.problems(),
    locked_blocks: Set.of(store.locked_blocks()),
    rows,
  }
}

fn cell_of(
  pair: Pair,
  results: Results,
  revisions: Revisions,
  measure: Measure,
  min_shared: MinShared,
) -> Cell {
  claim (result is :outstanding(_)) == not results.is_done(pair, revisions, measure)
  claim if results.standing(pair, revisions) is :current(score) {
    (result is :incomparable) == (score.verdict(measure, min_shared) is some(:incomparable))
      and if measure is :plain { (result is :incomparable) == (score.shared < min_shared) }
  }

  // The distance and the count are the saved ones.
  claim if result is :measured(distance, shared) {
    results.standing(pair, revisions) is :current(score)
      and shared == score.shared
      and score.verdict(measure, min_shared) == some(:distance(distance))
  }

  claim if result is :outstanding(reason) {
    if revisions.has(pair.first) and revisions.has(pair.second) {
      match results.standing(pair, revisions) {
        :new => reason is :new
        :stale => reason is :stale
        :current(_) => reason is :uncorrected
      }
    } else {
      reason is :unusable
    }
  }

  if not revisions.has(pair.first) or not revisions.has(pair.second) {
    return :outstanding(:unusable)
  }

  match results.standing(pair, revisions) {
    :new => :outstanding(:new)
    :stale => :outstanding(:stale)
    :current(score) => match score.verdict(measure, min_shared) {
      some(:distance(distance)) => :measured(distance, score.shared)
      some(:incomparable) => :incomparable
      none => :outstanding(:uncorrected)
    }
  }
}

// Takes two positions in `languages`, in either order.
pub fn Snapshot.cell(self, one: Int, other: Int) -> Cell {
  require one != other, 0 <= one < @languages.size, 0 <= other < @languages.size
  claim never panics

  @rows[max(one, other)][min(one, other)]
}

pub proof fn a_cell_is_the_same_either_way_round(snapshot: Snapshot, one: Size, other: Size) {
  require one < other < snapshot.languages.size

  claim snapshot.cell(one, other) == snapshot.cell(other, one)
}

pub fn Snapshot.is_claimed(self, one: Int, other: Int) -> Bool {
  Pair.of(@languages[one], @languages[other]) is some(pair) and @locked_blocks.has(pair.block())
}
