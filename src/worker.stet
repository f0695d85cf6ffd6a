// A worker goes in rounds. It finds the blocks that have outstanding pairs, does those that nobody
// else holds, and looks again, since lists may have been edited meanwhile. It has finished when a
// look finds nothing to do.
import random
import tasks
import ./edit_distance { Ruler }
import ./edition { Edition }
import ./pairs { Block, Pair }
import ./replacement { Replaced }
import ./results { Results, Revisions, SpareCorrections }
import ./schedule { Job }
import ./score { Measure }
import ./shelf { Shelf }
import ./store { LockedBlock, Store }

part worker_block

// While other workers hold all that's left, this is how often to ask whether one has let go.
const lock_poll = 50ms

// If none has after this many, look for edits, in case a holder has been suspended.
const polls_between_rounds = 100

pub type Worker {
  folder: Path,
  shelf: Shelf,
  store: Store,
  ruler: Ruler,
  measure: Measure,
  is_verbose: Bool,
  tally: Tally = Tally {},
}

pub data Tally { pairs: Int = 0, blocks: Int = 0, loads: Int = 0 }

pub fn Worker.new(folder: Path, measure: Measure, is_verbose: Bool) -> Worker {
  Worker {
    folder,
    shelf: Shelf.new(folder),
    store: Store.new(folder),
    ruler: Ruler.new(),
    measure,
    is_verbose,
  }
}

// Returns once every pair of usable lists is done. So it outwaits the other workers, and takes over
// from any that's killed. If it's canceled, it saves the block in hand and takes no more.
pub fn Worker.catch_up(edit self) {
  var has_said_why = false
  while tasks.yield_now() {
    round = @do_round() catch Replaced { continue }
    match round {
      :nothing_to_do => return
      :all_held(blocks) if not @wait_for_release(blocks) => {
        if not has_said_why { Console.print(waiting_message(blocks.size)) }
        has_said_why = true
      }
      :all_held(_) | :progressed => has_said_why = false
    }
  }
}

type Round = nothing_to_do | progressed | all_held(List<Block>)

fn Worker.do_round(edit self) -> Round {
  jobs = despite_cancel(() => replacement.while_planning(copy @folder, () => @plan()))
  if jobs.is_empty() { return :nothing_to_do }
  held_by_others = replacement.while_working(() => @work_through(jobs))
  if held_by_others.size < jobs.size { :progressed } else { :all_held(held_by_others) }
}

table waiting_message(blocks: Int) -> Text {
  1    => "Waiting for 1 block that another worker holds."
  else => "Waiting for {blocks} blocks that other workers hold."
}

// Returns the jobs for a round, and readies the store for them.
fn Worker.plan(edit self) -> List<Job> {
  @shelf.survey()
  revisions = @shelf.revisions()
  usable = revisions.keys()

  // A list's mistakes are found when it's loaded, and no block would load one that's alone.
  if usable.size == 1 { _ = @load(usable) }

  var jobs = List<Job>()
  for block in Block.all() {
    pairs = block.pairs(usable)
    if pairs.is_empty() { continue }
    outstanding = @store.read(block).outstanding(pairs, revisions, @measure)
    if not outstanding.is_empty() {
      jobs.push(Job { block, languages: languages_in(outstanding) })
    }
  }

  if jobs.is_empty() { @store.sync() } else { @store.create() }

  // Workers that broke ties in the same way would follow each other, and all load the same lists.
  var rng = random.new(u64(Random.below(1 << 32)))
  rng.shuffle(edit jobs)
  jobs
}

fn languages_in(pairs: [Pair]) -> List<Text> {
  claim every language: Text {
    result.has(language) == any pair in pairs { pair.has(language) }
  }

  var languages = Set<Text>()
  for pair in pairs {
    _ = languages.add(pair.first)
    _ = languages.add(pair.second)
  }

  languages.keys()
}

// Returns the blocks that it couldn't lock. It ends the round early if a list that's needed turns
// out to be unusable or gone, since the jobs no longer say what their blocks would load.
fn Worker.work_through(edit self, take jobs: List<Job>) -> List<Block> {
  // It chooses by what's loaded now, and no job counts on a list that it knows to be unusable or
  // gone.
  claim before schedule.choose(among, loaded) {
    (last Shelf.loaded(_) returned found and found == loaded)
      and last Shelf.revisions(_) returned usable
      and every job in among {
        every language in job.languages { usable.has(language) }
      }
  }

  // It tries the block that it chose.
  claim before Worker.try_block(_, block) {
    last schedule.choose(among, _) returned some(at) and among.get(at)?.block == block
  }

  var held_by_others = List<Block>()
  while tasks.yield_now() {
    usable = @shelf.revisions()
    if not jobs.all(job => job.languages.all(language => usable.has(language))) { break }
    at = schedule.choose(jobs, @shelf.loaded()) else break
    block = jobs.remove(at).block
    if not @try_block(block) { held_by_others.push(block) }
  }

  held_by_others
}

// Once a task is canceled, its file operations fail unless they're in here.
fn despite_cancel<R, E>(step: fn() -> R fails E) -> R { tasks.uncanceled(forever, step) }

// Returns how many of these lists weren't loaded already.
fn Worker.load(edit self, languages: [Text]) -> Int {
  claim every other: Text {
    if (old @shelf).knows(other) { @shelf.knows(other) }
  }

  loads_before = @shelf.load_count
  for language in languages { @shelf.load(language) }
  loads = @shelf.load_count - loads_before
  @tally.loads += loads
  loads
}

// Returns false if all the blocks are still held when it's time for another round.
fn Worker.wait_for_release(self, blocks: [Block]) -> Bool {
  for _ in 0..polls_between_rounds {
    if tasks.sleep(lock_poll) is not :woke { return true }
    if not Set.of(@store.locked_blocks()).has_all(Set.of(blocks)) { return true }
  }

  false
}

// Returns what the worker has done since the last call.
pub fn Worker.take_tally(edit self) -> Tally { replace(edit @tally, Tally {}) }

pub fn Tally.summary(self) -> Text {
  (pairs, blocks) = (@pairs.with_noun("pair", "pairs"), @blocks.with_noun("block", "blocks"))
  "Compared {pairs} in {blocks}, and loaded {@loads.with_noun("list", "lists")}."
}

pub fn Worker.problems(self) -> List<Text> { @shelf.problems() }
