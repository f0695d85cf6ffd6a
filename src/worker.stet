// A worker goes in rounds. It finds the blocks that have outstanding pairs, does those that nobody
// else holds, and looks again, since lists may have been edited meanwhile. It has finished when a
// look finds nothing to do.
import random
import tasks
import ./edit_distance { Ruler }
import ./edition { Edition }
import ./pairs { Block, Pair }
import ./replacement { Replaced }
import ./results { Results, Revisions, SpareCorrections }
import ./schedule { Job }
import ./score { Measure }
import ./shelf { Shelf }
import ./store { LockedBlock, Store }

// While other workers hold all that's left, this is how often to ask whether one has let go.
const lock_poll = 50ms

// If none has after this many, look for edits, in case a holder has been suspended.
const polls_between_rounds = 100

// Three are enough today, and test/corrected.sh fails if there are too few.
const turns_for_a_signal = 8

pub type Worker {
  folder: Path,
  shelf: Shelf,
  store: Store,
  ruler: Ruler,
  measure: Measure,
  is_verbose: Bool,
  tally: Tally = Tally {},
}

pub data Tally { pairs: Int = 0, blocks: Int = 0, loads: Int = 0 }

pub fn Worker.new(folder: Path, measure: Measure, is_verbose: Bool) -> Worker {
  Worker {
    folder,
    shelf: Shelf.new(folder),
    store: Store.new(folder),
    ruler: Ruler.new(),
    measure,
    is_verbose,
  }
}

// Returns once every pair of usable lists is done. So it outwaits the other workers, and takes over
// from any that's killed. If it's canceled, it saves the block in hand and takes no more.
pub fn Worker.catch_up(edit self) {
  var has_said_why = false
  while tasks.yield_now() {
    round = @do_round() catch Replaced { continue }
    match round {
      :nothing_to_do => return
      :all_held(blocks) if not @wait_for_release(blocks) => {
        if not has_said_why { Console.print(waiting_message(blocks.size)) }
        has_said_why = true
      }
      :all_held(_) | :progressed => has_said_why = false
    }
  }
}

type Round = nothing_to_do | progressed | all_held(List<Block>)

fn Worker.do_round(edit self) -> Round {
  jobs = despite_cancel(() => replacement.while_planning(copy @folder, () => @plan()))
  if jobs.is_empty() { return :nothing_to_do }
  held_by_others = replacement.while_working(() => @work_through(jobs))
  if held_by_others.size < jobs.size { :progressed } else { :all_held(held_by_others) }
}

table waiting_message(blocks: Int) -> Text {
  1    => "Waiting for 1 block that another worker holds."
  else => "Waiting for {blocks} blocks that other workers hold."
}

// Returns the jobs for a round, and readies the store for them.
fn Worker.plan(edit self) -> List<Job> {
  @shelf.survey()
  revisions = @shelf.revisions()
  usable = revisions.keys()

  // A list's mistakes are found when it's loaded, and no block would load one that's alone.
  if usable.size == 1 { _ = @load(usable) }

  var jobs = List<Job>()
  for block in Block.all() {
    pairs = block.pairs(usable)
    if pairs.is_empty() { continue }
    outstanding = @store.read(block).outstanding(pairs, revisions, @measure)
    if not outstanding.is_empty() {
      jobs.push(Job { block, languages: languages_in(outstanding) })
    }
  }

  if jobs.is_empty() { @store.sync() } else { @store.create() }

  // Workers that broke ties in the same way would follow each other, and all load the same lists.
  var rng = random.new(u64(Random.below(1 << 32)))
  rng.shuffle(edit jobs)
  jobs
}

fn languages_in(pairs: [Pair]) -> List<Text> {
  claim every language: Text {
    result.has(language) == any pair in pairs { pair.has(language) }
  }

  var languages = Set<Text>()
  for pair in pairs {
    _ = languages.add(pair.first)
    _ = languages.add(pair.second)
  }

  languages.keys()
}

// Returns the blocks that it couldn't lock. It ends the round early if a list that's needed turns
// out to be unusable or gone, since the jobs no longer say what their blocks would load.
fn Worker.work_through(edit self, take jobs: List<Job>) -> List<Block> {
  // It chooses by what's loaded now, and no job counts on a list that it knows to be unusable or
  // gone.
  claim before schedule.choose(among, loaded) {
    (last Shelf.loaded(_) returned found and found == loaded)
      and last Shelf.revisions(_) returned usable
      and every job in among {
        every language in job.languages { usable.has(language) }
      }
  }

  // It tries the block that it chose.
  claim before Worker.try_block(_, block) {
    last schedule.choose(among, _) returned some(at) and among.get(at)?.block == block
  }

  var held_by_others = List<Block>()
  while tasks.yield_now() {
    usable = @shelf.revisions()
    if not jobs.all(job => job.languages.all(language => usable.has(language))) { break }
    at = schedule.choose(jobs, @shelf.loaded()) else break
    block = jobs.remove(at).block
    if not @try_block(block) { held_by_others.push(block) }
  }

  held_by_others
}

// Returns false if another worker holds the block.
fn Worker.try_block(edit self, block: Block) -> Bool {
  // It reads the block's results only once it holds the lock.
  claim before LockedBlock.read(held) {
    held.block == block
      and any Store.try_lock(_, asked) returned lock { asked == block and lock is not none }
  }

  // It computes and saves only by `update`, so that function's claims hold for this block.
  claim before Worker.update(worker, held) {
    held.block == block and worker.measure == old @measure
  }

  claim never uses Results.compute except [Worker.update]
  claim never uses LockedBlock.save except [Worker.update]

  // It saves before it takes another block, so a kill loses only this one.
  claim if succeeds {
    after Results.compute returned _ { LockedBlock.save returned _ }
  }

  locked = despite_cancel(() => @store.try_lock(block)) else return false
  if @update(locked) is some(work) { @record(block, work) }
  true
}

data BlockWork { pairs: Int, loaded: Int, reused: Int }

// Computes and saves the block's outstanding pairs. Returns none if it computed nothing.
fn Worker.update(edit self, locked: LockedBlock) -> BlockWork? {
  // It computes only this block's pairs that weren't done, each from its own two lists.
  claim before Results.compute(_, _, pair, _, _, measure) {
    pair.block() == locked.block and measure == old @measure and was_outstanding(pair, measure)
  }

  claim before Results.compute(_, _, pair, first, second, _) {
    is_list_of(pair.first, first) and is_list_of(pair.second, second)
  }

  // It never compares the very lists that a saved correction came from.
  claim before Results.compute(_, _, pair, first, second, _) {
    had_no_correction(pair, first, second)
  }

  // What it saves keeps all that's worth keeping of what it read.
  claim before LockedBlock.save(_, saving) { keeps_done_results(saving, old @measure) }
  claim before LockedBlock.save(_, saving) { keeps_current_corrections(saving) }
  claim before LockedBlock.save(_, saving) { keeps_stale_corrections(saving, old @measure) }

  // It judges what's stale by the revisions that it knows once it has loaded the lists.
  claim before Results.copy_stale_corrections(_, revisions) {
    last Shelf.revisions(_) returned known and identical(known, revisions)
  }

  claim never uses LockedBlock.save except [replacement.save_unless_replaced]

  var results = despite_cancel(() => locked.read())
  outstanding = despite_cancel(() => @find_outstanding(locked.block, results))
  needed = languages_in(outstanding)
  loaded = despite_cancel(() => @load(needed))

  // Loading reads a list again, and may find that its edit has just been undone.
  after_loading = @shelf.revisions()
  spares = results.copy_stale_corrections(after_loading)
  spec as_read = results
  pairs = @compute(edit results, outstanding, after_loading)
  if pairs == 0 { return none }

  results.keep_only(Set.of(@shelf.languages()))

  // For `keeps_done_results`: no pair that was done has been computed or dropped.
  prove every pair: Pair {
    if as_read.is_done(pair, after_loading, @measure) { results.agrees_on(pair, as_read) }
  }

  // For `keeps_current_corrections` and `keeps_stale_corrections`: each correction that was read is
  // untouched, or else has a spare.
  prove every pair: Pair {
    if as_read.is_done(pair, after_loading, :corrected) {
      spares.get(pair) is none and results.agrees_on(pair, as_read)
    } else {
      spares.get(pair) == as_read.correction(pair)
    }
  }

  despite_cancel(() => @save(locked, edit results, spares))
  BlockWork { pairs, loaded, reused: needed.size - loaded }
}

// The plan is old by now. Looking again under the lock means that this worker neither repeats the
// last holder's work nor replaces it with results from older lists.
fn Worker.find_outstanding(edit self, block: Block, results: Results) -> List<Pair> {
  @look_again(block, believed => results.disputed(believed))
  before_loading = @shelf.revisions()
  results.outstanding(block.pairs(before_loading.keys()), before_loading, @measure)
}

// Returns how many of the pairs it computed. If it's canceled, a plain worker still does them all,
// and a corrected one finishes only the pair in hand.
fn Worker.compute(edit self, edit results: Results, pairs: [Pair], revisions: Revisions) -> Int {
  claim if result == 0 { Results.compute never called }

  var computed = 0
  for pair in pairs {
    // For `keeps_done_results` and `keeps_current_corrections`: a pair that's done is left alone.
    invariant every other: Pair {
      if (old results).is_done(other, revisions, @measure) { results.agrees_on(other, old results) }
    }

    // For `keeps_stale_corrections`: a plain worker replaces none.
    invariant every other: Pair {
      @measure is :corrected or results.correction(other) == (old results).correction(other)
    }

    if @measure is :corrected and is_asked_to_stop() { break }
    if results.is_done(pair, revisions, @measure) { continue }

    // A list that didn't load is unusable, and the shelf has recorded why.
    first = @shelf.edition(pair.first) else continue
    second = @shelf.edition(pair.second) else continue
    results.compute(edit @ruler, pair, first, second, @measure)
    computed += 1
  }

  computed
}

fn Worker.record(edit self, block: Block, work: BlockWork) {
  @tally.pairs += work.pairs
  @tally.blocks += 1
  if @is_verbose {
    lists = "{work.loaded.with_noun("list", "lists")} loaded, {work.reused} reused"
    Console.print("Block {block.name()}: {work.pairs.with_noun("pair", "pairs")}, {lists}")
  }
}

// The edit or the removal that cost a correction may have been undone, even during the save itself.
// So this looks for that on both sides of it.
fn Worker.save(edit self, locked: LockedBlock, edit results: Results, spares: SpareCorrections) {
  _ = @restore_undone(locked.block, edit results, spares)
  replacement.save_unless_replaced(locked, results)
  if @restore_undone(locked.block, edit results, spares) {
    replacement.save_unless_replaced(locked, results)
  }
}

// Returns whether it put any spares back.
fn Worker.restore_undone(
  edit self,
  block: Block,
  edit results: Results,
  spares: SpareCorrections,
) -> Bool {
  if spares.is_empty() { return false }
  @look_again(block, believed => spares.disputed(believed))
  results.restore(spares, @shelf.revisions(), Set.of(@shelf.languages()))
}

// Catches up with any edit that decides which of a block's results are current.
fn Worker.look_again(edit self, block: Block, disputed: fn(Revisions) -> Set<Text>) {
  @shelf.refresh(block)

  // A refresh misses an edit that keeps a file's size and time. Another worker's results from after
  // that edit would then look stale.
  @shelf.recheck(disputed(@shelf.revisions()))
}

// A signal that came during a long computation takes a few turns of the scheduler to cancel this
// task. With one `yield_now` between pairs, each turn would cost a whole pair.
fn is_asked_to_stop() -> Bool {
  for _ in 0..turns_for_a_signal { _ = tasks.sleep(0s) }
  tasks.is_canceled()
}

// Once a task is canceled, its file operations fail unless they're in here.
fn despite_cancel<R, E>(step: fn() -> R fails E) -> R { tasks.uncanceled(forever, step) }

// Returns how many of these lists weren't loaded already.
fn Worker.load(edit self, languages: [Text]) -> Int {
  claim every other: Text {
    if (old @shelf).knows(other) { @shelf.knows(other) }
  }

  loads_before = @shelf.load_count
  for language in languages { @shelf.load(language) }
  loads = @shelf.load_count - loads_before
  @tally.loads += loads
  loads
}

// These are the terms in the claims of `update`. Each asks about the calls that it has made.

spec fn was_outstanding(pair: Pair, measure: Measure) -> Bool {
  any LockedBlock.read(_) returned saved {
    last Shelf.revisions(_) returned revisions and not saved.is_done(pair, revisions, measure)
  }
}

spec fn is_list_of(language: Text, list: Edition) -> Bool {
  any Shelf.edition(_, name) returned found { name == language and identical(found, list) }
}

spec fn had_no_correction(pair: Pair, first: Edition, second: Edition) -> Bool {
  any LockedBlock.read(_) returned saved {
    every now: Revisions {
      if now.get(pair.first) == first.revision and now.get(pair.second) == second.revision {
        not saved.is_done(pair, now, :corrected)
      }
    }
  }
}

// Every result that was current after loading is unchanged, unless it had to be corrected.
spec fn keeps_done_results(saving: Results, measure: Measure) -> Bool {
  last LockedBlock.read(_) returned saved
    and last Results.copy_stale_corrections(_, after_loading) returned _
    and every pair: Pair {
      if saved.is_done(pair, after_loading, measure) {
        saving.standing(pair, after_loading) == saved.standing(pair, after_loading)
      }
    }
}

// Every correction that's current by the very latest look at the lists is unchanged.
spec fn keeps_current_corrections(saving: Results) -> Bool {
  last LockedBlock.read(_) returned saved
    and last Shelf.revisions(_) returned latest
    and every pair: Pair {
      if saved.is_done(pair, latest, :corrected) {
        saving.standing(pair, latest) == saved.standing(pair, latest)
      }
    }
}

// A plain worker keeps every correction of two lists that are still there, whichever contents would
// make it current.
spec fn keeps_stale_corrections(saving: Results, measure: Measure) -> Bool {
  last LockedBlock.read(_) returned saved
    and last Shelf.languages(_) returned present
    and every pair: Pair, some_day: Revisions {
      if measure is :plain
          and present.has(pair.first)
          and present.has(pair.second)
          and saved.is_done(pair, some_day, :corrected) {
        saving.standing(pair, some_day) == saved.standing(pair, some_day)
      }
    }
}

// Returns false if all the blocks are still held when it's time for another round.
fn Worker.wait_for_release(self, blocks: [Block]) -> Bool {
  for _ in 0..polls_between_rounds {
    if tasks.sleep(lock_poll) is not :woke { return true }
    if not Set.of(@store.locked_blocks()).has_all(Set.of(blocks)) { return true }
  }

  false
}

// Returns what the worker has done since the last call.
pub fn Worker.take_tally(edit self) -> Tally { replace(edit @tally, Tally {}) }

pub fn Tally.summary(self) -> Text {
  (pairs, blocks) = (@pairs.with_noun("pair", "pairs"), @blocks.with_noun("block", "blocks"))
  "Compared {pairs} in {blocks}, and loaded {@loads.with_noun("list", "lists")}."
}

pub fn Worker.problems(self) -> List<Text> { @shelf.problems() }
