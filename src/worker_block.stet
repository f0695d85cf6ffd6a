// What a worker does with one block, from taking its lock to saving it.
part of worker

// Three are enough today, and test/corrected.sh fails if there are too few.
const turns_for_a_signal = 8

// Returns false if another worker holds the block.
fn Worker.try_block(edit self, block: Block) -> Bool {
  // It reads the block's results only once it holds the lock.
  claim before LockedBlock.read(held) {
    held.block == block
      and any Store.try_lock(_, asked) returned lock { asked == block and lock is not none }
  }

  // It computes and saves only by `update`, so that function's claims hold for this block.
  claim before Worker.update(worker, held) {
    held.block == block and worker.measure == old @measure
  }

  claim never uses Results.compute except [Worker.update]
  claim never uses LockedBlock.save except [Worker.update]

  // It saves before it takes another block, so a kill loses only this one.
  claim if succeeds {
    after Results.compute returned _ { LockedBlock.save returned _ }
  }

  locked = despite_cancel(() => @store.try_lock(block)) else return false
  if @update(locked) is some(work) { @record(block, work) }
  true
}

data BlockWork { pairs: Int, loaded: Int, reused: Int }

// Computes and saves the block's outstanding pairs. Returns none if it computed nothing.
fn Worker.update(edit self, locked: LockedBlock) -> BlockWork? {
  // It computes only this block's pairs that weren't done, each from its own two lists.
  claim before Results.compute(_, _, pair, _, _, measure) {
    pair.block() == locked.block and measure == old @measure and was_outstanding(pair, measure)
  }

  claim before Results.compute(_, _, pair, first, second, _) {
    is_list_of(pair.first, first) and is_list_of(pair.second, second)
  }

  // It never compares the very lists that a saved correction came from.
  claim before Results.compute(_, _, pair, first, second, _) {
    had_no_correction(pair, first, second)
  }

  // What it saves keeps all that's worth keeping of what it read.
  claim before LockedBlock.save(_, saving) { keeps_done_results(saving, old @measure) }
  claim before LockedBlock.save(_, saving) { keeps_current_corrections(saving) }
  claim before LockedBlock.save(_, saving) { keeps_stale_corrections(saving, old @measure) }

  // It judges what's stale by the revisions that it knows once it has loaded the lists.
  claim before Results.copy_stale_corrections(_, revisions) {
    last Shelf.revisions(_) returned known and identical(known, revisions)
  }

  claim never uses LockedBlock.save except [replacement.save_unless_replaced]

  var results = despite_cancel(() => locked.read())
  outstanding = despite_cancel(() => @find_outstanding(locked.block, results))
  needed = languages_in(outstanding)
  loaded = despite_cancel(() => @load(needed))

  // Loading reads a list again, and may find that its edit has just been undone.
  after_loading = @shelf.revisions()
  spares = results.copy_stale_corrections(after_loading)
  spec as_read = results
  pairs = @compute(edit results, outstanding, after_loading)
  if pairs == 0 { return none }

  results.keep_only(Set.of(@shelf.languages()))

  // For `keeps_done_results`: no pair that was done has been computed or dropped.
  prove every pair: Pair {
    if as_read.is_done(pair, after_loading, @measure) { results.agrees_on(pair, as_read) }
  }

  // For `keeps_current_corrections` and `keeps_stale_corrections`: each correction that was read is
  // untouched, or else has a spare.
  prove every pair: Pair {
    if as_read.is_done(pair, after_loading, :corrected) {
      spares.get(pair) is none and results.agrees_on(pair, as_read)
    } else {
      spares.get(pair) == as_read.correction(pair)
    }
  }

  despite_cancel(() => @save(locked, edit results, spares))
  BlockWork { pairs, loaded, reused: needed.size - loaded }
}

// The plan is old by now. Looking again under the lock means that this worker neither repeats the
// last holder's work nor replaces it with results from older lists.
fn Worker.find_outstanding(edit self, block: Block, results: Results) -> List<Pair> {
  @look_again(block, believed => results.disputed(believed))
  before_loading = @shelf.revisions()
  results.outstanding(block.pairs(before_loading.keys()), before_loading, @measure)
}

// Returns how many of the pairs it computed. If it's canceled, a plain worker still does them all,
// and a corrected one finishes only the pair in hand.
fn Worker.compute(edit self, edit results: Results, pairs: [Pair], revisions: Revisions) -> Int {
  claim if result == 0 { Results.compute never called }

  var computed = 0
  for pair in pairs {
    // For `keeps_done_results` and `keeps_current_corrections`: a pair that's done is left alone.
    invariant every other: Pair {
      if (old results).is_done(other, revisions, @measure) { results.agrees_on(other, old results) }
    }

    // For `keeps_stale_corrections`: a plain worker replaces none.
    invariant every other: Pair {
      @measure is :corrected or results.correction(other) == (old results).correction(other)
    }

    if @measure is :corrected and is_asked_to_stop() { break }
    if results.is_done(pair, revisions, @measure) { continue }

    // A list that didn't load is unusable, and the shelf has recorded why.
    first = @shelf.edition(pair.first) else continue
    second = @shelf.edition(pair.second) else continue
    results.compute(edit @ruler, pair, first, second, @measure)
    computed += 1
  }

  computed
}

fn Worker.record(edit self, block: Block, work: BlockWork) {
  @tally.pairs += work.pairs
  @tally.blocks += 1
  if @is_verbose {
    lists = "{work.loaded.with_noun("list", "lists")} loaded, {work.reused} reused"
    Console.print("Block {block.name()}: {work.pairs.with_noun("pair", "pairs")}, {lists}")
  }
}

// The edit or the removal that cost a correction may have been undone, even during the save itself.
// So this looks for that on both sides of it.
fn Worker.save(edit self, locked: LockedBlock, edit results: Results, spares: SpareCorrections) {
  _ = @restore_undone(locked.block, edit results, spares)
  replacement.save_unless_replaced(locked, results)
  if @restore_undone(locked.block, edit results, spares) {
    replacement.save_unless_replaced(locked, results)
  }
}

// Returns whether it put any spares back.
fn Worker.restore_undone(
  edit self,
  block: Block,
  edit results: Results,
  spares: SpareCorrections,
) -> Bool {
  if spares.is_empty() { return false }
  @look_again(block, believed => spares.disputed(believed))
  results.restore(spares, @shelf.revisions(), Set.of(@shelf.languages()))
}

// Catches up with any edit that decides which of a block's results are current.
fn Worker.look_again(edit self, block: Block, disputed: fn(Revisions) -> Set<Text>) {
  @shelf.refresh(block)

  // A refresh misses an edit that keeps a file's size and time. Another worker's results from after
  // that edit would then look stale.
  @shelf.recheck(disputed(@shelf.revisions()))
}

// A signal that came during a long computation takes a few turns of the scheduler to cancel this
// task. With one `yield_now` between pairs, each turn would cost a whole pair.
fn is_asked_to_stop() -> Bool {
  for _ in 0..turns_for_a_signal { _ = tasks.sleep(0s) }
  tasks.is_canceled()
}

// These are the terms in the claims of `update`. Each asks about the calls that it has made.

spec fn was_outstanding(pair: Pair, measure: Measure) -> Bool {
  any LockedBlock.read(_) returned saved {
    last Shelf.revisions(_) returned revisions and not saved.is_done(pair, revisions, measure)
  }
}

spec fn is_list_of(language: Text, list: Edition) -> Bool {
  any Shelf.edition(_, name) returned found { name == language and identical(found, list) }
}

spec fn had_no_correction(pair: Pair, first: Edition, second: Edition) -> Bool {
  any LockedBlock.read(_) returned saved {
    every now: Revisions {
      if now.get(pair.first) == first.revision and now.get(pair.second) == second.revision {
        not saved.is_done(pair, now, :corrected)
      }
    }
  }
}

// Every result that was current after loading is unchanged, unless it had to be corrected.
spec fn keeps_done_results(saving: Results, measure: Measure) -> Bool {
  last LockedBlock.read(_) returned saved
    and last Results.copy_stale_corrections(_, after_loading) returned _
    and every pair: Pair {
      if saved.is_done(pair, after_loading, measure) {
        saving.standing(pair, after_loading) == saved.standing(pair, after_loading)
      }
    }
}

// Every correction that's current by the very latest look at the lists is unchanged.
spec fn keeps_current_corrections(saving: Results) -> Bool {
  last LockedBlock.read(_) returned saved
    and last Shelf.revisions(_) returned latest
    and every pair: Pair {
      if saved.is_done(pair, latest, :corrected) {
        saving.standing(pair, latest) == saved.standing(pair, latest)
      }
    }
}

// A plain worker keeps every correction of two lists that are still there, whichever contents would
// make it current.
spec fn keeps_stale_corrections(saving: Results, measure: Measure) -> Bool {
  last LockedBlock.read(_) returned saved
    and last Shelf.languages(_) returned present
    and every pair: Pair, some_day: Revisions {
      if measure is :plain
          and present.has(pair.first)
          and present.has(pair.second)
          and saved.is_done(pair, some_day, :corrected) {
        saving.standing(pair, some_day) == saved.standing(pair, some_day)
      }
    }
}
