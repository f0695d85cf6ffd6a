import system { FakeDisk }
import ./edit_distance { Ruler }
import ./edition { Edition }
import ./fingerprints { SampleSet }
import ./pairs { Pair }
import ./score { Measure }
import ./word_list { Vocabulary }

with Fs, Disk, FileInfo, FileControl = FakeDisk.new()

fn new_store() -> Store {
  io.make_folders("lists")
  store = Store.new("lists")
  store.create()
  store
}

fn lock(store: Store, block: Block) -> LockedBlock { store.try_lock(block) else panic("it's free") }

fn one_result() -> Results {
  var vocabulary = Vocabulary.new(), ruler = Ruler.new(), results = Results.new()
  first = Edition.parse("dog\thund", edit vocabulary)
  second = Edition.parse("dog\thond", edit vocabulary)
  results.compute(
    edit ruler,
    Pair.of("Danish", "Dutch") else panic("two names"),
    first,
    second,
    :plain,
  )
  results
}

test "a folder that no worker has used has no results and no locks" {
  store = Store.new("lists")
  expect encode(store.read(Block.all()[0])) == encode(Results.new())
  expect store.locked_blocks() == []
}

test "a block has one holder at a time, and other blocks stay free" {
  (store, blocks) = (new_store(), Block.all())
  held = lock(store, blocks[1])
  expect store.try_lock(blocks[1]) is none
  expect store.try_lock(blocks[0]) is not none and store.try_lock(blocks[2]) is not none
  expect store.locked_blocks() == [blocks[1]]

  _ = take held
  expect store.locked_blocks() == []
  expect store.try_lock(blocks[1]) is not none
}

test "a disk without locks is an error, and not a busy block" {
  store = new_store()
  Disk.lock.answer_next(:failed(:unsupported))
  expect store.try_lock(Block.all()[0]) fails io.Error { reason: :unsupported, .. }
}

test "saved results are read back, from their own block" {
  (store, blocks) = (new_store(), Block.all())
  lock(store, blocks[1]).save(one_result())
  expect encode(store.read(blocks[1])) == encode(one_result())
  expect encode(store.read(blocks[0])) == encode(Results.new())
}

test "a file that's cut short or has a changed byte gives no results" {
  saved = encode(one_result())
  for at in 0..saved.size {
    expect decode(saved[..at]) is none
    var changed = copy saved
    changed[at] ^= 1
    expect decode(changed) is none
  }
}

// Never change a fingerprint here, since users have results that were saved under its method. If
// the test below finds another, raise `method`, and add rows for the new one.
table recorded_fingerprints(saved_by: Int, measure: Measure) -> Str {
  2 | :plain     => "61253c90cdcec2ab 502a757ef04f7df7 b6925a68ded3c929 d2d2e9a6e69a7491"
  3 | :plain     => "8e58ad4a270daca0 6a21469cd91ff013 08857d7f7d113eb0 d2d2e9a6e69a7491 87767e15123af85a"
  3 | :corrected => "605579cdd9f8b50b 09929932ac942db7 91a5da49ac622e18 67b74d6812312390 0d4fd04eba2b9188"
  4 | :plain     => "8e58ad4a270daca0 6a21469cd91ff013 0c29cec5b43a2899 d2d2e9a6e69a7491 87767e15123af85a fda01eef56e5a2e5 44eac8c28cd79227"
  4 | :corrected => "605579cdd9f8b50b 09929932ac942db7 add8ce56120e68e5 67b74d6812312390 0d4fd04eba2b9188 2ee8d1b43fc243a3 bed2ee7ede9e49d7"
  _ | _          => "none yet"
}

fn expect_recorded_fingerprints(measure: Measure) {
  expect SampleSet.all.map(samples => samples.fingerprint(measure)).join(" ")
    == recorded_fingerprints(method, measure)
}

test "lists are read and scored as they were when this method's results were saved" {
  run_as_written()
  set_time_limit(120s)
  expect_recorded_fingerprints(:plain)
}

test "distances are corrected as they were when this method's results were saved" {
  run_as_written()
  set_time_limit(120s)
  expect_recorded_fingerprints(:corrected)
}
