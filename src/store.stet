// What workers share, in a hidden folder beside the word lists: each block's results, and one empty
// file that holds the locks.
//
// To lock a block is to lock one byte of that file. The kernel releases the lock however its holder
// ends, so there are no leases to renew and no stale locks to break. A block's file is replaced in
// one rename, so reading it needs no lock.
import bytes
import crc
import file_details
import io
import system { Disk }
import ./pairs { Block }
import ./results { Results }

// A revision only covers a list's bytes, so raise this whenever the same two files would get
// another score. Each method has its own files, so that old and new workers don't undo each other's
// work. A test in store.tests notices most such changes, and README.md says which it can't.
const method = 4

pub type Store { folder: Path }

// The right to save one block. Dropping it releases the lock. It keeps the store's folder open, so
// that the lock, the read and the save are all in the same one, even if another takes its name.
pub type LockedBlock {
  pub readonly block: Block,
  pub readonly store_path: Path,
  folder: io.Folder,
  lock_file: io.File,
}

pub fn Store.new(lists_folder: Path) -> Store { Store { folder: "{lists_folder}/.everypair" } }

// A block has up to two files, in the same layout, and only one is in use. It starts in its plain
// file, and moves to its corrected one for good when it gets its first correction, taking its plain
// results along. The plain file then stays as it was, and isn't read again.
//
// That was for sharing a folder with a version from before corrections, which would have taken a
// corrected block for a damaged one and replaced it. No such version uses method 4, but users have
// results in both kinds of file. So the two can't become one until `method` is next raised.
fn plain_file(block: Block) -> Text { "block-{block.name()}.v{method}" }

fn corrected_file(block: Block) -> Text { "corrected-{block.name()}.v{method}" }

fn file_in_use(folder: io.Folder, block: Block) -> Text {
  if folder.exists(corrected_file(block)) { corrected_file(block) } else { plain_file(block) }
}

fn file_to_save(folder: io.Folder, block: Block, results: Results) -> Text {
  if results.has_corrections() { corrected_file(block) } else { file_in_use(folder, block) }
}

const locks = "locks"

// A worker calls this before it locks any block. It mustn't make a missing folder of lists, or the
// `mv` that's about to replace that would move into it.
pub fn Store.create(self) {
  file_details.make_folder(@folder, 0o777) catch io.Error { reason: :exists, .. } {
    _ = io.Folder.open_to_edit(@folder)  // This fails for a file, or a link that leads nowhere.
    io.sync_parent(@folder)              // Whoever made it may have been killed.
  }
}

// A worker that's killed in the middle of a save can leave results that others see, but that a
// power cut would undo. This makes them last.
pub fn Store.sync(self) {
  io.sync(@folder) catch io.Error { reason: :missing, .. } {}
}

pub fn Store.read(self, block: Block) -> Results {
  folder = io.Folder.open_to_read(@folder) catch io.Error { reason: :missing, .. } {
    return Results.new()
  }

  read_block(folder, block)
}

pub fn LockedBlock.read(self) -> Results { read_block(@folder, @block) }

fn read_block(folder: io.Folder, block: Block) -> Results {
  file = file_in_use(folder, block)
  saved = folder.read(file) catch io.Error { reason: :missing, .. } { return Results.new() }
  if decode(saved) is some(results) { return results }

  // Results can always be computed again, so this needn't stop anything.
  Log.line("everypair: {folder.name_of(file)} is damaged, so its pairs are outstanding")
  Results.new()
}

// Returns none if another worker holds the block.
pub fn Store.try_lock(self, block: Block) -> LockedBlock? {
  claim if succeeds and result is not none { Disk.lock(mode: :exclusive) returned :done }
  claim before Disk.lock(_, at, size, _) { at == block.number() and size == 1 }
  claim if succeeds and result is some(locked) { locked.block == block }

  folder = io.Folder.open_to_edit(@folder)
  lock_file = folder.open_to_write(locks, durable: false)
  match Disk.lock(lock_file.handle, block.number(), 1, :exclusive) {
    :done => LockedBlock { block, store_path: @folder, folder, lock_file }
    :failed(:busy) => none
    :failed(reason) => fail lock_file.error(reason)
  }
}

// Returns the blocks that workers hold now. It only asks, so it never gets in a worker's way.
pub fn Store.locked_blocks(self) -> List<Block> {
  lock_file = io.open("{@folder}/{locks}") catch io.Error { reason: :missing, .. } { return [] }
  Block.all().filter(block => match Disk.is_locked(lock_file.handle, block.number(), 1) {
    :locked => true
    :unlocked => false
    :failed(reason) => fail lock_file.error(reason)
  })
}

pub fn LockedBlock.save(self, results: Results) {
  // It writes only through an open folder, since a path may lead to another one by now.
  claim never uses files except [files.read, io.Folder.save]

  @folder.save(file_to_save(@folder, @block, results), encode(results))
}

// Describes the folder that the block was locked in, wherever that is now.
pub fn LockedBlock.store_stat(self) -> io.Stat? { @folder.stat() }

// A block's file is a checksum and then the results.
fn encode(results: Results) -> List<u8> {
  body = bytes.encode(results)
  concat([crc.crc32(0, body).be_bytes(), body])
}

fn decode(saved: [u8]) -> Results? {
  checksum = try saved.be32(0)
  if crc.crc32(0, saved[4..]) != checksum { return none }
  bytes.try_decode<Results>(saved[4..])
}

pub proof fn saved_results_read_back(results: Results) { claim decode(encode(results)) == results }
