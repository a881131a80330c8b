// The changes that the latest commits made. A report is worked out from these and today's links,
// so nothing that's saved grows with its length.
//
// The log has the changes since the snapshot. Before a new snapshot lets the log start again, they
// are written as a batch to `history-a` or `history-b`. A batch counts once a snapshot lists it,
// with its checksum. The two files alternate, so that old batches go without any being copied.
import bytes { Bytes }
import crc
import io
import ./changes { Change }
import ./mistakes { Mistake }
import ./new_files
import ./sealed { Damaged }

pub const kept_commits = 1000

pub type Half = a | b

fn Half.file_name(self) -> Text { "history-{@name}" }

// Where the changes of `count` commits in a row are.
pub data Batch { count: Size, half: Half, start: Size, size: Size, checksum: u32 }

data Block { changes: List<Change> }

Block is Bytes { is_saved = true }

// Both lists are oldest first. `batches` lead up to the snapshot, and `logged` has the changes
// since, or at least the latest `kept_commits` of them.
pub data History { commit_number: Size, batches: List<Batch>, logged: List<Change> }

pub fn History.add(edit self, change: Change) {
  @commit_number += 1
  @logged.push(change)
}

// How many of the latest commits can be reported.
fn History.depth(self) -> Size {
  min(@batches.sum(batch => batch.count) + @logged.size, kept_commits)
}

spec fn commits_in(batches: [Batch]) -> Int { batches.sum(batch => batch.count) }

// The changes of commit `number` and of each one since, with the latest first.
pub data Past { number: Size, changes: List<Change> }

// Goes back to the latest commit if no number is given.
pub fn History.back_to(self, batch_store: BatchStore, wanted: Int?) -> Past {
  claim if succeeds {
    result.number == (wanted else @commit_number)
      and 1 <= result.number <= @commit_number
      and result.changes.size == @commit_number - result.number + 1
  }

  if @commit_number == 0 { fail Mistake.no_commits }
  number = wanted else @commit_number
  if not 1 <= number <= @commit_number { fail Mistake.no_such_commit(number) }
  count = @commit_number - number + 1
  if count > @depth() { fail Mistake.not_kept(number) }
  Past { number, changes: @latest(batch_store, count) }
}

// Fails if anything that a report could need is damaged.
pub fn History.check(self, folder: Path) { _ = @latest(:folder(folder), @depth()) }

// Returns this many changes, with the latest first. It reads no batch that it doesn't need.
fn History.latest(self, batch_store: BatchStore, count: Size) -> List<Change> {
  claim if succeeds {
    result.size == min(count, commits_in(@batches) + @logged.size)
  }

  var changes = @logged.last_items(count).reversed()
  for at, batch in reverse @batches {
    invariant changes.size == min(count, commits_in(@batches[at..]) + @logged.size)

    if changes.size == count { break }
    changes.append(batch.read(batch_store).last_items(count - changes.size).reversed())
  }

  changes
}

// Where the batches' bytes are.
pub type BatchStore = folder(Path) | memory(Map<Batch, Fetched>)

pub type Fetched = bytes(List<u8>) | damaged(Damaged) | unreadable(io.Error)

// Copies the batches, since later snapshots overwrite them. A failure is kept for the report that
// needs that batch, if there is one.
pub fn History.copy_batches(self, folder: Path) -> BatchStore {
  :memory(Map.of(@batches, batch => (batch, batch.try_fetch(folder))))
}

fn Batch.try_fetch(self, folder: Path) -> Fetched {
  encoded = @fetch(folder) catch failure {
    return match failure {
      Damaged(e) => :damaged(e)
      io.Error(e) => :unreadable(e)
    }
  }

  :bytes(encoded)
}

fn Batch.read(self, batch_store: BatchStore) -> List<Change> {
  match batch_store {
    :folder(folder) => @decode(@fetch(folder))
    :memory(copies) => match copies[self] {
      :bytes(encoded) => @decode(encoded)
      :damaged(e) => fail e
      :unreadable(e) => fail e
    }
  }
}

fn Batch.fetch(self, folder: Path) -> List<u8> {
  file = io.open("{folder}/{@half.file_name()}") catch io.Error { reason: :missing, .. } {
    fail @damaged("is missing")
  }

  file.read_exact(@start, @size) else fail @damaged("has been cut short")
}

fn Batch.decode(self, encoded: [u8]) -> List<Change> {
  if crc.crc32c(0, encoded) != @checksum { fail @damaged("fails its checksum") }
  block = bytes.try_decode<Block>(encoded) else fail @damaged("can't be decoded")
  if block.changes.size != @count { fail @damaged("doesn't belong with its snapshot") }
  block.changes
}

fn Batch.damaged(self, problem: Str) -> Damaged { Damaged { file: @half.file_name(), problem } }

// Batches are written in place, so two writers mustn't save at once, even if the file `lock` was
// removed. store.stet has the order of the locks.
pub fn lock(folder: Path) -> io.File {
  file = new_files.open_to_write(folder, Half.a.file_name(), durable: false)
  file.lock()
  file
}

// Makes the logged changes durable, and returns the batches that the next snapshot has to list. It
// reads no earlier batch, so damage to one doesn't stop a snapshot.
pub fn History.save(self, folder: Path) -> List<Batch> {
  // None of the latest 1,000 commits is dropped.
  claim if succeeds {
    commits_in(result) >= min(commits_in(@batches) + @logged.size, 1000)
  }

  claim if succeeds and not @logged.is_empty() {
    io.File.write_at returned _ and after io.File.write_at returned _ { io.File.sync returned _ }
  }

  if @logged.is_empty() { return @batches }

  changes = @logged.last_items(kept_commits)
  encoded = bytes.encode(Block { changes })
  (half, start) = free_place(@batches)
  file = new_files.open_to_write(folder, half.file_name())

  // What's there is too old, or from a snapshot that failed. As in the log, the disk may never save
  // the space that a failed sync had added, until that has been cut off.
  if file.size() > start { file.resize(start) }
  file.write_at(start, encoded)
  file.sync()

  checksum = crc.crc32c(0, encoded)
  still_needed(
    @batches + [Batch { count: changes.size, half, start, size: encoded.size, checksum }]
  )
}

// A file starts again once no batch is in it. Until then, the other one grows.
fn free_place(batches: [Batch]) -> (Half, Size) {
  // A crash leaves the old snapshot, so nothing that it lists may be overwritten.
  claim every batch in batches {
    batch.half != result.0 or batch.start + batch.size <= result.1
  }

  for half in Half.all {
    if not batches.any(batch => batch.half == half) { return (half, 0) }
  }

  half = batches[batches.size - 1].half
  var end: Size = 0
  for batch in batches {
    if batch.half == half { end = max(end, batch.start + batch.size) }
  }

  (half, end)
}

fn still_needed(batches: [Batch]) -> [Batch] {
  claim result.size <= batches.size and result == batches[batches.size - result.size..]
  claim commits_in(result) >= min(commits_in(batches), kept_commits)

  var first = batches.size, count = 0
  while first > 0 and count < kept_commits {
    first -= 1
    count += batches[first].count
  }

  batches[first..]
}
