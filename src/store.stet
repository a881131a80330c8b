// A database's folder: creating it, locking it, and reading and writing its files.
//
// There are five locks. Whoever takes several takes them in this order, so there's no deadlock.
//
// 1. `queue` keeps the waiting writers in line. Each locks one byte of it until its turn comes
//    (writers.stet).
// 2. `lock` is a writer's turn. It keeps other writers out for as long as that one runs.
// 3. `history-a` guards both history files and the snapshot. A writer holds it while it saves a
//    snapshot, in case the file `lock` was removed and a second writer got in.
// 4. `log` is the gate to the folder's lock, and is held only while waiting for that. It keeps a
//    flow of readers from holding up a commit for good.
// 5. The folder's own lock keeps the head and the log in step. It's exclusive while a commit is
//    saved or a database is made, and shared while the files are opened or a snapshot is saved.
//
// Readers and rehearsals take only the last two, so they don't wait for a long script to end.
//
// Nothing stops someone from removing `lock` or putting back a backup meanwhile, so a writer checks
// the files before it relies on what it remembers of them.
import io
import system { Stat }
import ./changes { Commit }
import ./database { Database }
import ./history { BatchStore, History, Past }
import ./log { Head, Version }
import ./recovery { Saved }
import ./sealed { Damaged }
import ./snapshot
import ./writers

pub data NoDatabase {}

// Leaves a database that's already there as it is.
pub fn create(folder: Path) {
  io.make_folders(folder)
  _folder_lock = lock_folder(folder, shared: false)
  _ = read_head(folder) catch NoDatabase(_) { return log.save_head(folder, Head {}) }
  io.sync(folder)
}

fn read_head(folder: Path) -> Head {
  if log.read_head(folder) is some(head) { return head }
  if io.exists("{folder}/log") or io.exists("{folder}/snapshot") {
    fail Damaged { file: "head", problem: "is missing" }
  }

  fail NoDatabase {}
}

// Shared locks that keep overlapping would keep a commit out for good. So whoever is waiting for
// the folder holds the same kind of lock on the log, and those who come later wait behind that.
fn lock_folder(folder: Path, shared: Bool) -> io.Lock {
  _gate = lock_gate(folder, shared)
  io.lock("{folder}/", shared: shared) catch io.Error { reason: :missing, .. } {
    fail NoDatabase {}
  }
}

// There's no log until the first commit, and no reader takes long until then.
fn lock_gate(folder: Path, shared: Bool) -> io.File? {
  file = open_to_lock("{folder}/log", shared) catch io.Error { reason: :missing, .. } {
    return none
  }

  file.lock(shared: shared)
  file
}

// Some file systems give an exclusive lock only on a file that's open for writing.
fn open_to_lock(path: Path, shared: Bool) -> io.File {
  if shared { io.open(path) } else { io.open_to_write(path, create: false) }
}

// Also returns the head that the next commit follows. The caller has to lock the folder.
fn read_saved(folder: Path) -> (Head, Saved) {
  // Whatever the other files hold, the state is never that of an earlier commit than the head's.
  claim if succeeds {
    any read_head(_) returned found {
      result.0.version() == found.version() and result.1.commit_number == found.commit_number
    }
  }

  var head = read_head(folder)
  base = snapshot.open(folder)
  start = base?.version() else Version {}

  // The log is spent, and the next commit starts it again.
  if start == head.version() { head = head.with_empty_log() }

  log.check_head(folder, head)
  var entries = log.read_entries(folder, head)
  entries.retain(entry => entry.commit.number > start.commit_number)
  expected = entries.first()?.follows else head.version()
  if start != expected or start.commit_number + entries.size != head.commit_number {
    fail Damaged { file: "snapshot", problem: "is missing, or doesn't belong with its log" }
  }

  (head, Saved(base, entries.map(entry => entry.commit)))
}

pub fn read(folder: Path) -> Saved {
  _folder_lock = lock_folder(folder, shared: true)
  read_saved(folder).1
}

// Also checks what only reports need.
pub fn read_and_check(folder: Path) -> Saved {
  _folder_lock = lock_folder(folder, shared: true)
  (_, saved) = read_saved(folder)
  saved.history().check(folder)
  saved
}

// No crash may lose a commit that has been reported, so this syncs as a writer does.
pub fn read_back_to(folder: Path, number: Int?) -> (Saved, Past) {
  _folder_lock = lock_folder(folder, shared: true)
  (_, saved) = sync_and_read(folder)
  past = saved.history().back_to(:folder(folder), number)
  (saved, past)
}

// Stands in for a Writer in `try`. It has no lock and no folder, and its commits stay in memory.
pub type Rehearsal { history: History, batch_store: BatchStore }

// Locks the folder as a reader does. It syncs as `read_back_to` does, since the script may ask for
// a report.
pub fn open_to_rehearse(folder: Path) -> (Rehearsal, Saved) {
  _folder_lock = lock_folder(folder, shared: true)
  (_, saved) = sync_and_read(folder)
  kept = saved.history()
  (Rehearsal { batch_store: kept.copy_batches(folder), history: kept }, saved)
}

pub fn Rehearsal.add(edit self, commit: Commit) { @history.add(commit.change) }

pub fn Rehearsal.back_to(self, number: Int?) -> Past { @history.back_to(@batch_store, number) }

// `stats` are those of the files that `head` and `history` were last known to suit.
pub type Writer {
  pub readonly folder: Path,
  head: Head,
  history: History,
  turn: io.File,  // The writer has the database until this is dropped.
  stats: Stats,
}

type Stats { head: Stat?, log: Stat?, snapshot: Stat? }

fn Stats.of(folder: Path) -> Stats {
  Stats {
    head: io.stat("{folder}/head"),
    log: io.stat("{folder}/log"),
    snapshot: io.stat("{folder}/snapshot"),
  }
}

// The files are sound, but they no longer hold the state that the writer has in memory.
pub data Replaced {}

// Waits until every earlier writer has ended.
pub fn open_to_write(folder: Path) -> (Writer, Saved) {
  _ = read_head(folder)  // A folder that has no database shouldn't get a lock file.
  turn = writers.wait_for_turn(folder)

  _folder_lock = lock_folder(folder, shared: true)
  stats = Stats.of(folder)
  (head, saved) = sync_and_read(folder)
  (Writer { folder, head, history: saved.history(), turn, stats }, saved)
}

fn sync_and_read(folder: Path) -> (Head, Saved) {
  io.sync(folder)  // The last writer may have been killed between a rename and its sync.
  read_saved(folder)
}

// Locks the folder, and fails unless its files still hold this writer's last commit.
fn Writer.lock_and_check(edit self, shared: Bool) -> io.Lock {
  claim @head.version() == old @head.version()

  folder_lock = lock_folder(@folder, shared)
  stats = Stats.of(@folder)
  if stats != @stats {
    (head, saved) = sync_and_read(@folder)
    if head.version() != @head.version() { fail Replaced {} }
    @head = head
    @history = saved.history()
    @stats = stats
  }

  folder_lock
}

// Fails if an answer from memory would be out of date.
pub fn Writer.check_files(edit self) {
  if Stats.of(@folder) != @stats { _ = @lock_and_check(shared: true) }
}

pub fn Writer.read_back_to(edit self, number: Int?) -> Past {
  _folder_lock = @lock_and_check(shared: true)
  @history.back_to(:folder(@folder), number)
}

pub fn Writer.save(edit self, commit: Commit) {
  claim if succeeds { log.append(commit: commit) returned _ }

  _folder_lock = @lock_and_check(shared: false)
  @head = log.append(@folder, @head, commit)
  @history.add(commit.change)
  @stats = Stats.of(@folder)
}

// Saves every pair, so that recovery needn't replay the commits so far. Readers aren't locked out,
// since the log suits both the old snapshot and the new one until the next commit. That one
// finds the new snapshot, and starts the log again.
pub fn Writer.checkpoint(edit self, database: Database) {
  require database.commit_number == @head.commit_number
  claim before snapshot.save(batches: listed) {
    any History.save returned saved { saved == listed }
  }

  _history_lock = history.lock(@folder)
  _folder_lock = @lock_and_check(shared: true)
  batches = @history.save(@folder)
  snapshot.save(@folder, database, @head.commits_checksum, batches)
}
