// The commits on disk. `log` holds them one after another, and `head` says how much of it counts.
//
// A commit takes effect when `head` is replaced, after its bytes in the log have been synced. So
// whatever is past that point was never reported, and any fault before it is damage.
//
// An older `head` would look just like a crash before that replacement. So once a commit has taken
// effect, the log gets a stamp that says so, which stays in front of the next commit. No crash can
// leave a stamp that's ahead of the head.
import bytes { Bytes }
import crc
import io
import ./changes { Commit }
import ./new_files
import ./sealed { Damaged, seal, unseal }

// Names a database's state after a commit. `commits_checksum` covers every commit so far, so it
// tells two databases apart, and also two copies of one that have had different commits.
pub data Version { commit_number: Size = 0, commits_checksum: u64 = 0 }

pub data Head {
  commit_number: Size = 0,
  log_size: Size = 0,
  log_checksum: u32 = 0,
  commits_checksum: u64 = 0,
}

pub Head is Bytes {
  is_saved = true
  commits_checksum as "history"
}

pub fn Head.version(self) -> Version {
  Version { commit_number: @commit_number, commits_checksum: @commits_checksum }
}

pub fn Head.with_empty_log(self) -> Head { Head { ..self, log_size: 0, log_checksum: 0 } }

// Returns none if there's no such file.
pub fn read_head(folder: Path) -> Head? {
  block = io.read("{folder}/head") catch io.Error { reason: :missing, .. } { return none }
  payload = unseal(block) else fail Damaged { file: "head", problem: "fails its checksum" }
  bytes.try_decode<Head>(payload) else fail Damaged { file: "head", problem: "can't be decoded" }
}

pub fn save_head(folder: Path, head: Head) { io.save("{folder}/head", seal(bytes.encode(head))) }

fn open(folder: Path) -> io.File {
  io.open("{folder}/log") catch io.Error { reason: :missing, .. } { fail damaged("is missing") }
}

pub data Entry { follows: Version, commit: Commit }

pub fn read_entries(folder: Path, head: Head) -> List<Entry> {
  if head.log_size == 0 { return [] }
  file = open(folder)
  records = file.read_exact(0, head.log_size) else fail damaged("has been cut short")
  if crc.crc32c(0, records) != head.log_checksum { fail damaged("fails its checksum") }

  var entries = List<Entry>(), reached: Version? = none, at = 0
  while at < records.size {
    stamped = read_stamp(records[at..])
    if stamped is not none { at += stamp_size }
    start = at
    commit = bytes.try_decode_at<Commit>(records, edit at) else fail damaged("can't be decoded")
    previous = Size.of(commit.number - 1) else fail damaged("can't be decoded")

    // The first build wrote no stamps, and no checksum of the commits.
    follows = reached else stamped else Version { commit_number: previous }
    checksum = if stamped is none {
      0
    } else {
      crc.crc64(follows.commits_checksum, records[start..at])
    }

    reached = Version { commit_number: commit.number, commits_checksum: checksum }
    entries.push(Entry { follows, commit })
  }

  // The log's checksum can't tell two stamps apart, since each ends with the same CRC of itself.
  if reached != head.version() { fail damaged("doesn't belong with its head") }
  entries
}

// Fails if the part of the log that doesn't count shows that this isn't its latest head.
pub fn check_head(folder: Path, head: Head) {
  if head.commit_number == 0 and not io.exists("{folder}/log") { return }
  file = open(folder)
  rest_size = Size.of(file.size() - head.log_size) else return
  rest = file.read_exact(head.log_size, rest_size) else fail damaged("has been cut short")
  if stamps_in(rest)
      .any(seen => seen.commit_number >= head.commit_number and seen != head.version()) {
    fail Damaged { file: "head", problem: "is older than its log, or doesn't belong with it" }
  }
}

// No name has these bytes, since they aren't UTF-8.
const stamp_start: [u8] = [0xff, 0xfe, 0xfd, 0xfc]
const stamp_size = 24

fn stamp(version: Version) -> List<u8> {
  seal(concat([
    stamp_start,
    u64(version.commit_number).le_bytes(),
    version.commits_checksum.le_bytes(),
  ]))
}

fn read_stamp(input: [u8]) -> Version? {
  if not input.starts_with(stamp_start) { return none }
  fields = (try unseal(try input.slice(0, stamp_size)))[stamp_start.size..]
  Version { commit_number: try Size.of(try fields.le64(0)), commits_checksum: try fields.le64(8) }
}

// A crash may have left anything around them.
fn stamps_in(input: [u8]) -> List<Version> {
  var stamps = List<Version>(), at = 0
  while input[at..].find_bytes(stamp_start) is some(skipped) {
    at += skipped
    if read_stamp(input[at..]) is some(version) { stamps.push(version) }
    at += 1
  }

  stamps
}

pub fn damaged(problem: Str) -> Damaged { Damaged { file: "log", problem } }

// Makes the commit durable, and returns the new head.
pub fn append(folder: Path, head: Head, commit: Commit) -> Head {
  // The head that's saved is this commit's, and all that was written before it has been synced.
  claim before save_head(_, saved) {
    saved.commit_number == commit.number
      and io.File.write_at returned _
      and after io.File.write_at returned _ { io.File.sync returned _ }
  }

  claim if succeeds { save_head returned _ and leave_stamp returned _ }
  claim before leave_stamp(_, stamped) { save_head(head: stamped) returned _ }

  encoded = bytes.encode(commit)
  record = concat([stamp(head.version()), encoded])
  file = new_files.open_to_write(folder, "log")

  // Anything after the last stamp is from a commit that failed. If its sync did, the disk may never
  // save the space that the log had just gained, the stamp's included, until that has been cut off.
  if file.size() - stamp_size > head.log_size { file.resize(head.log_size) }
  file.write_at(head.log_size, record)
  file.sync()

  next = Head {
    commit_number: commit.number,
    log_size: head.log_size + record.size,
    log_checksum: crc.crc32c(head.log_checksum, record),
    commits_checksum: crc.crc64(head.commits_checksum, encoded),
  }

  save_head(folder, next)
  leave_stamp(file, next)
  next
}

// It isn't synced, since the commit is safe without it, and the next one writes it again.
fn leave_stamp(log: io.File, head: Head) { log.write_at(head.log_size, stamp(head.version())) }
