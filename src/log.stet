// The commits on disk. `log` holds them one after another, and `head` says how much of it counts.
//
// A commit takes effect when `head` is replaced, after its bytes in the log have been synced. So
// whatever is past that point was never reported, and any fault before it is damage.
import bytes { Bytes }
import crc
import io
import ./database { Commit }
import ./sealed { Damaged, seal, unseal }

pub data Head { commit_number: Size = 0, log_size: Size = 0, log_checksum: u32 = 0 }

pub Head is Bytes { is_saved = true }

pub fn Head.with_empty_log(self) -> Head { Head { commit_number: @commit_number } }

// Returns none if there's no such file.
pub fn read_head(folder: Path) -> Head? {
  block = io.read("{folder}/head") catch io.Error { reason: :missing, .. } { return none }
  payload = unseal(block) else fail Damaged { file: "head", problem: "fails its checksum" }
  bytes.try_decode<Head>(payload) else fail Damaged { file: "head", problem: "can't be decoded" }
}

pub fn save_head(folder: Path, head: Head) { io.save("{folder}/head", seal(bytes.encode(head))) }

pub fn read_commits(folder: Path, head: Head) -> List<Commit> {
  if head.log_size == 0 { return [] }
  file = io.open("{folder}/log") catch io.Error { reason: :missing, .. } {
    fail damaged("is missing")
  }

  records = file.read_exact(0, head.log_size) else fail damaged("has been cut short")
  if crc.crc32c(0, records) != head.log_checksum { fail damaged("fails its checksum") }

  var commits = List<Commit>(), at = 0
  while at < records.size {
    commits.push(
      bytes.try_decode_at<Commit>(records, edit at) else fail damaged("can't be decoded")
    )
  }

  commits
}

pub fn damaged(problem: Str) -> Damaged { Damaged { file: "log", problem } }

// Makes the commit durable, and returns the new head.
pub fn append(folder: Path, head: Head, commit: Commit) -> Head {
  claim before save_head(_, _) { io.File.sync returned _ }
  claim if succeeds { save_head returned _ }

  record = bytes.encode(commit)
  file = io.open_to_write("{folder}/log")
  file.resize(head.log_size)
  file.write_at(head.log_size, record)
  file.sync()

  next = Head {
    commit_number: commit.number,
    log_size: head.log_size + record.size,
    log_checksum: crc.crc32c(head.log_checksum, record),
  }

  save_head(folder, next)
  next
}
