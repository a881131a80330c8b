import system { FakeDisk }
import ./changes { Change }

fn numbered(number: Size) -> Commit { Commit { number, new_sites: [], change: Change {} } }

test "a commit of which nothing is written leaves the last one's stamp"
    with Fs, Disk, FileInfo, FileControl = FakeDisk.new() {
  io.make_folders("db")
  save_head("db", Head {})
  older = append("db", Head {}, numbered(1))
  latest = append("db", older, numbered(2))
  Disk.write_at.answer_next(:failed(:full))
  expect append("db", latest, numbered(3)) fails io.Error { reason: :full, .. }
  expect check_head("db", latest) succeeds
  expect check_head("db", older) fails Damaged { .. }
}
