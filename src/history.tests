import system { FakeDisk }
import ./samples { as_links }

fn change_of(number: Int) -> Change { Change { added: as_links([(0, u32(number))]) } }

fn expect_latest_are_kept(history: History) {
  oldest = max(history.commit_number - 999, 1)
  if history.commit_number > 0 {
    expect history.back_to(:folder("db"), oldest).changes == List.filled_by(
      history.commit_number - oldest + 1,
      at => change_of(history.commit_number - at),
    )
  }

  if oldest > 1 {
    expect history.back_to(:folder("db"), oldest - 1) fails :not_kept(_)
  }
}

// `is_listed` is false if the snapshot failed after its batch had been written.
data Round { commits: Int where 0 <= it <= 1100, is_listed: Bool }

test "however the snapshots fall, just the latest 1,000 commits are kept" (rounds: List<Round>)
    with Fs, Disk, FileInfo, FileControl = FakeDisk.new() {
  Fs.files["db/head"] = []
  var history = History { commit_number: 0, batches: [], logged: [] }
  for round in rounds {
    for _ in 0..round.commits { history.add(change_of(history.commit_number + 1)) }
    batches = history.save("db")
    expect_latest_are_kept(history)
    if round.is_listed { history = History { ..history, batches, logged: [] } }
    expect_latest_are_kept(history)
  }
}

test "the files stop growing" with Fs, Disk, FileInfo, FileControl = FakeDisk.new() {
  Fs.files["db/head"] = []
  per_snapshot = each(7, 333, 1000, 2500)
  var history = History { commit_number: 0, batches: [], logged: [] }
  for number in 1..=10_000 {
    history.add(change_of(1))
    if number % per_snapshot == 0 {
      history = History { ..history, batches: history.save("db"), logged: [] }
      latest = history.batches[history.batches.size - 1]
      kept = Fs.files.values().sum(contents => contents.size) / latest.size * latest.count
      expect kept <= 2 * (1000 + latest.count)
    }
  }
}
