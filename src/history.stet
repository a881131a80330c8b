// The changes that the latest commits made. A report is worked out from these and today's links,
// so nothing that's saved grows with its length.
import ./links { Change }

pub const kept_commits = 1000

// `logged` has the changes since the snapshot, in order, or at least the latest `kept_commits`.
pub data History { commit_number: Size, logged: List<Change> }

pub fn History.add(edit self, change: Change) {
  @commit_number += 1
  @logged.push(change)
}

// How many of the latest commits can be reported.
fn History.depth(self) -> Size { min(@logged.size, kept_commits) }

pub type NoReport = no_commits | no_such_commit(Int) | not_kept(Int)

NoReport is Shown {
  fn text(self) -> Text {
    match self {
      :no_commits => "nothing has been committed yet"
      :no_such_commit(number) => "there's no commit {number}"
      :not_kept(number) => "the report of commit {number} is no longer kept"
    }
  }
}

// The changes of commit `number` and of each one since, with the latest first.
pub data Past { number: Size, changes: List<Change> }

// Goes back to the latest commit if no number is given.
pub fn History.back_to(self, wanted: Int?) -> Past {
  if @commit_number == 0 { fail NoReport.no_commits }
  number = wanted else @commit_number
  if not 1 <= number <= @commit_number { fail NoReport.no_such_commit(number) }
  count = @commit_number - number + 1
  if count > @depth() { fail NoReport.not_kept(number) }
  Past { number, changes: @logged.last_items(count).reversed() }
}
