// Where a session's commits go: into the database's files, or into a rehearsal that saves nothing.
import io
import ./changes { Commit }
import ./database { Database }
import ./history { Past }
import ./links { Site }
import ./output
import ./repair { Outcome }
import ./rules { Verdict }
import ./sites { Sites }
import ./store { Rehearsal, Writer }

pub type Target = files(Writer) | rehearsal(Rehearsal)

pub spec fn Target.is_rehearsal(self) -> Bool { self is :rehearsal(_) }

pub spec fn saves_nothing() -> Bool { Writer.save never called and Writer.checkpoint never called }

// A rehearsal stays with the database that it started from, whatever happens to the files.
pub fn Target.check_files(edit self) {
  claim @is_rehearsal() == (old self).is_rehearsal()

  if edit self is :files(writer) { writer.check_files() }
}

pub fn Target.back_to(edit self, number: Int?) -> Past {
  match edit self {
    :files(writer) => writer.read_back_to(number)
    :rehearsal(rehearsal) => rehearsal.back_to(number)
  }
}

// A disk that fails in the middle of a save may have kept it.
pub data CommitInDoubt { folder: Path, commit_number: Size, cause: io.Error }

pub data ReportLost { folder: Path, commit_number: Size, cause: io.Error }

// The commit has just been applied to the database in memory.
pub fn Target.save_and_report(
  edit self,
  edit database: Database,
  commit: Commit,
  outcomes: Map<Site, Outcome>,
  verdict: Verdict,
) {
  claim @is_rehearsal() == (old self).is_rehearsal()
  claim if (old self).is_rehearsal() { saves_nothing() }

  @save(commit)

  // This comes first, since a closed pipe or a kill may end the program during every report.
  @checkpoint_if_due(edit database) catch failure {
    @report(database.sites, commit, outcomes, verdict)
    fail failure
  }

  @report(database.sites, commit, outcomes, verdict)
}

fn Target.save(edit self, commit: Commit) {
  match edit self {
    :files(writer) => writer.save(commit) catch io.Error(cause) {
      fail CommitInDoubt { folder: writer.folder, commit_number: commit.number, cause }
    }
    :rehearsal(rehearsal) => rehearsal.add(commit)
  }
}

fn Target.checkpoint_if_due(edit self, edit database: Database) {
  if edit self is :files(writer) and database.needs_checkpoint() {
    // The commits are safe in the log, so they stand even if there's no room for a snapshot.
    writer.checkpoint(database) catch io.Error(e) {
      return io.print_error("reach: warning: couldn't save a snapshot: {e}")
    }

    database.note_checkpoint()
  }
}

fn Target.report(
  self,
  sites: Sites,
  commit: Commit,
  outcomes: Map<Site, Outcome>,
  verdict: Verdict,
) {
  output.report(
    sites,
    commit.number,
    commit.change,
    outcomes,
    verdict,
    shows_work: true,
  ) catch cause {
    :files(writer) = self else fail cause
    fail ReportLost { folder: writer.folder, commit_number: commit.number, cause }
  }
}
