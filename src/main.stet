// The command line, and the exit codes.
import cli
import io
import system
import ./audit
import ./mistakes { Mistake }
import ./output
import ./questions
import ./runner
import ./script { Question, Statement }
import ./sealed
import ./session { Session }
import ./sites { Name }
import ./store
import ./target { saves_nothing }

// Keeps track of which sites can reach which, over one-way links. DB is the database's folder.
data Options { command: Command }

type Command =
  | init(db: cli.File)  // make an empty database
  | add(db: cli.File, from: Name, to: Name, CommitOptions)  // commit a new link
  | remove(db: cli.File, from: Name, to: Name, CommitOptions)  // commit a link's removal
  | require(db: cli.File, from: Name, to: Name, CommitOptions)  // commit a rule: FROM must reach TO
  | forbid(db: cli.File, from: Name, to: Name, CommitOptions)  // commit a rule: it must not
  | release(db: cli.File, from: Name, to: Name, CommitOptions)  // commit a rule's removal
  | rename(db: cli.File, old: Text, new: Text)  // commit a site's new name
  | run(db: cli.File, script: cli.File?)  // carry out a script, or standard input
  | try(db: cli.File, script: cli.File?)  // do what run would, but save nothing
  | route(db: cli.File, from: Name, to: Name)  // print a pair's supporting route
  | from(db: cli.File, site: Name)  // list the sites that this one reaches
  | to(db: cli.File, site: Name)  // list the sites that reach this one
  | pairs(db: cli.File)  // list every reachable pair
  | links(db: cli.File)  // list every link
  | rules(db: cli.File)  // list every rule, and mark those that are broken
  | status(db: cli.File)  // count the commits, sites, links and pairs
  | report(db: cli.File, n: Int?)  // print commit N's report again, or the latest's
  | checkpoint(db: cli.File)  // save a snapshot of the pairs now
  | verify(db: cli.File)  // compare the stored pairs with a fresh traversal
  | rebuild(db: cli.File)  // replace the stored pairs with a fresh traversal's

data CommitOptions {
  force: Bool,  // commit even if that breaks a rule
}

Options is cli.Cli { command as "COMMAND" }

const no_route_or_broken_rule: u8 = 1
const bad_input: u8 = 2
const io_failed: u8 = 3
const damaged: u8 = 4
const commit_refused: u8 = 5

fn perform(command: Command) -> u8 {
  match command {
    :init(db) => store.create(db.path())
    :add(db, from, to, options) => commit_one(db.path(), :add(from, to), options)
    :remove(db, from, to, options) => commit_one(db.path(), :remove(from, to), options)
    :require(db, from, to, options) => commit_one(db.path(), :set_rule(:require, from, to), options)
    :forbid(db, from, to, options) => commit_one(db.path(), :set_rule(:forbid, from, to), options)
    :release(db, from, to, options) => commit_one(db.path(), :set_rule(none, from, to), options)
    :rename(db, old_name, new_name) => execute_one(db.path(), script.rename(old_name, new_name))
    :run(db, file) => run_file(db.path(), file?.path())
    :try(db, file) => try_file(db.path(), file?.path())
    :route(db, from, to) => return ask(db.path(), :route(from, to))
    :from(db, site) => return ask(db.path(), :from(site))
    :to(db, site) => return ask(db.path(), :to(site))
    :pairs(db) => return ask(db.path(), :pairs)
    :links(db) => return ask(db.path(), :links)
    :rules(db) => return ask(db.path(), :rules)
    :status(db) => return ask(db.path(), :status)
    :report(db, number) => report_again(db.path(), number)
    :checkpoint(db) => checkpoint(db.path())
    :verify(db) => verify(db.path())
    :rebuild(db) => rebuild(db.path())
  }

  0
}

fn commit_one(folder: Path, statement: Statement, options: CommitOptions) {
  var current = Session.open(folder)
  current.execute(statement)
  current.execute(:commit(is_forced: options.force))
}

fn execute_one(folder: Path, statement: Statement) {
  var current = Session.open(folder)
  current.execute(statement)
}

fn run_file(folder: Path, file: Path?) {
  input = open_script(file)
  var current = Session.open(folder)
  runner.run(edit current, input)
}

fn try_file(folder: Path, file: Path?) {
  // Only a Writer's commits and snapshots could change a file, and it makes neither.
  claim never uses files except [
    files.read,
    store.lock_folder,
    io.sync,
    store.Writer.save,
    store.Writer.checkpoint,
  ]
  claim saves_nothing()

  input = open_script(file)
  var current = Session.rehearse(folder)
  runner.run(edit current, input)
}

fn open_script(file: Path?) -> io.Reader {
  io.reader_or_stdin(file) catch e { fail Mistake.unreadable_script(e) }
}

fn ask(folder: Path, question: Question) -> u8 {
  if questions.answer_from_files(store.read(folder), question) {
    0
  } else {
    no_route_or_broken_rule
  }
}

fn report_again(folder: Path, number: Int?) {
  (saved, past) = store.read_back_to(folder, number)
  questions.report(saved.sites, saved.recover_links(), saved.recover_rules(), past)
}

fn checkpoint(folder: Path) {
  var (writer, saved) = store.open_to_write(folder)
  writer.checkpoint(saved.recover())
}

fn verify(folder: Path) {
  view = store.read_and_check(folder).recover().view
  if not audit.matches_fresh_traversal(view.links, view.trees) {
    panic("the recovered pairs differ from a fresh traversal")
  }

  output.line("ok: the stored pairs ({view.pair_count}) match a fresh traversal")
}

fn rebuild(folder: Path) {
  var (writer, saved) = store.open_to_write(folder)
  writer.checkpoint(saved.rebuild())
}

// Returns the exit code.
fn print_failure(exit_code: u8, message: Str) -> u8 {
  io.report(exit_code, "reach: {system.unquoted_line(message)}")
}

fn main() -> u8 {
  options = cli.read<Options>("reach") catch e { return cli.report(e) }
  perform(options.command) catch failure {
    match failure {
      Mistake(e) => print_failure(bad_input, "{e}")
      session.Refused(_) => commit_refused
      store.NoDatabase(_) =>
        print_failure(bad_input, "there's no database in that folder; `reach init` makes one")
      store.Replaced(_) =>
        print_failure(io_failed, "something else has changed the database, so this run has stopped")
      target.CommitInDoubt(e) => print_failure(
        io_failed,
        "the commit may not have been saved, so send it again: {e.cause}; "
          + "if it was saved, `reach report {e.folder} {e.commit_number}` prints its report",
      )
      target.ReportLost(e) => print_failure(
        io_failed,
        "commit {e.commit_number} was saved, but its report wasn't printed in full: {e.cause}; "
          + "`reach report {e.folder} {e.commit_number}` prints it again",
      )
      io.Error(e) => print_failure(io_failed, "{e}")
      sealed.Damaged(e) =>
        print_failure(damaged, "the database is damaged: its {e.file} {e.problem}")
    }
  }
}
