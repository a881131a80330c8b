// Runs a script in a session.
import io
import ./mistakes { Mistake }
import ./script
import ./session { Session }
import ./target { saves_nothing }

// Answers each line as it arrives, and stops at the first mistake or refused commit.
pub fn run(edit current: Session, take input: io.Reader) {
  claim if (old current).is_rehearsal() { saves_nothing() }

  var line_number = 0
  while script.read_line(edit input) is some(line) {
    line_number += 1
    run_line(edit current, line) catch Mistake(e) { fail Mistake.on_line(line_number, e) }
  }

  // A pipe whose writer died looks finished, so the end of the input never commits.
  if current.has_edits() { fail Mistake.edits_dropped }
}

fn run_line(edit current: Session, line: [u8]) {
  if script.parse(line) is some(statement) { current.execute(statement) }
}
