// The command line, and the exit codes.
import cli
import io
import system
import ./session { Session }

// Keeps track of which sites can reach which, over one-way links.
data Options { command: Command }

type Command =
  | run(script: cli.File?)  // carry out a script, or standard input

Options is cli.Cli { command as "COMMAND" }

const bad_input: u8 = 2
const io_failed: u8 = 3

fn perform(command: Command) {
  match command {
    :run(script) => {
      var current = Session()
      current.run(io.reader_or_stdin(script?.path()))
    }
  }
}

fn report(exit_code: u8, message: Str) -> u8 {
  io.report(exit_code, "reach: {system.unquoted_line(message)}")
}

fn main() -> u8 {
  options = cli.read<Options>("reach") catch e { return cli.report(e) }
  perform(options.command) catch failure {
    return match failure {
      session.BadScript(e) => report(bad_input, e.message)
      io.Error(e) => report(io_failed, "{e}")
    }
  }

  0
}
