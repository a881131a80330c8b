// What the tests of several subjects share: running commands, looking at files and sample
// databases.
import sim
import server/scenarios {
  CommandResult, HostProcess, becomes_true, main_host, read_file_bytes, run_command, start_command,
  write_file,
}
import ../main { with_machine }

// Runs the scene on a machine that has an empty database in `db`.
pub fn with_tool(scene: fn()) {
  with_machine(() => {
    expect run_command("init db") == CommandResult {}
    scene()
  })
}

// Here a semicolon stands for the end of a line.
pub fn run_script(script: Str) -> CommandResult {
  run_command("run db", input: script.replace(";", "\n"))
}

pub fn try_script(script: Str) -> CommandResult {
  run_command("try db", input: script.replace(";", "\n"))
}

pub fn printed(lines: [Str]) -> CommandResult {
  CommandResult { stdout: lines.map(line => "{line}\n").join("") }
}

pub fn refused(exit_code: Int, message: Str) -> CommandResult {
  CommandResult { exit_code, stderr: "reach: {message}\n" }
}

pub fn would_break(rules: [Str]) -> CommandResult {
  CommandResult { exit_code: 5, stdout: rules.map(rule => "would break {rule}\n").join("") }
}

// Returns the lines without the counts of doubts and rebuilds, which depend on the routes.
pub fn without_doubts(output: Str) -> List<Text> {
  output.lines().map(line => "{line.cut_text(", pairs doubted").0}")
}

// Starts a script, and waits until it has committed a link from b to c.
pub fn running_script() -> HostProcess {
  script = start_command("run db")
  script.type_text("add b c\ncommit\n")
  expect becomes_true(1s, () => script.stdout().contains("commit "))
  script
}

// Sends the script its last lines, and returns its exit code.
pub fn finish(script: HostProcess, lines: Str) -> Int? {
  script.type_text(lines)
  script.close_input()
  script.wait_for_exit(5s)
}

// Runs the command, and calls `interrupt` with its process just before one of its file operations.
// The test is run for each of those, and also with no interruption.
pub fn interrupt_anywhere<T>(
  command: Str,
  interrupt: concurrent fn(Int) -> T,
  max_operations: Int = 120,
) -> (CommandResult, T?) {
  operation = each(1..=max_operations)
  results = sim.pause_at_file_operation(operation, 2s, () => run_command(command), interrupt)
  if operation == max_operations { expect results.1 is none }  // So no operation was left out.
  results
}

pub fn kill_anywhere(command: Str, max_operations: Int = 120) {
  _ = interrupt_anywhere(command, process => sim.kill(process), max_operations)
}

pub type Files = Map<Text, List<u8>>

pub const file_names: List<Text> = ["head", "log", "snapshot", "history-a", "history-b"]

pub fn file_bytes(path: Str) -> List<u8> { read_file_bytes(path) else panic("the file is missing") }

// Returns false if there was no such file.
pub fn remove_file(path: Str) -> Bool {
  main_host().edit_disk(disk => disk.files.swap_remove(path)) is not none
}

// The fake disk also lists files that were replaced and have no name, which aren't in the folder.
pub fn every_file() -> Files {
  main_host().edit_disk(disk => disk.files.filter((path, _) => path.starts_with("db/")))
}

// Has only the files that hold data, by their names within the folder.
pub fn files_in(folder: Str) -> Files {
  var files = Files()
  for name in file_names {
    if read_file_bytes("{folder}/{name}") is some(contents) { files[name] = contents }
  }

  files
}

// Makes the file what it is in `files`, or removes it if it isn't among them.
pub fn put_back(name: Str, files: Files, folder: Str = "db") {
  if files.get(name) is some(contents) {
    write_file("{folder}/{name}", contents)
  } else {
    _ = remove_file("{folder}/{name}")
  }
}

// Runs the script after a rehearsal, which has to do the same and change no file.
pub fn try_and_run(script: Str) -> CommandResult {
  before = every_file()
  tried = try_script(script)
  expect every_file() == before
  ran = run_script(script)
  expect tried == ran
  ran
}

// The questions whose answers show what a database holds.
pub const state: List<Text> = [
  "rules db", "status db", "links db", "pairs db", "verify db", "report db 1", "report db 2",
  "report db 3",
]

// A command of each kind that opens a database.
pub const every_use: List<Text> = [
  "status db", "verify db", "pairs db", "links db", "from db a", "to db a", "route db a b",
  "report db", "add db x y", "run db", "checkpoint db", "rebuild db", "rules db", "try db",
  "rename db a z",
]

// Makes a loop of b, c and d, which a leads into. Part is in the snapshot, and part in the log.
pub fn with_loop(scene: fn()) {
  with_tool(() => {
    expect run_script("add a b; add b c; commit").exit_code == 0
    expect run_command("checkpoint db") == CommandResult {}
    expect run_script("add c d; add d b; commit").exit_code == 0
    scene()
  })
}

// Has rules in the snapshot, in a history file and in the log. `require a c` is broken.
pub fn with_rules(scene: fn()) {
  with_tool(() => {
    expect run_script("add a b; add b c; require a c; forbid c a; commit").exit_code == 0
    expect run_command("checkpoint db") == CommandResult {}
    expect run_script("remove b c; require a b; commit force").exit_code == 0
    scene()
  })
}

// Has renames in the snapshot, in a history file and in the log. Now a is x, and b is y.
pub fn with_renames(scene: fn()) {
  with_tool(() => {
    expect run_script("add a b; forbid a b; commit force; rename a x;").exit_code == 0
    expect run_command("checkpoint db") == CommandResult {}
    expect run_command("rename db b y").exit_code == 0
    scene()
  })
}

// Each odd commit links a to b, and each even one removes that link. `count` has to be even.
pub fn flap(count: Int) {
  expect run_script("add a b; commit; remove a b; commit;".repeat(count / 2)).exit_code == 0
}

pub fn flap_report(number: Int) -> CommandResult {
  if number % 2 == 1 {
    printed(["gained a b", "commit {number}: links +1 -0, pairs +1 -0"])
  } else {
    printed(["lost a b", "commit {number}: links +0 -1, pairs +0 -1"])
  }
}

// A database's files at one moment, and what it answered then.
pub data Backup { files: Files, commit_number: Int, snapshot_number: Int, pairs: Text }

// Builds a database, and copies it after each command. Only the second commit varies.
pub fn backups(folder: Str, second_link: Str) -> List<Backup> {
  commands: List<Text> = [
    "init DB",
    "add DB a b",
    "checkpoint DB",
    "add DB {second_link}",
    "checkpoint DB",
    "add DB c d",
    "remove DB a b",
    "checkpoint DB",
  ]

  var all = List<Backup>(), commit_number = 0, snapshot_number = 0
  for command in commands {
    ran = run_command(command.replace("DB", folder))
    expect ran.exit_code == 0
    if ran.stdout.contains("commit") { commit_number += 1 }
    if command.starts_with("checkpoint") { snapshot_number = commit_number }

    pairs = run_command("pairs {folder}").stdout
    all.push(Backup { files: files_in(folder), commit_number, snapshot_number, pairs })
  }

  all
}

// These differ in case, in length and in bytes beyond ASCII, and one is the start of another.
pub table SiteName | text: Str {
  hub              | "hub"
  dc2              | "dc2"
  dc10             | "dc10"
  dc1              | "dc1"
  evora            | "Évora"
  zurich           | "Zürich"
}

pub type EditVerb = add | remove | require | forbid | release
