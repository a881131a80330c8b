// These tests run the real main on a simulated machine.
import server/scenarios { CommandResult, run_command }

fn with_tool(scene: fn()) { scenarios.run(main, autostart: false, scene) }

// Here a semicolon stands for the end of a line.
fn run_script(script: Str) -> CommandResult { run_command("run", input: script.replace(";", "\n")) }

fn printed(lines: [Str]) -> CommandResult {
  CommandResult { stdout: lines.map(line => "{line}\n").join("") }
}

fn refused(exit_code: Int, message: Str) -> CommandResult {
  CommandResult { exit_code, stderr: "reach: {message}\n" }
}

test "each commit prints the pairs gained and lost, by name" with scenarios {
  with_tool(() => {
    expect run_script("add hub dc; add b hub; commit; remove hub dc; add hub a; commit")
      == printed([
        "gained b dc",
        "gained b hub",
        "gained hub dc",
        "commit 1: links +2 -0, pairs +3 -0, pairs doubted 0, sources rebuilt 2",
        "gained b a",
        "gained hub a",
        "lost b dc",
        "lost hub dc",
        "commit 2: links +1 -1, pairs +2 -2, pairs doubted 1, sources rebuilt 1",
      ])
  })
}

test "questions see what has been committed" with scenarios {
  with_tool(() => {
    ran = run_script(
      "add c b; add b a; commit; add a c; route c a; route a c; from c; to a; pairs; links; status; rollback"
    )
    expect ran.exit_code == 0
    expect ran.stdout.lines()[4..].join("; ")
      == "c -> b -> a; no route; a; b; b; c; b a; c a; c b; b a; c b; commit 1: sites 3, links 2, pairs 3"
  })
}

test "edits that cancel out or are rolled back commit nothing" with scenarios {
  with_tool(() => {
    expect run_script("add a b; remove a b; commit; add a b; rollback; commit; status")
      == printed(["nothing to commit", "nothing to commit", "commit 0: sites 0, links 0, pairs 0"])
  })
}

test "removing a link that isn't there gets a warning" with scenarios {
  with_tool(() => {
    expect run_script("remove a b; commit") == CommandResult {
      stdout: "nothing to commit\n",
      stderr: "reach: warning: there's no link from a to b to remove\n",
    }
  })
}

test "a mistake stops a script" with scenarios {
  with_tool(() => {
    expect run_script("# links; add a b; from a; commit")
      == refused(2, "line 3: there's no site named a")
    expect run_script("add a; commit").stderr.starts_with("reach: line 1: expected add A B")
    expect run_script("add a b")
      == refused(2, "the script ended without a commit, so its last edits were dropped")
  })
}
