// A script's mistakes, its line endings, and scripts that are cut off.
import random
import server/scenarios { CommandResult, run_command, write_file }
import ./helpers {
  EditVerb, Files, SiteName, file_names, printed, put_back, refused, run_script, try_and_run,
  try_script, with_tool,
}

test "a mistake stops a script" with scenarios {
  with_tool(() => {
    expect run_script("# links; add a b; from a; commit")
      == refused(2, "line 3: there's no site named a")
    expect run_script("add a; commit").stderr.starts_with("reach: line 1: expected add A B")
    expect run_script("add a b")
      == refused(2, "the script ended without a commit, so its last edits were dropped")
  })
}

test "a byte-order mark is dropped only at the start of a script" with scenarios {
  with_tool(() => {
    ran = try_and_run("\u{feff}commit;\u{feff}commit;")
    expect ran.stdout == "nothing to commit\n" and ran.stderr.starts_with("reach: line 2: expected")
  })
}

test "a line that goes on after a CR is a mistake, even a comment" with scenarios {
  with_tool(() => {
    expect run_command("add db hub dc").exit_code == 0
    line = each(
      "# outage\rremove hub dc\rcommit\r",
      "# outage\r  remove hub dc\r  commit\r",
      "remove hub\rdc;commit",
      "\rstatus",
    )

    expect try_and_run(line)
      == refused(2, "line 1: the line goes on after a CR; lines have to end in LF or CRLF")
  })
}

test "however its lines end, a script is carried out in full or stops at the first bad ending"
    with scenarios {
  with_tool(() => {
    expect run_command("add db hub dc").exit_code == 0
    lines: List<Text> = ["# outage", "remove hub dc", "  # confirmed", "\tcommit"]
    expected = try_script(lines.join(";"))

    var script = "", first_bad: Int? = none
    for at, line in lines {
      ending = each("\n", "\r\n", "\r \r\n", "\r", "\r\r")
      script.add(line + ending)
      if not ending.ends_with("\n") and at < lines.size - 1 { first_bad = first_bad else at }
    }

    ran = try_and_run(script)
    if first_bad is some(at) {
      expect ran.exit_code == 2 and ran.stderr.starts_with("reach: line {at + 1}: ")
      expect run_command("links db") == printed(["hub dc"])
    } else {
      expect ran == expected and run_command("links db") == CommandResult {}
    }
  })
}

// Runs the script on a new database of three sites. Returns its exit code, and the report of each
// commit that was saved.
fn saved_by(script: [u8]) -> (Int, List<Text>) {
  for name in file_names { put_back(name, Files()) }
  expect run_command("init db") == CommandResult {}
  expect run_script("add hub dc2; add dc2 Évora; commit").exit_code == 0

  exit_code = run_command("run db", input: script).exit_code
  var reports = List<Text>()
  loop {
    ran = run_command("report db {reports.size + 1}")
    if ran.exit_code != 0 { return (exit_code, reports) }
    reports.push(ran.stdout)
  }
}

// Draws lines of every kind, and keeps those with which the script is still valid.
fn valid_lines(seed: Int) -> List<Text> {
  var rng = random.new(u64(seed)), lines = List<Text>()
  for _ in 0..20 {
    pair = "{SiteName.all[rng.below(6)].text} {SiteName.all[rng.below(6)].text}"
    choices: List<Text> = [
      "{EditVerb.all[rng.below(5)].name} {pair}",
      "  add {pair} ",
      "rename {pair}",
      "commit",
      "commit force",
      "rollback",
      "route {pair}",
      "# rename {pair}",
    ]

    longer = lines + [choices[rng.below(choices.size)]]
    if saved_by(longer.join("\n") + "\nrollback").0 == 0 { lines = longer }
  }

  lines + ["commit force"]
}

test "a valid script that's cut off at any byte saves only commits that the whole one would"
    with scenarios {
  set_time_limit(120s)
  with_tool(() => {
    script = valid_lines(each(0..12)).join(each("\n", "\r\n"))
    (exit_code, whole) = saved_by(script)
    expect exit_code == 0
    for size in 0..script.size {
      (_, saved) = saved_by(script.bytes[..size])
      expect saved == whole.first_items(saved.size)
    }
  })
}

test "a feed's CRLF is accepted, and its cut-off renames and bare CRs are not" with scenarios {
  with_tool(() => {
    var ran = run_script("# first links\r\nadd branch hub\r\nadd hub dc\r\ncommit")
    expect ran.exit_code == 0
      and ran.stdout.lines() == [
        "gained branch dc",
        "gained branch hub",
        "gained hub dc",
        "commit 1: links +2 -0, pairs +3 -0, pairs doubted 0, sources rebuilt 2",
      ]

    ran = run_script("add atm hub\ncommit\nrename hub acc")
    expect ran.exit_code == 2
      and ran.stdout.lines() == [
        "gained atm dc",
        "gained atm hub",
        "commit 2: links +1 -0, pairs +2 -0, pairs doubted 0, sources rebuilt 1",
      ]
    expect ran.stderr.starts_with("reach: line 3: ")

    write_file("cut.txt", "status\r\nrename hub access\r")
    ran = run_command("try db cut.txt")
    expect ran.exit_code == 2 and ran.stdout.lines() == ["commit 2: sites 4, links 3, pairs 5"]
    expect ran.stderr.starts_with("reach: line 2: ")

    ran = run_script("rename dc acc\r\nrename hub access\nlinks")
    expect ran.exit_code == 0
      and ran.stdout.lines() == [
        "renamed dc acc",
        "commit 3: links +0 -0, pairs +0 -0, pairs doubted 0, sources rebuilt 0",
        "renamed hub access",
        "commit 4: links +0 -0, pairs +0 -0, pairs doubted 0, sources rebuilt 0",
        "access acc",
        "atm access",
        "branch access",
      ]

    ran = run_script("# outage\rremove hub dc\rcommit\r")
    expect ran.exit_code == 2 and ran.stdout.lines() == []
    expect ran.stderr.starts_with("reach: line 1: ")

    ran = run_script("status\nremove atm hub\n# and the uplink\rremove hub dc\ncommit\n")
    expect ran.exit_code == 2 and ran.stdout.lines() == ["commit 4: sites 4, links 3, pairs 5"]
    expect ran.stderr.starts_with("reach: line 3: ")

    ran = run_script("# nothing was removed\r \r\nlinks\r\r\nstatus\r\n# done\r")
    expect ran.exit_code == 0
      and ran.stdout.lines()
        == ["access acc", "atm access", "branch access", "commit 4: sites 4, links 3, pairs 5"]
  })
}
