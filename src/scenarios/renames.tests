// Renaming a site. Damage to names is in damage.tests.
import server/scenarios {
  CommandResult, check_all_or_nothing, check_concurrent, read_file_bytes, run_command,
}
import ./helpers {
  files_in, finish, flap, printed, refused, remove_file, run_script, running_script, state,
  try_and_run, try_script, with_renames, with_tool, without_doubts,
}

fn renamed(from: Str, to: Str, number: Int) -> CommandResult {
  printed([
    "renamed {from} {to}",
    "commit {number}: links +0 -0, pairs +0 -0, pairs doubted 0, sources rebuilt 0",
  ])
}

const state_and_names: List<Text> =
  state + ["report db", "route db a b", "route db x y", "from db z"]

test "a renamed site keeps its links, pairs and rules, and is sorted by its new name"
    with scenarios {
  with_tool(() => {
    expect run_script("add a b; add b c; require a c; forbid b c; commit force").exit_code == 0
    expect run_command("rename db a z") == renamed("a", "z", 2)
    for command in ["verify db", "checkpoint db", "rebuild db"] {
      expect run_command(command).exit_code == 0
      expect run_command("links db") == printed(["b c", "z b"])
      expect run_command("pairs db") == printed(["b c", "z b", "z c"])
      expect run_command("rules db").stdout == "forbid b c broken\nrequire z c\n"
      expect run_command("to db c") == printed(["b", "z"])
      expect run_command("route db {each("a", "z")} c") == printed(["z -> b -> c"])
      expect run_command("status db") == printed(["commit 2: sites 3, links 2, pairs 3"])
      expect run_command("report db")
        == printed(["renamed a z", "commit 2: links +0 -0, pairs +0 -0"])
    }
  })
}

test "edits under two names of a site are edits of one link or rule" with scenarios {
  with_tool(() => {
    expect run_script("add a b; commit; rename a z;").exit_code == 0
    expect try_and_run("remove a b; add z b; add b a; remove b z; forbid z b; release a b; commit")
      == printed(["nothing to commit"])
    expect try_and_run("add b a; add b z; require b a; require b z; commit").stdout
      .starts_with("gained b z\ncommit 3: links +1 -0, pairs +1 -0, rules +1 -0,")
    expect run_command("require db a z")
      == refused(2, "a rule needs two different sites, but both are z")
  })
}

test "a site can take back an earlier name, and no other site can take it" with scenarios {
  with_tool(() => {
    expect run_script("add a b; commit; rename a x;").exit_code == 0
    expect run_command("rename db a y") == renamed("x", "y", 3)
    if each(false, true) { expect run_command("checkpoint db") == CommandResult {} }
    expect try_and_run("rename a y; rename y y;")
      == printed(["nothing to commit", "nothing to commit"])
    expect try_and_run("rename x a;") == renamed("y", "a", 4)

    before = files_in("db")
    (operands, mistake) = each(
      ("b a", "another site is named a"),
      ("b x", "x is an earlier name of another site, a"),
      ("b y", "y is an earlier name of another site, a"),
      ("c d", "there's no site named c"),
      ("c c", "there's no site named c"),
      ("c a", "there's no site named c"),
    )

    expect run_command("rename db {operands}") == refused(2, mistake)
    expect try_and_run("rename {operands}; status") == refused(2, "line 1: {mistake}")
    expect files_in("db") == before
  })
}

test "a rename's message gives the word that isn't a name, safely" with scenarios {
  with_tool(() => {
    expect run_command("add db a b").exit_code == 0
    why = "a site's name has to be one word, with no control characters"
    expect run_command("rename db a 'x y'") == refused(2, "can't use \"x y\": {why}")
    expect run_command("rename db '' x") == refused(2, "can't use \"\": {why}")
    expect try_and_run("rename a x\u{1b}y;") == refused(2, "line 1: can't use \"x\\x1by\": {why}")
  })
}

test "a rename is a mistake while edits are waiting, and can't be forced" with scenarios {
  with_tool(() => {
    expect run_command("add db a b").exit_code == 0
    for edits in ["add a b; add a b", "add c d; remove c d", "require a b; release a b"] {
      expect try_and_run("{edits}; rename a {each("a", "z")}; commit") == refused(
        2,
        "line 3: a rename is a commit of its own, so commit or roll back the edits first",
      )
    }

    expect run_command("rename db a z --force").exit_code == 2
    expect run_script("rename a z force").exit_code == 2
    expect try_and_run("add a z; rollback; rename a z; rollback") == renamed("a", "z", 2)
    expect run_command("links db") == printed(["z b"])
  })
}

test "a rename whose line doesn't end in LF is a mistake" with scenarios {
  with_tool(() => {
    expect run_command("add db hub dc").exit_code == 0
    line = each("rename hub acc", "rename hub access ", "rename hub access\r", "rename hub hub")
    expect try_and_run("# new names;{line}")
      == refused(2, "line 2: a rename's line has to end in LF, as it may have been cut off")
    expect run_command("links db") == printed(["hub dc"])
  })
}

test "a report keeps the names, and so the order, that it was first printed with" with scenarios {
  with_tool(() => {
    first = run_script(
      "add a b; add b c; forbid a c; require b a; commit force; rename a z;"
        + "remove a b; add b a; commit; rename b m; rename z y; rename y a;"
    )
    reports = List.filled_by(6, at => "report {at + 1};").join("")
    for command in ["verify db", "checkpoint db", "rename db c k", "rebuild db"] {
      expect run_command(command).exit_code == 0
      expect without_doubts(try_and_run(reports).stdout) == without_doubts(first.stdout)
      expect run_command("report db 3") == printed([
        "gained b z",
        "lost z b",
        "lost z c",
        "cleared require b z",
        "cleared forbid z c",
        "commit 3: links +1 -1, pairs +1 -2",
      ])
    }

    // Going back to those names doesn't change today's.
    expect try_and_run("rename m n; report 1; links").stdout.ends_with("\nn a\nn k\n")
  })
}

test "an earlier name outlasts the report of its rename" with scenarios {
  with_renames(() => {
    expect run_command("remove db a b").exit_code == 0
    expect run_script("release a b; commit").exit_code == 0
    flap(1000)
    expect run_command("checkpoint db") == CommandResult {}
    expect run_command("report db 3") == refused(2, "the report of commit 3 is no longer kept")
    expect run_command("report db 6")
      == printed(["gained x y", "commit 6: links +1 -0, pairs +1 -0"])
    expect run_command("rename db y a") == refused(2, "a is an earlier name of another site, x")
  })
}

test "many renames alone are followed by a snapshot" with scenarios {
  set_time_limit(120s)
  with_tool(() => {
    expect run_script("add a b; commit;" + "rename a z; rename z a;".repeat(5010)).exit_code == 0
    expect read_file_bytes("db/snapshot") is not none
  })
}

test "whatever fails, a rename is all or nothing, and earlier names outlast a snapshot"
    with scenarios {
  set_time_limit(120s)
  with_renames(
    () => check_all_or_nothing(
      each("rename db a z", "checkpoint db", "rebuild db"),
      reads: state_and_names,
    )
  )
}

test "two commands at once can't give one name to two sites" with scenarios {
  with_renames(
    () => check_concurrent(
      "rename db a z",
      each("rename db b z", "add db z b", "rename db x w", "report db 1"),
      reads: state_and_names,
    )
  )
}

test "a script doesn't rename by names that are no longer those in the files" with scenarios {
  with_renames(() => {
    script = running_script()
    expect remove_file("db/lock")
    expect run_command("rename db a z").exit_code == 0
    expect finish(script, each("rename b z\n", "rename a x\n")) == 3
    expect run_command("links db") == printed(["y c", "z y"])
  })
}

test "a hub is renamed while other teams go on using its old name" with scenarios {
  with_tool(() => {
    var ran = run_script(
      "add atm hub; add branch hub; add hub dc1; add guest web; require branch dc1;"
        + "forbid guest dc1; commit"
    )
    expect ran.exit_code == 0
      and ran.stdout.lines() == [
        "gained atm dc1",
        "gained atm hub",
        "gained branch dc1",
        "gained branch hub",
        "gained guest web",
        "gained hub dc1",
        "commit 1: links +4 -0, pairs +6 -0, rules +2 -0, pairs doubted 0, sources rebuilt 4",
      ]

    ran = run_command("rename db hub access")
    expect ran.exit_code == 0
      and ran.stdout.lines() == [
        "renamed hub access",
        "commit 2: links +0 -0, pairs +0 -0, pairs doubted 0, sources rebuilt 0",
      ]

    ran = run_script(
      "links; rename dc1 vault; report; route branch dc1; from hub; to vault; rules;"
        + "rename hub access; status"
    )
    expect ran.exit_code == 0
      and ran.stdout.lines() == [
        "access dc1",
        "atm access",
        "branch access",
        "guest web",
        "renamed dc1 vault",
        "commit 3: links +0 -0, pairs +0 -0, pairs doubted 0, sources rebuilt 0",
        "renamed dc1 vault",
        "commit 3: links +0 -0, pairs +0 -0",
        "branch -> access -> vault",
        "vault",
        "access",
        "atm",
        "branch",
        "require branch vault",
        "forbid guest vault",
        "nothing to commit",
        "commit 3: sites 6, links 4, pairs 6",
      ]

    ran = run_command("remove db hub dc1")
    expect ran.exit_code == 5 and ran.stdout.lines() == ["would break require branch vault"]

    ran = run_command("rename db web hub")
    expect ran.exit_code == 2 and ran.stdout == ""
    expect ran.stderr.contains("hub")

    ran = try_script(
      "rename hub west; rename access hub; add web west; commit force; add atm web;"
        + "rename web www; status"
    )
    expect ran.exit_code == 2
      and ran.stdout.lines() == [
        "renamed access west",
        "commit 4: links +0 -0, pairs +0 -0, pairs doubted 0, sources rebuilt 0",
        "renamed west hub",
        "commit 5: links +0 -0, pairs +0 -0, pairs doubted 0, sources rebuilt 0",
        "gained guest hub",
        "gained guest vault",
        "gained web hub",
        "gained web vault",
        "broken forbid guest vault",
        "commit 6: links +1 -0, pairs +4 -0, pairs doubted 0, sources rebuilt 1",
      ]

    ran = run_script("add hub dc1; commit; add kiosk hub; commit; links; rename brnch leeds;")
    expect ran.exit_code == 2
      and ran.stdout.lines() == [
        "nothing to commit",
        "gained kiosk access",
        "gained kiosk vault",
        "commit 4: links +1 -0, pairs +2 -0, pairs doubted 0, sources rebuilt 1",
        "access vault",
        "atm access",
        "branch access",
        "guest web",
        "kiosk access",
      ]
    expect ran.stderr.contains("brnch")
  })
}
