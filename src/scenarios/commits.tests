// Edits, commits and questions.
import server/scenarios { CommandResult, run_command }
import ./helpers {
  EditVerb, SiteName, file_bytes, printed, refused, run_script, with_loop, with_tool,
}

test "each commit prints the pairs gained and lost, by name" with scenarios {
  with_tool(() => {
    expect run_script("add hub dc; add b hub; commit; remove hub dc; add hub a; commit")
      == printed([
        "gained b dc",
        "gained b hub",
        "gained hub dc",
        "commit 1: links +2 -0, pairs +3 -0, pairs doubted 0, sources rebuilt 2",
        "gained b a",
        "gained hub a",
        "lost b dc",
        "lost hub dc",
        "commit 2: links +1 -1, pairs +2 -2, pairs doubted 1, sources rebuilt 1",
      ])
  })
}

test "questions see what has been committed" with scenarios {
  with_tool(() => {
    ran = run_script(
      "add c b; add b a; commit; add a c; route c a; route a c; from c; to a; pairs; links; status; rollback"
    )
    expect ran.exit_code == 0
    expect ran.stdout.lines()[4..].join("; ")
      == "c -> b -> a; no route; a; b; b; c; b a; c a; c b; b a; c b; commit 1: sites 3, links 2, pairs 3"
  })
}

test "edits that cancel out or are rolled back commit nothing" with scenarios {
  with_tool(() => {
    expect run_script("add a b; remove a b; commit; add a b; rollback; commit; status")
      == printed(["nothing to commit", "nothing to commit", "commit 0: sites 0, links 0, pairs 0"])
  })
}

test "removing a link that isn't there gets a warning" with scenarios {
  with_tool(() => {
    expect run_command("add db b a").exit_code == 0
    expect run_script("remove a b; commit") == CommandResult {
      stdout: "nothing to commit\n",
      stderr: "reach: warning: there's no link from a to b to remove\n",
    }
  })
}

test "removing a link of an unknown site is a mistake, and none of its commit is saved"
    with scenarios {
  with_tool(() => {
    expect run_command("add db hub dc1").exit_code == 0
    expect run_command("remove db hbu dc1") == refused(2, "there's no site named hbu")
    expect run_script("add dc1 hub; remove hub dc22; commit")
      == refused(2, "line 2: there's no site named dc22")
    expect run_command("links db") == printed(["hub dc1"])
  })
}

test "a site is known to a removal only while the addition that named it is waiting"
    with scenarios {
  with_tool(() => {
    expect run_script("add a b; remove a b; remove a b; remove b a; commit").exit_code == 0
    expect run_script("remove a b; add a b; commit")
      == refused(2, "line 1: there's no site named a")
    expect run_script("add a b; rollback; remove a b; commit")
      == refused(2, "line 3: there's no site named a")
    expect run_script("add a b; remove a b; commit; remove a b; commit").stderr
      == "reach: line 4: there's no site named a\n"
  })
}

test "each command sees the commits of earlier ones" with scenarios {
  with_tool(() => {
    expect run_script("add a b; add b c; commit; add c d").exit_code == 2
    expect run_command("add db a c")
      == printed(["commit 2: links +1 -0, pairs +0 -0, pairs doubted 0, sources rebuilt 0"])
    expect run_command("remove db b c").stdout.lines()[0] == "lost b c"
    expect run_command("init db") == CommandResult {}

    expect run_command("route db a c") == printed(["a -> c"])
    expect run_command("route db b c") == CommandResult { exit_code: 1, stdout: "no route\n" }
    expect run_command("from db a") == printed(["b", "c"])
    expect run_command("to db c") == printed(["a"])
    expect run_command("pairs db") == printed(["a b", "a c"])
    expect run_command("links db") == printed(["a b", "a c"])
    expect run_command("status db") == printed(["commit 3: sites 3, links 2, pairs 2"])
  })
}

test "a wrong folder, site or script is refused" with scenarios {
  with_tool(() => {
    no_database = refused(2, "there's no database in that folder; `reach init` makes one")
    for command in [
      "pairs bd", "report bd", "add bd a b", "pairs .", "add . a b", "try bd", "try .",
    ] {
      expect run_command(command) == no_database
    }

    expect run_command("from db a") == refused(2, "there's no site named a")
    expect run_command("add db 'a b' c").exit_code == 2
    for verb in ["run", "try"] {
      expect run_command("{verb} db script") == refused(2, `"script": no such file or folder`)
    }
  })
}

test "a question about one source works for sites older and newer than the snapshot"
    with scenarios {
  with_loop(() => {
    expect run_command("route db a d") == printed(["a -> b -> c -> d"])
    expect run_command("from db d") == printed(["b", "c"])
  })
}

test "a question about one source sees the last of many commits that rebuilt it" with scenarios {
  with_tool(() => {
    ring = List.filled_by(300, i => "add s{i} s{(i + 1) % 300};").join("")
    expect run_script("{ring} add atm s0; commit").exit_code == 0
    snapshot = file_bytes("db/snapshot")
    moves = List.filled_by(250, i => "remove atm s{i}; add atm s{i + 1}; commit;")
    expect run_script(moves.join("")).exit_code == 0 and file_bytes("db/snapshot") == snapshot
    expect run_command("route db atm s251") == printed(["atm -> s250 -> s251"])
    expect run_command("from db atm") == run_script("from atm")
  })
}

data Edit { verb: EditVerb, from: SiteName, to: SiteName }

test "a saved commit can always be sent again" (edits: List<Edit>) with scenarios {
  with_tool(() => {
    expect run_script("add hub dc1; add dc1 dc2; add dc2 dc10; commit").exit_code == 0
    script = edits
        .map(each_edit => "{each_edit.verb.name} {each_edit.from.text} {each_edit.to.text};")
        .join("")
      + each("commit", "commit force")

    if run_script(script).exit_code == 0 {
      again = run_script(script)
      expect again.exit_code == 0 and again.stdout == "nothing to commit\n"

      expect run_script("rename hub access; rename dc1 vault;").exit_code == 0
      renamed_since = run_script(script)
      expect renamed_since.exit_code == 0 and renamed_since.stdout == "nothing to commit\n"
    }
  })
}

test "a day's work with self-links, mixed names, a forced rule and two bad scripts" with scenarios {
  with_tool(() => {
    var ran = run_script(
      "\u{feff}add Zürich hub;add atm hub;add hub dc10;add hub dc2;add dc2 dc2;add Lab Lab;commit;"
        + "pairs;route dc2 dc2;from Lab;remove hub atm;commit;add dc2 hub;"
    )
    expect ran.exit_code == 2 and ran.stderr.contains("dropped")
    pairs = "Zürich dc10\nZürich dc2\nZürich hub\natm dc10\natm dc2\natm hub\nhub dc10\nhub dc2\n"
    gained = pairs.lines().map(pair => "gained {pair}\n").join("")
    counts = "commit 1: links +6 -0, pairs +8 -0, pairs doubted 0, sources rebuilt 5"
    expect ran.stdout == "{gained}{counts}\n{pairs}dc2\nnothing to commit\n"

    expect run_command("checkpoint db") == CommandResult {}
    expect run_command("require db dc10 atm --force") == printed([
      "broken require dc10 atm",
      "commit 2: links +0 -0, pairs +0 -0, rules +1 -0, pairs doubted 0, sources rebuilt 0",
    ])
    expect run_command("route db dc10 atm") == CommandResult { exit_code: 1, stdout: "no route\n" }
    expect run_command("add db dc10 atm") == printed([
      "gained Zürich atm",
      "gained dc10 atm",
      "gained dc10 dc2",
      "gained dc10 hub",
      "gained hub atm",
      "cleared require dc10 atm",
      "commit 3: links +1 -0, pairs +5 -0, pairs doubted 0, sources rebuilt 1",
    ])

    ran = run_script("status\n# outage\r remove hub dc2\r commit\r")
    expect ran.exit_code == 2 and ran.stderr.contains("CR")
    expect ran.stdout == "commit 3: sites 6, links 7, pairs 13\n"
    expect run_command("verify db")
      == printed(["ok: the stored pairs (13) match a fresh traversal"])
  })
}
