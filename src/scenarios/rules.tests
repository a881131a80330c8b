// Rules for pairs, and the commits that they refuse.
import server/scenarios {
  CommandResult, check_all_or_nothing, check_concurrent, read_file_bytes, run_command,
}
import ./helpers {
  files_in, finish, printed, refused, remove_file, run_script, running_script, state, try_script,
  with_rules, with_tool, without_doubts, would_break,
}

test "rules are listed by name, and a commit that changes only rules takes a number"
    with scenarios {
  with_tool(() => {
    expect run_command("rules db") == CommandResult {}
    expect run_script("add c b; add b a; commit").exit_code == 0
    expect run_script("require c b; require c a; forbid a c; rules; commit; rules") == printed([
      "commit 2: links +0 -0, pairs +0 -0, rules +3 -0, pairs doubted 0, sources rebuilt 0",
      "forbid a c",
      "require c a",
      "require c b",
    ])
    expect run_command("release db c a").stdout.contains(", rules +0 -1, ")
    expect run_script("remove c b; forbid c b; commit").stdout.contains(", rules +1 -1, ")
    expect run_command("require db b a").stdout.starts_with("commit 5:")
    expect run_command("forbid db a c") == printed(["nothing to commit"])
    expect run_command("report db 3")
      == printed(["commit 3: links +0 -0, pairs +0 -0, rules +0 -1"])
    for command in ["status db", "checkpoint db", "rebuild db"] {
      expect run_command(command).exit_code == 0
      expect run_command("rules db") == printed(["forbid a c", "require b a", "forbid c b"])
    }
  })
}

test "a broken rule is marked, and only the command exits with 1" with scenarios {
  with_tool(() => {
    expect run_script("add a b; require b a; forbid a b; commit force").exit_code == 0
    listed = "forbid a b broken\nrequire b a broken\n"
    expect run_command("rules db") == CommandResult { exit_code: 1, stdout: listed }
    expect run_script("rules; rules") == CommandResult { stdout: listed + listed }
  })
}

test "the last edit of a pair's rule decides, and releasing none gets a warning" with scenarios {
  with_tool(() => {
    expect run_script("add a b; forbid a b; release a b; require a b; commit").stderr == ""
    expect run_script("release a b; require a b; commit; forbid a b; rollback; commit; rules")
      == printed(["nothing to commit", "nothing to commit", "require a b"])
    warning = "reach: warning: there's no rule from b to a to release\n"
    for ran in [
      run_command("release db b a"),
      run_script("forbid b a; release b a; release b a; commit"),
    ] {
      expect ran == CommandResult { stdout: "nothing to commit\n", stderr: warning }
    }
  })
}

test "a rule needs two different sites that are known, and a commit" with scenarios {
  with_tool(() => {
    expect run_command("add db a b").exit_code == 0
    verb = each("require", "forbid", "release")
    expect run_command("{verb} db a a")
      == refused(2, "a rule needs two different sites, but both are a")
    expect run_script("{verb} b b; commit")
      == refused(2, "line 1: a rule needs two different sites, but both are b")
    expect run_command("{verb} db x a") == refused(2, "there's no site named x")
    expect run_script("{verb} a x; add a x; commit")
      == refused(2, "line 1: there's no site named x")
    expect run_script("{verb} a b").exit_code == 2
    expect run_command("status db") == printed(["commit 1: sites 2, links 1, pairs 1"])
  })
}

test "a site that only a saved rule has named exists from then on" with scenarios {
  with_tool(() => {
    script =
      "add a b; add c d; forbid a b; require c d; remove a b; remove c d; release c d; commit"
    expect run_script(script).exit_code == 0
    expect run_script(script) == printed(["nothing to commit"])
    expect run_command("release db a b").exit_code == 0
    if each(false, true) { expect run_command("checkpoint db") == CommandResult {} }
    expect run_command("from db a") == CommandResult {}
    expect run_command("status db") == printed(["commit 2: sites 2, links 0, pairs 0"])
  })
}

test "a commit says which rules it broke and cleared, and so does its report ever after"
    with scenarios {
  with_tool(() => {
    expect run_script(
      "add a b; add c d; require a b; forbid b a; require c d; require d a; forbid a c; require d c; commit force"
    ).exit_code == 0
    lines: List<Str> = [
      "gained b a",
      "gained d c",
      "lost a b",
      "broken require a b",
      "broken forbid b a",
      "broken forbid d c",
      "cleared require d a",
      "cleared require d c",
      "commit 2: links +2 -1, pairs +2 -1, rules +1 -2",
    ]
    ran = run_script("remove a b; add b a; add d c; forbid d c; release d a; commit force")
    expect without_doubts(ran.stdout).join(";") == lines.join(";")

    expect run_script("release a b; require b a; forbid d a; remove d c; commit").exit_code == 0
    for command in ["status db", "checkpoint db", "rebuild db"] {
      expect run_command(command).exit_code == 0
      expect run_command("report db 2") == printed(lines)
        and run_script("report 2") == printed(lines)
    }
  })
}

test "a commit that would break a rule is refused, unless it's forced" with scenarios {
  with_tool(() => {
    expect run_script("add a b; add c c; require a b; forbid c a; commit").exit_code == 0
    (verb, pair, rule) = each(
      ("remove", "a b", "require a b"),
      ("add", "c a", "forbid c a"),
      ("require", "b a", "require b a"),
      ("forbid", "a b", "forbid a b"),
    )

    before = files_in("db")
    expect run_command("{verb} db {pair}") == would_break([rule])
    expect run_script("{verb} {pair}; commit; status") == would_break([rule])
    expect files_in("db") == before

    forced = if each(false, true) {
      run_command("{verb} db {pair} --force")
    } else {
      run_script("{verb} {pair}; commit force")
    }

    expect forced.exit_code == 0 and forced.stdout.contains("broken {rule}\ncommit 2: ")

    // It's broken already, so it blocks neither the same commit nor another.
    expect run_command("{verb} db {pair}").stdout == "nothing to commit\n"
    expect run_command("add db x y").exit_code == 0
    expect run_command("release db {rule.cut(' ').1 else ""} --force").stdout
      .starts_with("cleared {rule}\n")
  })
}

test "a commit is judged as a whole" with scenarios {
  with_tool(() => {
    expect run_script("add a b; require a b; commit").exit_code == 0
    expect run_script("remove a b; add a c; add c b; commit").exit_code == 0
    expect run_script("remove c b; release a b; commit").exit_code == 0
    expect run_script("require b a; add b a; commit").exit_code == 0
    expect run_script("remove b a; forbid b a; commit").exit_code == 0

    // Clearing one rule doesn't pay for breaking another, even of the same pair.
    expect run_command("add db b a --force").exit_code == 0
    expect run_script("remove b a; require b a; commit") == would_break(["require b a"])
  })
}

test "a refusal stops a script, whose earlier commits stand, and makes no site exist"
    with scenarios {
  with_tool(() => {
    ran = run_script("add a b; forbid b a; commit force; add b x; add x a; commit; add c d; commit")
    expect ran.exit_code == 5 and ran.stdout.lines()[2..] == ["would break forbid b a"]
    expect run_command("status db") == printed(["commit 1: sites 2, links 1, pairs 1"])
    expect run_command("run db --force").exit_code == 2
  })
}

test "a commit that's sent again is judged like any other" with scenarios {
  with_tool(() => {
    expect run_script("add a b; commit; remove a b; commit; add a b; require a b; commit").exit_code
      == 0
    expect run_script("remove a b; commit") == would_break(["require a b"])
  })
}

test "whatever fails, rules are saved with their commit, and outlast a snapshot" with scenarios {
  set_time_limit(120s)
  with_rules(() => {
    input = "add c a\nrelease a c\nforbid a b\ncommit force\n"
    check_all_or_nothing(each("run db", "checkpoint db", "rebuild db"), input: input, reads: state)
  })
}

test "a rule and a change that breaks it can't both get in at once" with scenarios {
  with_rules(() => check_concurrent("forbid db b a", "add db b a", reads: state))
}

test "a script doesn't refuse a commit for a rule that's no longer in the files" with scenarios {
  with_rules(() => {
    script = running_script()
    expect remove_file("db/lock")
    expect run_command("release db c a").exit_code == 0
    expect finish(script, "add c a\ncommit\n") == 3 and not script.stdout().contains("would break")
  })
}

test "many changes to the rules alone are followed by a snapshot" with scenarios {
  with_tool(() => {
    expect run_script(List.filled_by(100, i => "add a s{i};").join("") + "commit").exit_code == 0
    rounds = ["require", "release"].map(
      verb => List.filled_by(100, i => "{verb} a s{i};").join("") + "commit;"
    )
    expect run_script(rounds.join("").repeat(60)).exit_code == 0
    expect read_file_bytes("db/snapshot") is not none
  })
}

test "a team guards its pairs, rehearses a change and records an outage" with scenarios {
  with_tool(() => {
    var ran = run_script(
      "add branch hub; add hub dc1; add dc1 dc2; add guest web; forbid guest dc1; require branch dc2; require branch dc1; rules; commit;"
        + "rules"
    )
    expect ran.exit_code == 0
      and ran.stdout.lines() == [
        "gained branch dc1",
        "gained branch dc2",
        "gained branch hub",
        "gained dc1 dc2",
        "gained guest web",
        "gained hub dc1",
        "gained hub dc2",
        "commit 1: links +4 -0, pairs +7 -0, rules +3 -0, pairs doubted 0, sources rebuilt 4",
        "require branch dc1",
        "require branch dc2",
        "forbid guest dc1",
      ]

    ran = run_command("remove db hub dc1")
    expect ran.exit_code == 5
      and ran.stdout.lines() == ["would break require branch dc1", "would break require branch dc2"]

    ran = try_script(
      "remove hub dc1; add hub dc2; add dc2 dc1; commit;"
        + "route branch dc1; report; add web hub; commit;"
        + "status"
    )
    expect ran.exit_code == 5
      and ran.stdout.lines() == [
        "gained dc2 dc1",
        "commit 2: links +2 -1, pairs +1 -0, pairs doubted 0, sources rebuilt 4",
        "branch -> hub -> dc2 -> dc1",
        "gained dc2 dc1",
        "commit 2: links +2 -1, pairs +1 -0",
        "would break forbid guest dc1",
      ]

    ran = run_command("remove db dc1 dc2 --force")
    expect ran.exit_code == 0
      and ran.stdout.lines() == [
        "lost branch dc2",
        "lost dc1 dc2",
        "lost hub dc2",
        "broken require branch dc2",
        "commit 2: links +0 -1, pairs +0 -3, pairs doubted 2, sources rebuilt 1",
      ]

    ran = run_command("rules db")
    expect ran.exit_code == 1
      and ran.stdout.lines()
        == ["require branch dc1", "require branch dc2 broken", "forbid guest dc1"]

    ran = run_script(
      "add atm guest; commit;"
        + "forbid branch dc2; release guest dc1; commit;"
        + "report 2; require guest web; rollback; require branch dc1; commit;"
        + "require guest dc1; forbid atm web; require atm guest; commit;"
        + "status"
    )
    expect ran.exit_code == 5
      and ran.stdout.lines() == [
        "gained atm guest",
        "gained atm web",
        "commit 3: links +1 -0, pairs +2 -0, pairs doubted 0, sources rebuilt 1",
        "cleared require branch dc2",
        "commit 4: links +0 -0, pairs +0 -0, rules +1 -2, pairs doubted 0, sources rebuilt 0",
        "lost branch dc2",
        "lost dc1 dc2",
        "lost hub dc2",
        "broken require branch dc2",
        "commit 2: links +0 -1, pairs +0 -3",
        "nothing to commit",
        "would break forbid atm web",
        "would break require guest dc1",
      ]

    ran = run_script(
      "require hub dc2; add web hub; forbid guest dc1; commit force;"
        + "add dc1 dc2; release branch dc2; commit;"
        + "report 4; rules; forbid atm dc11; commit"
    )
    expect ran.exit_code == 2
      and ran.stdout.lines() == [
        "gained atm dc1",
        "gained atm hub",
        "gained guest dc1",
        "gained guest hub",
        "gained web dc1",
        "gained web hub",
        "broken forbid guest dc1",
        "broken require hub dc2",
        "commit 5: links +1 -0, pairs +6 -0, rules +2 -0, pairs doubted 0, sources rebuilt 1",
        "gained atm dc2",
        "gained branch dc2",
        "gained dc1 dc2",
        "gained guest dc2",
        "gained hub dc2",
        "gained web dc2",
        "cleared require hub dc2",
        "commit 6: links +1 -0, pairs +6 -0, rules +0 -1, pairs doubted 0, sources rebuilt 1",
        "cleared require branch dc2",
        "commit 4: links +0 -0, pairs +0 -0, rules +1 -2",
        "require branch dc1",
        "forbid guest dc1 broken",
        "require hub dc2",
      ]
    expect ran.stderr.contains("dc11")
  })
}
