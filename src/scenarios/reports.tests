// Printing a commit's report again.
import server/scenarios { CommandResult, main_host, run_command }
import ./helpers {
  files_in, flap, flap_report, printed, refused, run_script, try_and_run, with_tool,
}

test "a report is printed again, and sees only what has been committed" with scenarios {
  with_tool(() => {
    expect run_script("add hub dc; add b hub; commit; remove hub dc; add hub a; commit").exit_code
      == 0
    first = printed([
      "gained b dc",
      "gained b hub",
      "gained hub dc",
      "commit 1: links +2 -0, pairs +3 -0",
    ])
    second = printed([
      "gained b a",
      "gained hub a",
      "lost b dc",
      "lost hub dc",
      "commit 2: links +1 -1, pairs +2 -2",
    ])

    before = files_in("db")
    expect run_command("report db 1") == first
    expect run_command("report db 2") == second and run_command("report db") == second
    expect run_script("remove b hub; report 1; report; rollback")
      == CommandResult { stdout: first.stdout + second.stdout }
    expect files_in("db") == before
  })
}

test "reports outlast a rebuild, a mistyped removal and a commit that's sent again" with scenarios {
  with_tool(() => {
    first = run_script(
      "add branch hub; add hub dc1; add dc1 dc2; add dc2 dc1; add branch dc2; commit;"
        + "remove hub dc1; commit; add hub dc1; report; commit"
    )
    expect first == printed([
      "gained branch dc1",
      "gained branch dc2",
      "gained branch hub",
      "gained dc1 dc2",
      "gained dc2 dc1",
      "gained hub dc1",
      "gained hub dc2",
      "commit 1: links +5 -0, pairs +7 -0, pairs doubted 0, sources rebuilt 4",
      "lost hub dc1",
      "lost hub dc2",
      "commit 2: links +0 -1, pairs +0 -2, pairs doubted 1, sources rebuilt 1",
      "lost hub dc1",
      "lost hub dc2",
      "commit 2: links +0 -1, pairs +0 -2",
      "gained hub dc1",
      "gained hub dc2",
      "commit 3: links +1 -0, pairs +2 -0, pairs doubted 0, sources rebuilt 1",
    ])
    expect run_command("rebuild db") == CommandResult {}

    moved = "remove branch hub; add atm hub; commit"
    pairs = "gained atm dc1\ngained atm dc2\ngained atm hub\nlost branch hub\n"
    counts = "commit 4: links +1 -1, pairs +3 -1"
    expect run_script(moved).stdout == "{pairs}{counts}, pairs doubted 0, sources rebuilt 2\n"
    expect run_command("report db 2")
      == printed(["lost hub dc1", "lost hub dc2", "commit 2: links +0 -1, pairs +0 -2"])
    expect run_script("add branch dc1; remove branch dc22; commit")
      == refused(2, "line 2: there's no site named dc22")

    again = run_script("{moved}; add new dc1; remove new dc1; commit; report 4; links")
    links = "atm hub\nbranch dc2\ndc1 dc2\ndc2 dc1\nhub dc1\n"
    expect again.exit_code == 0
    expect again.stdout == "nothing to commit\nnothing to commit\n{pairs}{counts}\n{links}"
    expect run_command("report db 5") == refused(2, "there's no commit 5")
  })
}

test "a report of what isn't a commit is a mistake" with scenarios {
  with_tool(() => {
    expect run_command("report db") == refused(2, "nothing has been committed yet")
    expect run_script("add a b; report; commit")
      == refused(2, "line 2: nothing has been committed yet")
    expect run_command("add db a b").exit_code == 0
    expect run_command("report db 2") == refused(2, "there's no commit 2")
    expect run_script("report 0") == refused(2, "line 1: there's no commit 0")
    for number in ["0", "-1", "-9223372036854775808", "99999999999999999999", "1.0", "one", "1 1"] {
      for ran in [run_command("report db {number}"), run_script("report {number}")] {
        expect ran.exit_code == 2 and ran.stdout == ""
      }
    }
  })
}

test "the latest 1,000 commits can be reported, whatever snapshots and rebuilds came since"
    with scenarios {
  set_time_limit(120s)
  with_tool(() => {
    var latest = 0
    for count in [1002, 2, 996, 2, 2, 400] {
      flap(count)
      latest += count
      for command in ["status db", "checkpoint db", "rebuild db", "verify db"] {
        expect run_command(command).exit_code == 0
        main_host().power_loss()
        for number in [latest - 999, latest - 998, latest] {
          expect run_command("report db {number}") == flap_report(number)
        }

        expect try_and_run("report {latest - 1000}")
          == refused(2, "line 1: the report of commit {latest - 1000} is no longer kept")
      }
    }
  })
}
