// `try`. Wherever another test uses `try_and_run`, it's also compared with `run`.
import server/scenarios { CommandResult, check_concurrent, run_command, start_command, write_file }
import ./helpers {
  file_bytes, finish, flap, flap_report, running_script, state, try_and_run, with_loop, with_rules,
  with_tool,
}

test "a rehearsal's own commits count toward the latest 1,000" with scenarios {
  with_tool(() => {
    flap(1000)
    expect run_command("checkpoint db") == CommandResult {}
    ran = try_and_run("add a b; commit; report 2; report 1")
    expect ran.stdout.ends_with(flap_report(2).stdout)
    expect ran.stderr == "reach: line 4: the report of commit 1 is no longer kept\n"
  })
}

test "a rehearsal doesn't wait for a running script" with scenarios {
  with_tool(() => {
    script = running_script()
    write_file("plan", "add c d\ncommit\nlinks\n")
    expect run_command("try db plan").stdout.ends_with("\nb c\nc d\n")
    expect finish(script, "links\n") == 0 and script.stdout().ends_with("rebuilt 1\nb c\n")
  })
}

test "a rehearsal keeps no writer waiting, and sees nothing that they do" with scenarios {
  with_loop(() => {
    lines = "report 1\nremove a b\ncommit\nreport 2\nreport\nrules\npairs\nstatus\n"
    alone = run_command("try db", input: lines)
    rehearsal = start_command("try db")
    expect rehearsal.wait_for_exit(1s) is none

    // These snapshots overwrite the file that has commit 1.
    first_batch = file_bytes("db/history-a")
    expect run_command("require db b d").exit_code == 0
    for command in ["rebuild db", "checkpoint db"] {
      flap(1000)
      expect run_command(command).exit_code == 0
    }

    expect not file_bytes("db/history-a").starts_with(first_batch)
    expect finish(rehearsal, lines) == 0 and rehearsal.stdout() == alone.stdout
  })
}

test "a rehearsal sees all of another's commit or snapshot, or none of it" with scenarios {
  with_rules(() => {
    write_file("plan", "add c a\ncommit force\nreport 1\nrules\n")
    other = each("release db c a", "checkpoint db")
    (first, second) = each(("try db plan", other), (other, "try db plan"))
    check_concurrent(first, second, reads: state)
  })
}
