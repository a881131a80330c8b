// When a commit is followed by a snapshot, and what happens if that fails.
import server/scenarios { main_host, read_file_bytes, run_command, start_command, write_file }
import ./helpers {
  file_bytes, finish, printed, run_script, try_and_run, with_loop, with_tool, without_doubts,
}

// A ring of 120 sites has 14,280 pairs.
fn ring_script() -> Text {
  List.filled_by(120, i => "add s{i} s{(i + 1) % 120};").join("") + "commit"
}

test "a commit that would be slow to replay is followed by a snapshot" with scenarios {
  with_tool(() => {
    expect run_script(ring_script() + "; add s0 s2; commit").exit_code == 0
    expect read_file_bytes("db/snapshot") is not none
    expect file_bytes("db/log").size < 100
    expect run_command("status db") == printed(["commit 2: sites 120, links 121, pairs 14280"])
  })
}

test "a commit whose report can't be printed is still followed by its snapshot" with scenarios {
  with_tool(() => {
    script = start_command("run db")
    script.close_output()
    expect finish(script, ring_script().replace(";", "\n")) == 141
    expect read_file_bytes("db/snapshot") is not none
  })
}

test "a saved commit is reported, even if its snapshot finds that the files have changed"
    with scenarios {
  with_loop(() => {
    expect main_host().edit_disk(disk => disk.stall("db/history-a"))
    script = start_command("run db")
    script.type_text(ring_script().replace(";", "\n") + "\n")
    expect script.wait_for_exit(1s) is none
    write_file("db/head", "spoiled")
    _ = main_host().edit_disk(disk => disk.stall(none))
    expect finish(script, "") == 4 and script.stdout().contains("commit 3:")
  })
}

test "a script reports the commits on both sides of its own snapshots" with scenarios {
  with_tool(() => {
    flaps = "; remove s0 s1; commit; add s0 s1; commit".repeat(2)
    ran = try_and_run(ring_script() + flaps + "; report 1; report 2; report 3; report 4; report")
    lines = without_doubts(ran.stdout)
    expect ran.exit_code == 0 and lines[..lines.size / 2] == lines[lines.size / 2..]
    expect read_file_bytes("db/history-b") is not none
  })
}

test "commits stand if there's no room for a snapshot" with scenarios {
  with_tool(() => {
    main_host().edit_disk(disk => { disk.free_bytes = 20_000 })
    ran = run_script(ring_script() + "; add s0 s2; commit")
    expect ran.exit_code == 0 and ran.stderr.starts_with("reach: warning: couldn't save a snapshot")
    expect run_command("status db") == printed(["commit 2: sites 120, links 121, pairs 14280"])
  })
}
