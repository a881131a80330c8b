// Kills, power cuts and a failing disk.
import server/scenarios { CommandResult, check_all_or_nothing, main_host, run_command }
import ../main { with_machine }
import ./helpers { kill_anywhere, printed, refused, state, with_loop, with_tool }

test "whatever fails, a database is made completely or not at all" with scenarios {
  with_machine(() => check_all_or_nothing("init db", reads: state))
}

test "whatever fails, the first commit is all or nothing" with scenarios {
  with_tool(() => check_all_or_nothing("add db a b", reads: state))
}

test "whatever fails, a commit happens completely or not at all" with scenarios {
  with_loop(
    () => check_all_or_nothing("run db", input: "remove a b\nadd d e\ncommit\n", reads: state)
  )
}

test "whatever fails, the commit that starts the log again is all or nothing" with scenarios {
  with_loop(() => {
    expect run_command("checkpoint db") == CommandResult {}
    check_all_or_nothing("remove db a b", reads: state)
  })
}

test "whatever fails, a checkpoint or a rebuild changes no answer" with scenarios {
  set_time_limit(120s)
  with_loop(() => check_all_or_nothing(each("checkpoint db", "rebuild db"), reads: state))
}

test "whatever fails, a snapshot that adds to a history file loses no report" with scenarios {
  set_time_limit(120s)
  with_loop(() => {
    expect run_command("checkpoint db") == CommandResult {}
    expect run_command("remove db a b").exit_code == 0
    check_all_or_nothing("checkpoint db", reads: state)
  })
}

test "wherever a commit is killed, it's reported just if it was saved, and then it stays saved"
    with scenarios {
  set_time_limit(120s)
  with_tool(() => {
    expect run_command("add db a b").exit_code == 0
    kill_anywhere("remove db a b")
    ran = run_command("report db 2")
    if run_command("links db") == printed(["a b"]) {
      expect ran == refused(2, "there's no commit 2")
    } else {
      expect ran == printed(["lost a b", "commit 2: links +0 -1, pairs +0 -1"])
      main_host().power_loss()
      expect run_command("report db 2") == ran
    }
  })
}

test "a first commit that's sent again after a failed sync survives a power cut" with scenarios {
  with_tool(() => {
    main_host().edit_disk(disk => { disk.syncs_before_failure = 3 })  // The fourth is the log's.
    failed = run_command("add db a b")
    expect failed.exit_code == 3 and failed.stderr.contains("`reach report db 1`")
    main_host().edit_disk(disk => { disk.syncs_before_failure = none })
    expect run_command("add db a b").stdout.contains("commit 1:")
    main_host().power_loss()
    expect run_command("links db") == printed(["a b"])
  })
}

const block_size = 4096

// A failed sync does most harm to a block that the file has only just reached.
test "wherever the log ends and whatever fails, a commit that's sent again survives a power cut"
    with scenarios {
  set_time_limit(120s)
  with_tool(() => {
    // With the rest of the commit, this name ends the log near a block's end, on either side.
    long_name = "x".repeat(block_size - 8 * each(0..14))
    expect run_command("add db a {long_name}").exit_code == 0
    if each(false, true) { expect run_command("checkpoint db") == CommandResult {} }

    changes_before_failure = each(0..12)
    for _ in 0..each(1, 2) {
      main_host().edit_disk(disk => { disk.failing_changes = [changes_before_failure] })
      expect run_command("add db a b").exit_code is 0 | 3
    }

    main_host().edit_disk(disk => { disk.failing_changes = [] })
    expect run_command("add db a b").exit_code == 0
    main_host().power_loss()
    expect run_command("status db") == printed(["commit 2: sites 3, links 2, pairs 2"])
  })
}
