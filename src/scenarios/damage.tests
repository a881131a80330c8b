// Files that are spoiled or missing, or that come from another database or an earlier time.
import server/scenarios { CommandResult, main_host, run_command, write_file }
import ./helpers {
  Files, backups, every_use, file_bytes, files_in, flap, printed, put_back, refused, remove_file,
  run_script, try_and_run, with_loop, with_renames, with_rules, with_tool,
}

fn is_refused_as_damaged(command: Str) -> Bool {
  ran = run_command(command)
  ran.exit_code == 4
    and ran.stdout == ""
    and ran.stderr.starts_with("reach: the database is damaged")
}

// The log ends with a stamp of this size, which is past what the head counts.
const stamp_size = 24

// How much of the file counts, which is all but the log's last stamp.
fn counted_size(path: Str) -> Int {
  file_bytes(path).size - (if path == "db/log" { stamp_size } else { 0 })
}

fn lose_last_stamp() {
  write_file("db/log", file_bytes("db/log")[..counted_size("db/log")])
}

// The snapshot's last eight bytes say where its rows end.
fn rows_size(snapshot: [u8]) -> Int {
  Int(snapshot.le64(snapshot.size - 8) else panic("there's no trailer"))
}

type Damage = changed_byte | cut_short

// Does that damage at each place in `from..to` in turn, and calls `check` each time.
fn spoil_each_byte(path: Str, damage: Damage, from: Int, to: Int, check: fn()) {
  whole = file_bytes(path)
  for at in from..to {
    var spoiled = copy whole
    match damage {
      :changed_byte => spoiled[at] ^= 1
      :cut_short => spoiled.truncate(at)
    }

    write_file(path, spoiled)
    check()
  }

  write_file(path, whole)
}

test "a file with any byte changed, or cut short anywhere, is refused" with scenarios {
  with_loop(() => {
    path = each("db/head", "db/log", "db/snapshot")
    for (damage, command) in [(Damage.changed_byte, "pairs db"), (:cut_short, "add db x y")] {
      spoil_each_byte(path, damage, 0, counted_size(path), () => {
        expect is_refused_as_damaged(command)
      })
    }
  })
}

test "damage to the rules is refused" with scenarios {
  set_time_limit(120s)
  with_rules(() => {
    (path, command) =
      each(("db/log", "rules db"), ("db/snapshot", "rules db"), ("db/history-a", "report db 1"))

    // `rules` reads none of the snapshot's rows.
    start = if path == "db/snapshot" { rows_size(file_bytes(path)) } else { 0 }
    spoil_each_byte(path, :changed_byte, start, counted_size(path), () => {
      expect is_refused_as_damaged(command) and is_refused_as_damaged("verify db")
    })
  })
}

test "damage to a rename or an earlier name is refused" with scenarios {
  set_time_limit(120s)
  with_renames(() => {
    (path, command) =
      each(("db/log", "to db b"), ("db/snapshot", "to db a"), ("db/history-a", "report db 1"))
    spoil_each_byte(path, :changed_byte, 0, counted_size(path), () => {
      expect is_refused_as_damaged(command)
    })
  })
}

test "a kept commit with any byte changed or missing stops verify, and the reports that need it"
    with scenarios {
  with_loop(() => {
    expect run_command("checkpoint db") == CommandResult {}
    (path, number) = each(("db/history-a", 1), ("db/history-b", 2))
    for damage in Damage.all {
      spoil_each_byte(path, damage, 0, counted_size(path), () => {
        expect is_refused_as_damaged("verify db") and is_refused_as_damaged("report db {number}")
        expect try_and_run("report 1").exit_code == 4
      })
    }
  })
}

test "damage to a kept commit stops a rehearsal only at a report that needs it" with scenarios {
  with_loop(() => {
    put_back("history-a", Files())
    ran = try_and_run("add d e; commit; report 2; report 1; status")
    expect ran.exit_code == 4 and ran.stdout.ends_with("commit 2: links +2 -0, pairs +6 -0\n")
  })
}

test "a history file that's missing or another database's is refused, but commits carry on"
    with scenarios {
  with_tool(() => {
    _ = backups("db", "b c")
    _ = backups("other", "a c")
    put_back("history-b", if each(false, true) { files_in("other") } else { Files() })
    for command in ["rebuild db", "add db x y", "checkpoint db"] {
      expect run_command(command).exit_code == 0
      expect is_refused_as_damaged("verify db") and is_refused_as_damaged("report db 2")
    }

    expect run_command("report db") == printed(["gained x y", "commit 5: links +1 -0, pairs +1 -0"])

    // The damage no longer matters once those commits are too old.
    flap(1000)
    expect run_command("verify db").exit_code == 0
  })
}

test "a last stamp that a power cut has spoiled changes no answer" with scenarios {
  with_loop(() => {
    start = counted_size("db/log")
    for damage in Damage.all {
      spoil_each_byte("db/log", damage, start, start + stamp_size, () => {
        expect run_command("status db") == printed(["commit 2: sites 4, links 4, pairs 9"])
      })
    }
  })
}

test "what a crash left past the head is ignored, and then overwritten" with scenarios {
  with_loop(() => {
    write_file("db/log", concat([file_bytes("db/log"), "part of a commit"]))
    expect run_command("remove db a b").exit_code == 0
    expect run_command("status db") == printed(["commit 3: sites 4, links 3, pairs 6"])
  })
}

test "a missing file is refused, and init doesn't hide it" with scenarios {
  with_loop(() => {
    path = each("db/head", "db/log", "db/snapshot")
    expect remove_file(path)
    _ = run_command("init db")
    expect is_refused_as_damaged("pairs db")
  })
}

test "pairs that don't match the links are refused, though every checksum is right" with scenarios {
  with_tool(() => {
    expect run_script("add a a; add b b; add c c; add a b; commit").exit_code == 0
    expect run_command("init other") == CommandResult {}
    expect run_command("run other", input: "add a a\nadd b b\nadd c c\nadd a c\ncommit").exit_code
      == 0
    for folder in ["db", "other"] {
      expect run_command("checkpoint {folder}") == CommandResult {}
    }

    // The rows have the same sizes in both.
    (ours, theirs) = (file_bytes("db/snapshot"), file_bytes("other/snapshot"))
    write_file("db/snapshot", concat([theirs[..rows_size(ours)], ours[rows_size(ours)..]]))
    for command in ["verify db", "pairs db", "from db a", "route db a c", "add db b c"] {
      expect run_command(command)
        == refused(4, "the database is damaged: its snapshot has pairs that don't match its links")
    }
  })
}

test "rebuild mends damaged pairs from the links" with scenarios {
  with_loop(() => {
    var changed = file_bytes("db/snapshot")
    changed[2] ^= 1  // This is in the row of a.
    write_file("db/snapshot", changed)
    expect is_refused_as_damaged("verify db") and is_refused_as_damaged("from db a")
    expect run_command("from db b") == printed(["c", "d"])

    expect run_command("rebuild db") == CommandResult {}
    expect run_command("verify db") == printed(["ok: the stored pairs (9) match a fresh traversal"])
  })
}

test "an older snapshot is refused" with scenarios {
  with_loop(() => {
    older = file_bytes("db/snapshot")
    expect run_command("checkpoint db") == CommandResult {}
    expect run_command("remove db a b").exit_code == 0
    write_file("db/snapshot", older)
    expect is_refused_as_damaged("pairs db")
  })
}

test "an older head is refused" with scenarios {
  with_tool(() => {
    expect run_command("add db a b").exit_code == 0
    older = file_bytes("db/head")
    if each(false, true) { expect run_command("checkpoint db") == CommandResult {} }
    expect run_command("add db b c").exit_code == 0
    write_file("db/head", older)
    for command in every_use { expect is_refused_as_damaged(command) }
  })
}

test "a head that's two commits old is refused, even if the last stamp was lost" with scenarios {
  with_loop(() => {
    older = file_bytes("db/head")
    expect run_script("add a c; commit; add a d; commit").exit_code == 0
    lose_last_stamp()
    write_file("db/head", older)
    expect is_refused_as_damaged("status db")
  })
}

test "an older head is still refused after a commit that couldn't be written" with scenarios {
  with_loop(() => {
    older = file_bytes("db/head")
    expect run_command("add db a c").exit_code == 0

    // These include every change to the log that comes before the head's replacement.
    main_host().edit_disk(disk => { disk.failing_changes = [each(0..5)] })
    expect run_command("add db a d").exit_code == 3
    write_file("db/head", older)
    expect is_refused_as_damaged("status db")
  })
}

test "removing the log doesn't hide an older head, even one that the snapshot matches"
    with scenarios {
  with_loop(() => {
    expect run_command("checkpoint db") == CommandResult {}
    older = file_bytes("db/head")
    expect run_command("remove db a b").exit_code == 0
    write_file("db/head", older)
    expect remove_file("db/log")
    expect is_refused_as_damaged("status db")
  })
}

test "a whole commit past the head, with no stamp, is taken for a crash" with scenarios {
  with_loop(() => {
    older = file_bytes("db/head")
    expect run_command("add db d e").exit_code == 0
    lose_last_stamp()
    write_file("db/head", older)
    expect run_command("remove db a b").exit_code == 0
    expect run_command("status db") == printed(["commit 3: sites 4, links 3, pairs 6"])
  })
}

test "another database's snapshot is refused, with or without commits after it" with scenarios {
  with_tool(() => {
    for command in [
      "add db a b", "checkpoint db", "init other", "add other c d", "checkpoint other",
    ] {
      expect run_command(command).exit_code == 0
    }

    if each(false, true) { expect run_command("add db b a").exit_code == 0 }
    write_file("db/snapshot", file_bytes("other/snapshot"))
    for command in every_use { expect is_refused_as_damaged(command) }
  })
}

test "another database's log and snapshot are refused, even if the last stamp was lost"
    with scenarios {
  with_tool(() => {
    for command in [
      "add db a b", "checkpoint db", "add db b a",
      "init other", "add other c d", "checkpoint other", "add other d c",
    ] {
      expect run_command(command).exit_code == 0
    }

    write_file("db/log", file_bytes("other/log"))
    lose_last_stamp()
    write_file("db/snapshot", file_bytes("other/snapshot"))
    for command in every_use { expect is_refused_as_damaged(command) }
  })
}

// Tries every mixture of head, log and snapshot from eight moments in each of two databases.
fn check_mixtures(is_stamp_lost: Bool) {
  all = backups("ours", "b c") + backups("theirs", "a c")
  with_head = all[each(0..16)]
  put_back("head", with_head.files)
  for with_log in all {
    put_back("log", with_log.files)
    if is_stamp_lost and with_log.files.has("log") { lose_last_stamp() }
    for with_snapshot in all {
      put_back("snapshot", with_snapshot.files)
      ran = run_command("pairs db")
      if ran.exit_code == 0 {
        expect ran == CommandResult { stdout: with_head.pairs }

        // Without that stamp an older head can pass, as README.md says.
        if not is_stamp_lost {
          expect with_log.commit_number <= with_head.commit_number
          expect with_snapshot.snapshot_number <= with_head.commit_number
        }
      } else {
        expect ran.exit_code == 4 and ran.stdout == ""
        expect with_log != with_head or with_snapshot != with_head
      }
    }
  }
}

test "a mixture of whole files is refused, unless it gives the newest one's answer" with scenarios {
  set_time_limit(120s)
  with_tool(() => check_mixtures(is_stamp_lost: false))
}

test "if the last stamp was lost, a mixture is refused unless it gives the head's answer"
    with scenarios {
  set_time_limit(120s)
  with_tool(() => check_mixtures(is_stamp_lost: true))
}
