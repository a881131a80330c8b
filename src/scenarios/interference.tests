// Files that something else removes or replaces while a writer is running.
import server/scenarios {
  CommandResult, becomes_true, main_host, run_command, start_command, write_file,
}
import ./helpers {
  Files, backups, file_bytes, file_names, files_in, finish, interrupt_anywhere, printed, put_back,
  remove_file, running_script, with_loop, with_tool,
}

test "if the lock file is removed, a running script doesn't undo another's commit" with scenarios {
  with_tool(() => {
    script = running_script()
    expect remove_file("db/lock")
    expect run_command("add db x y").exit_code == 0
    exit_code = finish(script, "add c d\ncommit\n")
    expect run_command("links db") == printed(["b c", "x y"])
    expect exit_code == 3
    expect script.stderr()
      == "reach: something else has changed the database, so this run has stopped\n"
  })
}

test "whenever the lock file is removed, no writer loses another's commit" with scenarios {
  set_time_limit(120s)
  with_loop(() => {
    (first, second) = interrupt_anywhere(each("add db a x", "checkpoint db", "rebuild db"), _ => {
      _ = remove_file("db/lock")
      ["add db a y", "checkpoint db", "add db a z"].map(other => run_command(other))
    })

    links = run_command("links db")
    expect links.exit_code == 0
    for ran in [first] + (second else []) {
      for line in ran.stdout.lines() {
        if line.strip_prefix("gained ") is some(link) { expect links.stdout.lines().has(link) }
      }
    }
  })
}

test "whenever the lock file is removed, a snapshot that fails doesn't spoil another's reports"
    with scenarios {
  set_time_limit(120s)
  with_loop(() => {
    changes_before_failure = each(0..4)
    (_, second) = interrupt_anywhere("checkpoint db", _ => {
      _ = remove_file("db/lock")
      other = start_command("checkpoint db")
      _ = other.wait_for_exit(1s)
      main_host().edit_disk(disk => { disk.failing_changes = [changes_before_failure] })
      other
    })

    if second is some(other) { expect other.wait_for_exit(5s) is not none }
    main_host().power_loss()
    expect run_command("verify db").exit_code == 0
  })
}

test "a running script doesn't ruin a backup that's put back" with scenarios {
  with_tool(() => {
    expect run_command("add db a b").exit_code == 0
    (head, log) = (file_bytes("db/head"), file_bytes("db/log"))
    script = running_script()
    write_file("db/head", head)
    write_file("db/log", log)
    exit_code = finish(script, "add c d\ncommit\n")
    expect run_command("links db") == printed(["a b"])
    expect exit_code == 3
  })
}

// Starts a script on the files of `loaded`, and changes them to `changed` before it gets the lines.
fn check_change_under_script(loaded: Files, changed: Files, lines: Str) {
  for name in file_names { put_back(name, loaded) }
  script = start_command("run db")
  script.type_text("commit\n")
  expect becomes_true(1s, () => script.stdout() == "nothing to commit\n")

  for name in file_names {
    put_back(name, changed, folder: "twin")
    if changed.get(name) != loaded.get(name) or changed == loaded { put_back(name, changed) }
  }

  fresh = run_command("run twin", input: lines)
  if finish(script, lines) == 0 {
    expect fresh == CommandResult { stdout: script.stdout().trim_prefix("nothing to commit\n") }
    expect run_command("pairs db") == run_command("pairs twin")
  } else {
    expect changed != loaded and files_in("db") == changed
    expect script.stdout() == "nothing to commit\n"
  }
}

test "whatever is put back under a script, it does what a new one would, or stops and saves nothing"
    with scenarios {
  set_time_limit(120s)
  with_tool(() => {
    all = backups("ours", "b c") + backups("theirs", "a c")
    loaded = all[each(6, 7)].files  // These have one head, and only the second a snapshot of it.
    backup = all[each(0..16)].files
    for choice in 0..8 {
      var changed = Files()
      for at, name in file_names {
        // The history's files go with the snapshot.
        origin = if (choice >> min(at, 2)) & 1 == 1 { backup } else { loaded }
        if origin.get(name) is some(contents) { changed[name] = contents }
      }

      for lines in ["add d e\ncommit\n", "add c d\ncommit\n", "links\n", "report\n"] {
        check_change_under_script(loaded, changed, lines)
      }
    }
  })
}
