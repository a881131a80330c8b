// Commands that run at once: who waits for whom, and in what order.
import sim
import server/scenarios {
  CommandResult, HostProcess, becomes_true, check_concurrent, main_host, run_command, start_command,
}
import ./helpers { finish, printed, running_script, state, try_script, with_loop, with_tool }

table Concurrent | arguments: Str {
  cut            | "remove db a b"
  bypass         | "add db a c"
  list           | "pairs db"
  report         | "report db 1"
  save           | "checkpoint db"
}

test "two commands at once act as if one ran after the other" (
  first: Concurrent,
  second: Concurrent,
) with scenarios {
  with_loop(() => check_concurrent(first.arguments, second.arguments, reads: state))
}

test "two first commits at once can both add the files that they need" with scenarios {
  with_tool(() => check_concurrent("add db a b", "add db b c", reads: state))
}

test "a reader never takes a commit that's being saved for an older head" with scenarios {
  with_loop(() => check_concurrent("status db", "remove db a b", reads: state))
}

test "a report isn't disturbed by a snapshot that adds to the file that it reads" with scenarios {
  with_loop(() => {
    expect run_command("checkpoint db") == CommandResult {}
    expect run_command("remove db a b").exit_code == 0
    (first, second) = each(("report db 1", "checkpoint db"), ("checkpoint db", "report db 1"))
    check_concurrent(first, second, reads: state)
  })
}

test "a running script lets readers in, and makes writers wait" with scenarios {
  with_tool(() => {
    script = start_command("run db")
    script.type_text("add a b\ncommit\nadd b c\n")
    expect becomes_true(1s, () => script.stdout().contains("commit 1:"))
    expect run_command("pairs db") == printed(["a b"])
    expect run_command("report db") == printed(["gained a b", "commit 1: links +1 -0, pairs +1 -0"])

    writer = start_command("add db b d")
    expect writer.wait_for_exit(2s) is none
    script.signal(:kill)
    expect writer.wait_for_exit(2s) == 0
    expect run_command("pairs db") == printed(["a b", "a d", "b d"])
  })
}

test "a command that comes after a waiting commit doesn't get ahead of it" with scenarios {
  with_loop(() => {
    command =
      each("status db", "verify db", "pairs db", "links db", "from db a", "to db b", "route db a b")
    script = start_command("run db")
    script.type_text("commit\n")
    expect becomes_true(1s, () => script.stdout() == "nothing to commit\n")
    before = run_command(command)

    // The first reader gets stuck while it has the folder locked, and so holds up the commit.
    expect main_host().edit_disk(disk => disk.stall("db/snapshot"))
    early = start_command(command)
    expect early.wait_for_exit(1s) is none
    script.type_text("remove a b\ncommit\n")
    expect script.wait_for_exit(1s) is none
    late = start_command(command)
    expect late.wait_for_exit(1s) is none
    _ = main_host().edit_disk(disk => disk.stall(none))

    expect finish(script, "") == 0
    after = run_command(command)
    expect early.wait_for_exit(1s) == before.exit_code and early.stdout() == before.stdout
    expect late.wait_for_exit(1s) == after.exit_code and late.stdout() == after.stdout
    expect after != before
  })
}

test "a link that's removed and then added behind a running script ends up there" with scenarios {
  with_tool(() => {
    expect run_command("add db hub dc").exit_code == 0
    script = running_script()
    removal = start_command("remove db hub dc")
    sim.sleep(5s)
    addition = start_command("add db hub dc")
    sim.sleep(6s + 10ms * each(0..10))

    expect finish(script, "") == 0
    expect removal.wait_for_exit(5s) == 0 and addition.wait_for_exit(5s) == 0
    expect run_command("route db hub dc") == printed(["hub -> dc"])

    // Only the first has waited for 10 s.
    expect removal.stderr() == "reach: another writer has the database, so this one is waiting\n"
    expect addition.stderr() == ""
  })
}

// Writers arrive a second apart. `kill` picks any of them, whether waiting or running.
type Event = arrive | arrive_twice | finish | kill(u8)
type Events = List<Event> where it.size <= 30  // Every poll of every waiting writer is simulated.

test "whoever comes, ends or is killed, the earliest writer that's left has the database" (
  events: Events,
) with scenarios {
  set_time_limit(120s)
  with_tool(() => {
    var line = List<HostProcess>()
    for event in [Event.arrive_twice, :arrive_twice] + events + [:finish, :finish] {
      match event {
        :arrive | :arrive_twice => for _ in 0..1 + Int(event is :arrive_twice) {
          writer = start_command("run db")
          writer.type_text("add a b\ncommit\nremove a b\ncommit\n")
          line.push(writer)
          sim.sleep(1s)
        }
        :finish => if not line.is_empty() { expect finish(line.remove(0), "") == 0 }
        :kill(at) => if not line.is_empty() { line.remove(Int(at) % line.size).signal(:kill) }
      }

      if line.first() is some(first) {
        expect becomes_true(1s, () => first.stdout().contains("lost a b"))
      }

      for at, writer in line { expect at == 0 or writer.stdout() == "" }
      expect run_command("status db").exit_code == 0 and try_script("status").exit_code == 0
    }

    for writer in line { expect finish(writer, "") == 0 }
  })
}

test "no kind of writer is passed by a later one" with scenarios {
  with_loop(() => {
    script = start_command("run db")
    sim.sleep(1s)
    early = start_command(
      each("add db x y", "require db a b", "rename db a z", "checkpoint db", "rebuild db")
    )

    sim.sleep(each(1s, 30s))
    late = start_command("run db")  // If this went first, it would keep the database.
    sim.sleep(each(0s, 500ms))
    expect finish(script, "") == 0 and early.wait_for_exit(1s) == 0 and finish(late, "") == 0
  })
}
