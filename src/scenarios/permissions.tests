// The permissions and the group of the files that are added to a database.
import file_details
import server/scenarios { CommandResult, main_host, run_command }
import ../main { with_machine }
import ./helpers { every_file, every_use, kill_anywhere, with_tool }

data Access { mode: Int, group: Int }

fn access_to(name: Str) -> Access? {
  found = try main_host().run_function(() => file_details.metadata("db/{name}", true) catch _ {
    panic("couldn't look at the file")
  })

  Access { mode: found.mode, group: found.group }
}

fn set_access(name: Str, access: Access) {
  main_host().run_function(() => {
    file_details.chown("db/{name}", none, access.group) catch _ { panic("couldn't set the group") }
    file_details.chmod("db/{name}", access.mode) catch _ { panic("couldn't set the mode") }
  })
}

fn set_umask(mask: Int) {
  main_host().edit_disk(disk => { disk.default_umask = mask })
}

// Leaves out hidden files, which are the drafts that a kill can leave.
fn access_by_name() -> Map<Text, Access?> {
  names = every_file().keys().map(path => "{path.trim_prefix("db/")}")
  Map.of(names.filter(name => not name.starts_with(".")), name => (name, access_to(name)))
}

test "init follows the umask" with scenarios {
  with_machine(() => {
    set_umask(0o027)
    expect run_command("init db") == CommandResult {}
    expect access_to("head")?.mode == 0o640
  })
}

test "the first snapshot gets the database's permissions, whatever the umask" with scenarios {
  with_tool(() => {
    expect run_command("add db a b").exit_code == 0
    (mode, umask) = each((0o600, 0o022), (0o660, 0o077))
    for name in ["head", "log", "lock"] { set_access(name, Access { mode, group: 0 }) }
    set_umask(umask)
    expect run_command("checkpoint db") == CommandResult {}
    expect access_to("snapshot") == Access { mode, group: 0 }
  })
}

test "a user who may not set the head's group still gives new files its mode" with scenarios {
  with_machine(() => {
    main_host().edit_disk(disk => { disk.user = 5 })
    for command in ["init db", "add db a b"] { expect run_command(command).exit_code == 0 }
    main_host().edit_disk(disk => { disk.user = 0 })
    set_access("head", Access { mode: 0o664, group: 7 })
    main_host().edit_disk(disk => { disk.user = 5 })
    expect run_command("checkpoint db") == CommandResult {}
    expect access_to("snapshot") == Access { mode: 0o664, group: 0 }
  })
}

type Bits = Int where 0 <= it <= 0o77  // These are for the group and for others.
data Use { command: u8, head_bits: Bits, head_group: u8, umask: Bits }

test "whatever adds a file gives it the head's permissions, and changes no other's" (all: List<Use>)
    with scenarios {
  with_tool(() => {
    for use in all {
      head = Access { mode: 0o600 | use.head_bits, group: use.head_group }
      set_access("head", head)
      set_umask(use.umask)
      before = access_by_name()
      _ = run_command(every_use[Int(use.command) % every_use.size])
      for name, access in access_by_name() {
        expect access == if before.has(name) { before[name] } else { head }
      }
    }
  })
}

test "wherever a writer is killed, no file is left with the wrong permissions" with scenarios {
  set_time_limit(120s)
  with_tool(() => {
    team = Access { mode: 0o660, group: 7 }
    set_access("head", team)
    set_umask(0o077)

    // Among them, these add every file.
    commands: List<Text> = ["add db a b", "checkpoint db", "add db b c", "rebuild db"]
    victim = each(0..4)
    for at, command in commands {
      if at == victim { kill_anywhere(command, max_operations: 200) }
      expect run_command(command).exit_code == 0
      for _, access in access_by_name() { expect access == team }
    }

    expect every_file().size == access_by_name().size  // No draft is left.
  })
}
