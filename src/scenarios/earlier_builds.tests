// Databases that earlier builds wrote.
import codec
import server/scenarios { CommandResult, run_command, write_file }
import ./helpers { printed, refused, try_and_run, with_tool, would_break }

// Each file's name, and its bytes in hex.
type HexFiles = List<(Text, Text)>

fn with_files(files: HexFiles, scene: fn()) {
  with_tool(() => {
    for (name, hex) in files {
      write_file("db/{name}", codec.from_hex(hex) else panic("that isn't hex"))
    }

    scene()
  })
}

// The first build wrote these, for the same loop as `with_loop`'s, in three commits.
const first_build: HexFiles = [
  ("head", "834632d24465de1830031bf0f34c18ae6d5aa3"),
  (
    "log",
    "83766b20738dfc0282c35d2cc0a102610ab81503026061416483766b20738dfc0382c35d2cc0a102610ab81501036060",
  ),
  (
    "snapshot",
    "83bb1cd642bdbd430000014300010243000102b2ef0bc883bb1cd642bdbd420101420001420102ab37c3a683bb1cd642bdbd410241004102eba78d8184d24424736a9759c901a202610ab815010002016341614162416343172b3cf4bfeec83c00000000000000",
  ),
]

test "a database from the first build can be read and changed" with scenarios {
  with_files(first_build, () => {
    expect run_command("route db a d") == printed(["a -> b -> c -> d"])
    expect run_command("remove db a b").exit_code == 0
    expect run_command("status db") == printed(["commit 4: sites 4, links 3, pairs 6"])
    expect run_command("checkpoint db") == CommandResult {}
    expect run_command("from db b") == printed(["c", "d"])

    // Only the commits that were still in its log can be reported.
    expect run_command("report db 1") == refused(2, "the report of commit 1 is no longer kept")
    expect run_command("report db 2")
      == printed(["gained a d", "gained b d", "gained c d", "commit 2: links +1 -0, pairs +3 -0"])
    expect run_command("verify db").exit_code == 0
  })
}

// The last build without `report` wrote these. It added a to b, saved a snapshot, added b to c and
// removed a to b.
const before_reports: HexFiles = [
  ("head", "844632d244aecb65de1860031f39cec3cf2c2176141b7fff2be70799b787"),
  (
    "log",
    "fffefdfc0100000000000000a757ea2bc25df7dba3c42d4e83766b20738dfc0282c35d2cc0a102610ab815020160614163fffefdfc0200000000000000f0a785a24698742ec91bacbe83766b20738dfc0382c35d2cc060a102610ab815010060fffefdfc030000000000000039cec3cf2c217614e1a9e690",
  ),
  (
    "snapshot",
    "83bb1cd642bdbd420000420001420001c70d0e8783bb1cd642bdbd410141004101ebe4eeda85d24424736a9759c9aecb01a102610ab815010062416141624214251fa757ea2bc25df7dbc2c61f632500000000000000",
  ),
]

test "a database from before `report` opens, and keeps the commits that are in its log"
    with scenarios {
  with_files(before_reports, () => {
    for command in ["verify db", "add db c a", "rebuild db", "add db a b", "verify db"] {
      expect run_command(command).exit_code == 0
      expect run_command("report db 1") == refused(2, "the report of commit 1 is no longer kept")
      expect run_command("report db 3")
        == printed(["lost a b", "lost a c", "commit 3: links +0 -1, pairs +0 -2"])
    }
  })
}

// The last build without rules wrote these. It added a to b and b to c, saved a snapshot, and added
// c to d.
const before_rules: HexFiles = [
  ("head", "844632d244aecb65de1831031fad5dafbbcc26b6161b0857ec386c61f4c1"),
  (
    "log",
    "fffefdfc0200000000000000f0a785a24698742ec91bacbe83766b20738dfc0382c35d2cc0a102610ab815030260614164fffefdfc0300000000000000ad5dafbbcc26b616f2fd1d75",
  ),
  (
    "snapshot",
    "83bb1cd642bdbd430000014300010243000102b2ef0bc883bb1cd642bdbd420101420001420102ab37c3a683bb1cd642bdbd410241004102eba78d8186d24424736a9759c9aecb0fdd02a202610ab815010002016341614162416343172b3c1ff0a785a24698742ea1051a1ef46187ab45e4fcfac020cd001b95e0d89402181b70a1b0143c00000000000000",
  ),
  ("history-a", "8163eca202c35d2cc0a102610ab815010060a102610ab815020160"),
]

test "a database from before rules opens, and can be given some" with scenarios {
  with_files(before_rules, () => {
    expect run_command("rules db") == CommandResult {}
    for command in ["require db a d", "checkpoint db", "verify db"] {
      expect run_command(command).exit_code == 0
      expect try_and_run("remove b c; commit") == would_break(["require a d"])
      expect try_and_run("report 1")
        == printed(["gained a b", "commit 1: links +1 -0, pairs +1 -0"])
    }
  })
}

// The last build without `rename` wrote these. It added and required a to b, saved a snapshot, and
// then added b to c and forbade a to c, by force.
const before_renames: HexFiles = [
  ("head", "844632d244aecb65de1846021f60a9734e22dfaf871b888e1947977db0cf"),
  (
    "log",
    "fffefdfc0100000000000000cd5a6cc5e18664eb2cc310f383766b20738dfc02832f27c35d2cc082c35d2cc0a103610ab815503b0200c0a50260a102610ab815020160614163fffefdfc020000000000000060a9734e22dfaf87ad51cb90",
  ),
  (
    "snapshot",
    "83bb1cd642bdbd420000420001420001c70d0e8783bb1cd642bdbd410141004101ebe4eeda872f27d24424736a9759c9aecb0fdda103610ab815503b0100c0314501a102610ab815010062416141624214251fcd5a6cc5e18664eba1051a1ef46187ab45e4fcfac020cd001b11164a5d011827a2db24582500000000000000",
  ),
  ("history-a", "8163eca1032f27c35d2cc082c35d2cc0a103610ab815503b0100c0314560a102610ab815010060"),
]

test "a database from before `rename` opens, and its sites can be renamed" with scenarios {
  with_files(before_renames, () => {
    expect run_command("links db") == printed(["a b", "b c"])
    for command in ["rename db a z", "checkpoint db", "verify db"] {
      expect run_command(command).exit_code == 0
      expect try_and_run("rules") == printed(["require z b", "forbid z c broken"])
      expect try_and_run("report 1")
        == printed(["gained a b", "commit 1: links +1 -0, pairs +1 -0, rules +1 -0"])
    }
  })
}
