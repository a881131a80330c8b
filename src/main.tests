// These tests run the real main on a simulated machine.
import codec
import file_details
import random
import server/scenarios {
  CommandResult, becomes_true, main_host, run_command, start_command, write_file,
}
import ./model { Model }
import ./scenarios/helpers {
  Files, SiteName, backups, every_file, every_use, file_bytes, file_names, files_in, finish,
  interrupt_anywhere, kill_anywhere, printed, put_back, refused, remove_file, running_script,
  try_and_run, with_loop, with_tool, without_doubts, would_break,
}

// Runs the scene on a simulated machine that has the real program.
pub fn with_machine(scene: fn()) { scenarios.run(main, autostart: false, scene: scene) }

test "if the lock file is removed, a running script doesn't undo another's commit" with scenarios {
  with_tool(() => {
    script = running_script()
    expect remove_file("db/lock")
    expect run_command("add db x y").exit_code == 0
    exit_code = finish(script, "add c d\ncommit\n")
    expect run_command("links db") == printed(["b c", "x y"])
    expect exit_code == 3
    expect script.stderr()
      == "reach: something else has changed the database, so this run has stopped\n"
  })
}

test "a running script doesn't ruin a backup that's put back" with scenarios {
  with_tool(() => {
    expect run_command("add db a b").exit_code == 0
    (head, log) = (file_bytes("db/head"), file_bytes("db/log"))
    script = running_script()
    write_file("db/head", head)
    write_file("db/log", log)
    exit_code = finish(script, "add c d\ncommit\n")
    expect run_command("links db") == printed(["a b"])
    expect exit_code == 3
  })
}

// Starts a script on the files of `loaded`, and changes them to `changed` before it gets the lines.
fn check_change_under_script(loaded: Files, changed: Files, lines: Str) {
  for name in file_names { put_back(name, loaded) }
  script = start_command("run db")
  script.type_text("commit\n")
  expect becomes_true(1s, () => script.stdout() == "nothing to commit\n")

  for name in file_names {
    put_back(name, changed, folder: "twin")
    if changed.get(name) != loaded.get(name) or changed == loaded { put_back(name, changed) }
  }

  fresh = run_command("run twin", input: lines)
  if finish(script, lines) == 0 {
    expect fresh == CommandResult { stdout: script.stdout().trim_prefix("nothing to commit\n") }
    expect run_command("pairs db") == run_command("pairs twin")
  } else {
    expect changed != loaded and files_in("db") == changed
    expect script.stdout() == "nothing to commit\n"
  }
}

test "whatever is put back under a script, it does what a new one would, or stops and saves nothing"
    with scenarios {
  set_time_limit(120s)
  with_tool(() => {
    all = backups("ours", "b c") + backups("theirs", "a c")
    loaded = all[each(6, 7)].files  // These have one head, and only the second a snapshot of it.
    backup = all[each(0..16)].files
    for choice in 0..8 {
      var changed = Files()
      for at, name in file_names {
        // The history's files go with the snapshot.
        origin = if (choice >> min(at, 2)) & 1 == 1 { backup } else { loaded }
        if origin.get(name) is some(contents) { changed[name] = contents }
      }

      for lines in ["add d e\ncommit\n", "add c d\ncommit\n", "links\n", "report\n"] {
        check_change_under_script(loaded, changed, lines)
      }
    }
  })
}

test "whenever the lock file is removed, no writer loses another's commit" with scenarios {
  set_time_limit(120s)
  with_loop(() => {
    (first, second) = interrupt_anywhere(each("add db a x", "checkpoint db", "rebuild db"), _ => {
      _ = remove_file("db/lock")
      ["add db a y", "checkpoint db", "add db a z"].map(other => run_command(other))
    })

    links = run_command("links db")
    expect links.exit_code == 0
    for ran in [first] + (second else []) {
      for line in ran.stdout.lines() {
        if line.strip_prefix("gained ") is some(link) { expect links.stdout.lines().has(link) }
      }
    }
  })
}

test "whenever the lock file is removed, a snapshot that fails doesn't spoil another's reports"
    with scenarios {
  set_time_limit(120s)
  with_loop(() => {
    changes_before_failure = each(0..4)
    (_, second) = interrupt_anywhere("checkpoint db", _ => {
      _ = remove_file("db/lock")
      other = start_command("checkpoint db")
      _ = other.wait_for_exit(1s)
      main_host().edit_disk(disk => { disk.failing_changes = [changes_before_failure] })
      other
    })

    if second is some(other) { expect other.wait_for_exit(5s) is not none }
    main_host().power_loss()
    expect run_command("verify db").exit_code == 0
  })
}

// Each file's name, and its bytes in hex.
type HexFiles = List<(Text, Text)>

fn with_files(files: HexFiles, scene: fn()) {
  with_tool(() => {
    for (name, hex) in files {
      write_file("db/{name}", codec.from_hex(hex) else panic("that isn't hex"))
    }

    scene()
  })
}

// The first build wrote these, for the same loop as `with_loop`'s, in three commits.
const first_build: HexFiles = [
  ("head", "834632d24465de1830031bf0f34c18ae6d5aa3"),
  (
    "log",
    "83766b20738dfc0282c35d2cc0a102610ab81503026061416483766b20738dfc0382c35d2cc0a102610ab81501036060",
  ),
  (
    "snapshot",
    "83bb1cd642bdbd430000014300010243000102b2ef0bc883bb1cd642bdbd420101420001420102ab37c3a683bb1cd642bdbd410241004102eba78d8184d24424736a9759c901a202610ab815010002016341614162416343172b3cf4bfeec83c00000000000000",
  ),
]

test "a database from the first build can be read and changed" with scenarios {
  with_files(first_build, () => {
    expect run_command("route db a d") == printed(["a -> b -> c -> d"])
    expect run_command("remove db a b").exit_code == 0
    expect run_command("status db") == printed(["commit 4: sites 4, links 3, pairs 6"])
    expect run_command("checkpoint db") == CommandResult {}
    expect run_command("from db b") == printed(["c", "d"])

    // Only the commits that were still in its log can be reported.
    expect run_command("report db 1") == refused(2, "the report of commit 1 is no longer kept")
    expect run_command("report db 2")
      == printed(["gained a d", "gained b d", "gained c d", "commit 2: links +1 -0, pairs +3 -0"])
    expect run_command("verify db").exit_code == 0
  })
}

// The last build without `report` wrote these. It added a to b, saved a snapshot, added b to c and
// removed a to b.
const before_reports: HexFiles = [
  ("head", "844632d244aecb65de1860031f39cec3cf2c2176141b7fff2be70799b787"),
  (
    "log",
    "fffefdfc0100000000000000a757ea2bc25df7dba3c42d4e83766b20738dfc0282c35d2cc0a102610ab815020160614163fffefdfc0200000000000000f0a785a24698742ec91bacbe83766b20738dfc0382c35d2cc060a102610ab815010060fffefdfc030000000000000039cec3cf2c217614e1a9e690",
  ),
  (
    "snapshot",
    "83bb1cd642bdbd420000420001420001c70d0e8783bb1cd642bdbd410141004101ebe4eeda85d24424736a9759c9aecb01a102610ab815010062416141624214251fa757ea2bc25df7dbc2c61f632500000000000000",
  ),
]

test "a database from before `report` opens, and keeps the commits that are in its log"
    with scenarios {
  with_files(before_reports, () => {
    for command in ["verify db", "add db c a", "rebuild db", "add db a b", "verify db"] {
      expect run_command(command).exit_code == 0
      expect run_command("report db 1") == refused(2, "the report of commit 1 is no longer kept")
      expect run_command("report db 3")
        == printed(["lost a b", "lost a c", "commit 3: links +0 -1, pairs +0 -2"])
    }
  })
}

// The last build without rules wrote these. It added a to b and b to c, saved a snapshot, and added
// c to d.
const before_rules: HexFiles = [
  ("head", "844632d244aecb65de1831031fad5dafbbcc26b6161b0857ec386c61f4c1"),
  (
    "log",
    "fffefdfc0200000000000000f0a785a24698742ec91bacbe83766b20738dfc0382c35d2cc0a102610ab815030260614164fffefdfc0300000000000000ad5dafbbcc26b616f2fd1d75",
  ),
  (
    "snapshot",
    "83bb1cd642bdbd430000014300010243000102b2ef0bc883bb1cd642bdbd420101420001420102ab37c3a683bb1cd642bdbd410241004102eba78d8186d24424736a9759c9aecb0fdd02a202610ab815010002016341614162416343172b3c1ff0a785a24698742ea1051a1ef46187ab45e4fcfac020cd001b95e0d89402181b70a1b0143c00000000000000",
  ),
  ("history-a", "8163eca202c35d2cc0a102610ab815010060a102610ab815020160"),
]

test "a database from before rules opens, and can be given some" with scenarios {
  with_files(before_rules, () => {
    expect run_command("rules db") == CommandResult {}
    for command in ["require db a d", "checkpoint db", "verify db"] {
      expect run_command(command).exit_code == 0
      expect try_and_run("remove b c; commit") == would_break(["require a d"])
      expect try_and_run("report 1")
        == printed(["gained a b", "commit 1: links +1 -0, pairs +1 -0"])
    }
  })
}

// The last build without `rename` wrote these. It added and required a to b, saved a snapshot, and
// then added b to c and forbade a to c, by force.
const before_renames: HexFiles = [
  ("head", "844632d244aecb65de1846021f60a9734e22dfaf871b888e1947977db0cf"),
  (
    "log",
    "fffefdfc0100000000000000cd5a6cc5e18664eb2cc310f383766b20738dfc02832f27c35d2cc082c35d2cc0a103610ab815503b0200c0a50260a102610ab815020160614163fffefdfc020000000000000060a9734e22dfaf87ad51cb90",
  ),
  (
    "snapshot",
    "83bb1cd642bdbd420000420001420001c70d0e8783bb1cd642bdbd410141004101ebe4eeda872f27d24424736a9759c9aecb0fdda103610ab815503b0100c0314501a102610ab815010062416141624214251fcd5a6cc5e18664eba1051a1ef46187ab45e4fcfac020cd001b11164a5d011827a2db24582500000000000000",
  ),
  ("history-a", "8163eca1032f27c35d2cc082c35d2cc0a103610ab815503b0100c0314560a102610ab815010060"),
]

test "a database from before `rename` opens, and its sites can be renamed" with scenarios {
  with_files(before_renames, () => {
    expect run_command("links db") == printed(["a b", "b c"])
    for command in ["rename db a z", "checkpoint db", "verify db"] {
      expect run_command(command).exit_code == 0
      expect try_and_run("rules") == printed(["require z b", "forbid z c broken"])
      expect try_and_run("report 1")
        == printed(["gained a b", "commit 1: links +1 -0, pairs +1 -0, rules +1 -0"])
    }
  })
}

type Verb = require | forbid | release

// The last three end the running script, which first commits.
type Step =
  | add(SiteName, SiteName)
  | remove(SiteName, SiteName)
  | rule(Verb, SiteName, SiteName)
  | rename(SiteName, SiteName)
  | force
  | commit
  | rollback
  | restart
  | checkpoint
  | rebuild

// Takes the steps in both the program and the model, and compares all that's printed.
fn compare_steps(edit model: Model, steps: [Step]) {
  var script = "", reports = List<Text>()
  for step in steps + [:restart] {
    match step {
      :add(from, to) => {
        script.add("add {from.text} {to.text};")
        model.add(from.text, to.text)
      }
      :remove(from, to) => {
        script.add("remove {from.text} {to.text};")
        model.remove(from.text, to.text)
        if unknown_site(model, from, to) is some(mistake) {
          compare_mistake(replace(edit script, ""), replace(edit reports, []), mistake)
          model.rollback()
        }
      }
      :rule(verb, from, to) => {
        script.add("{verb.name} {from.text} {to.text};")
        model.edit_rule(verb.name, from.text, to.text)
        if (unknown_site(model, from, to) else same_site(model, from, to)) is some(mistake) {
          compare_mistake(replace(edit script, ""), replace(edit reports, []), mistake)
          model.rollback()
        }
      }
      :rename(from, to) => {
        script.add("rename {from.text} {to.text};")
        if model.rename_mistake(from.text, to.text) is some(mistake) {
          compare_mistake(replace(edit script, ""), replace(edit reports, []), mistake)
          model.rollback()
        } else {
          reports.append(model.rename(from.text, to.text))
        }
      }
      :rollback => {
        script.add("rollback;")
        model.rollback()
      }
      :force => {
        script.add("commit force;")
        reports.append(model.commit())
      }
      :commit | :restart | :checkpoint | :rebuild => {
        script.add("commit;")
        refusal = model.refusal()
        if refusal.is_empty() {
          reports.append(model.commit())
        } else {
          compare_refusal(replace(edit script, ""), replace(edit reports, []) + refusal)
          model.rollback()
        }
      }
    }

    if step is :restart | :checkpoint | :rebuild {
      compare_script(model, replace(edit script, ""), replace(edit reports, []))
    }

    if step is :checkpoint { expect run_command("checkpoint db") == CommandResult {} }
    if step is :rebuild { expect run_command("rebuild db") == CommandResult {} }
  }

  compare_commands(model)
}

fn unknown_site(model: Model, from: SiteName, to: SiteName) -> Text? {
  unknown = try [from, to].first_where(site => not model.knows(site.text))
  "there's no site named {unknown.text}"
}

fn same_site(model: Model, from: SiteName, to: SiteName) -> Text? {
  name = model.today(from.text)
  if name != model.today(to.text) { return none }
  "a rule needs two different sites, but both are {name}"
}

// The script ends with an edit that has this mistake, so no commit after that takes place.
fn compare_mistake(script: Str, expected: [Text], mistake: Str) {
  ran = try_and_run("{script} commit")
  expect ran.exit_code == 2 and without_doubts(ran.stdout) == expected
  expect ran.stderr.ends_with("line {script.count(";")}: {mistake}\n")
}

// The script ends with a commit that's refused, so no line after that is carried out.
fn compare_refusal(script: Str, expected: [Text]) {
  ran = try_and_run("{script} status; commit force")
  expect ran.exit_code == 5 and without_doubts(ran.stdout) == expected
}

// Runs the script with every question at its end, where the pairs in memory answer them.
fn compare_script(model: Model, take script: Text, take expected: List<Text>) {
  for question in model.questions() {
    script.add("{question.verb} {question.operand};")
    expected.extend(question.answer)
  }

  ends = model.sites.keys().flat_map(from => model.sites.map(to => (from, to)))
  for (from, to) in ends { script.add("route {from} {to};") }

  ran = try_and_run(script)
  lines = without_doubts(ran.stdout)
  expect ran.exit_code == 0 and lines.first_items(expected.size) == expected
  expect lines.size == expected.size + ends.size
  for at, (from, to) in ends {
    expect model.allows_route(from, to, lines[expected.size + at])
  }
}

// Asks every question as a command of its own, which the files answer.
fn compare_commands(model: Model) {
  for question in model.questions() {
    answer = printed(question.answer.map(line => line[..]))
    expect run_command("{question.verb} db {question.operand}")
      == CommandResult { ..answer, exit_code: question.exit_code }
  }

  for from in model.sites {
    for to in model.sites {
      ran = run_command("route db {from} {to}")
      expect model.allows_route(from, to, ran.stdout.trim_suffix("\n"))
      expect ran.exit_code == Int(ran.stdout == "no route\n")
    }
  }

  for site in SiteName.all.filter(site => not model.knows(site.text)) {
    expect run_command("from db {site.text}") == refused(2, "there's no site named {site.text}")
  }
}

test "after any steps, every report and every answer is the model's" (steps: List<Step>)
    with scenarios {
  set_time_limit(120s)
  with_tool(() => {
    var model = Model {}
    compare_steps(edit model, steps)
  })
}

// Drawn steps seldom remove a link that exists. These do, so loops form and break all the time.
test "in a long run, every report and every answer is the model's" with scenarios {
  set_time_limit(120s)
  with_tool(() => {
    has_rules = each(false, true)
    var rng = random.new(1), model = Model {}, links = List<(SiteName, SiteName)>()
    for _ in 0..30 {
      var steps = List<Step>()
      for _ in 0..30 {
        if rng.below(3) == 0 {
          usual: Step = if has_rules and rng.below(2) == 0 { :force } else { :commit }
          others: List<Step> = [:rollback, :restart, :checkpoint, :rebuild]
          steps.push(others.get(rng.below(20)) else usual)
        } else if has_rules and rng.below(3) == 0 {
          from = rng.below(6)
          to = (from + 1 + rng.below(5)) % 6
          steps.push(:rule(Verb.all[rng.below(3)], SiteName.all[from], SiteName.all[to]))
        } else if rng.below(16) < links.size {
          (from, to) = links.swap_remove(rng.below(links.size))
          steps.push(:remove(from, to))
        } else {
          link = (SiteName.all[rng.below(6)], SiteName.all[rng.below(6)])
          links.push(link)
          steps.push(:add(link.0, link.1))
        }
      }

      compare_steps(edit model, steps)
    }

    expect model.commit_number > 100
  })
}

// Drawn steps seldom rename a site with success. Here four sites share the six names.
test "among many renames, every report and every answer is the model's" with scenarios {
  set_time_limit(120s)
  with_tool(() => {
    var rng = random.new(1), model = Model {}
    compare_steps(edit model, [
      :add(:hub, :dc2),
      :commit,
      :rename(:hub, :dc1),
      :rename(:dc2, :zurich),
    ])
    for _ in 0..10 {
      var steps = List<Step>()
      for _ in 0..30 {
        from = SiteName.all[rng.below(6)]
        to = SiteName.all[rng.below(6)]
        own = SiteName.all.filter(name => model.today(name.text) == model.today(from.text))
        choices: List<List<Step>> = [
          [:add(from, to)],
          [:remove(from, to)],
          [:remove(to, from), :commit],
          [:rule(Verb.all[rng.below(3)], from, to)],
          [:force, :rename(from, own[rng.below(own.size)])],
          [:force, :rename(from, own[rng.below(own.size)])],
          [:rename(from, to)],
          [if rng.below(2) == 0 { :checkpoint } else { :rebuild }],
        ]

        steps.extend(choices[rng.below(choices.size)])
      }

      compare_steps(edit model, steps)
    }

    expect model.reports.count(report => report[0].starts_with("renamed ")) > 15
  })
}

data Access { mode: Int, group: Int }

fn access_to(name: Str) -> Access? {
  found = try main_host().run_function(() => file_details.metadata("db/{name}", true) catch _ {
    panic("couldn't look at the file")
  })

  Access { mode: found.mode, group: found.group }
}

fn set_access(name: Str, access: Access) {
  main_host().run_function(() => {
    file_details.chown("db/{name}", none, access.group) catch _ { panic("couldn't set the group") }
    file_details.chmod("db/{name}", access.mode) catch _ { panic("couldn't set the mode") }
  })
}

fn set_umask(mask: Int) {
  main_host().edit_disk(disk => { disk.default_umask = mask })
}

test "the first snapshot gets the database's permissions, whatever the umask" with scenarios {
  with_tool(() => {
    expect run_command("add db a b").exit_code == 0
    (mode, umask) = each((0o600, 0o022), (0o660, 0o077))
    for name in ["head", "log", "lock"] { set_access(name, Access { mode, group: 0 }) }
    set_umask(umask)
    expect run_command("checkpoint db") == CommandResult {}
    expect access_to("snapshot") == Access { mode, group: 0 }
  })
}

// Leaves out hidden files, which are the drafts that a kill can leave.
fn access_by_name() -> Map<Text, Access?> {
  names = every_file().keys().map(path => "{path.trim_prefix("db/")}")
  Map.of(names.filter(name => not name.starts_with(".")), name => (name, access_to(name)))
}

type Bits = Int where 0 <= it <= 0o77  // These are for the group and for others.
data Use { command: u8, head_bits: Bits, head_group: u8, umask: Bits }

test "whatever adds a file gives it the head's permissions, and changes no other's" (all: List<Use>)
    with scenarios {
  with_tool(() => {
    for use in all {
      head = Access { mode: 0o600 | use.head_bits, group: use.head_group }
      set_access("head", head)
      set_umask(use.umask)
      before = access_by_name()
      _ = run_command(every_use[Int(use.command) % every_use.size])
      for name, access in access_by_name() {
        expect access == if before.has(name) { before[name] } else { head }
      }
    }
  })
}

test "wherever a writer is killed, no file is left with the wrong permissions" with scenarios {
  set_time_limit(120s)
  with_tool(() => {
    team = Access { mode: 0o660, group: 7 }
    set_access("head", team)
    set_umask(0o077)

    // Among them, these add every file.
    commands: List<Text> = ["add db a b", "checkpoint db", "add db b c", "rebuild db"]
    victim = each(0..4)
    for at, command in commands {
      if at == victim { kill_anywhere(command, max_operations: 200) }
      expect run_command(command).exit_code == 0
      for _, access in access_by_name() { expect access == team }
    }

    expect every_file().size == access_by_name().size  // No draft is left.
  })
}

test "a user who may not set the head's group still gives new files its mode" with scenarios {
  with_machine(() => {
    main_host().edit_disk(disk => { disk.user = 5 })
    for command in ["init db", "add db a b"] { expect run_command(command).exit_code == 0 }
    main_host().edit_disk(disk => { disk.user = 0 })
    set_access("head", Access { mode: 0o664, group: 7 })
    main_host().edit_disk(disk => { disk.user = 5 })
    expect run_command("checkpoint db") == CommandResult {}
    expect access_to("snapshot") == Access { mode: 0o664, group: 0 }
  })
}

test "init follows the umask" with scenarios {
  with_machine(() => {
    set_umask(0o027)
    expect run_command("init db") == CommandResult {}
    expect access_to("head")?.mode == 0o640
  })
}
