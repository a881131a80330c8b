// Compares all that the program prints with the slow model in ../model.tests.
import random
import server/scenarios { CommandResult, run_command }
import ../model { Model }
import ./helpers { SiteName, printed, refused, try_and_run, with_tool, without_doubts }

type Verb = require | forbid | release

// The last three end the running script, which first commits.
type Step =
  | add(SiteName, SiteName)
  | remove(SiteName, SiteName)
  | rule(Verb, SiteName, SiteName)
  | rename(SiteName, SiteName)
  | force
  | commit
  | rollback
  | restart
  | checkpoint
  | rebuild

fn unknown_site(model: Model, from: SiteName, to: SiteName) -> Text? {
  unknown = try [from, to].first_where(site => not model.knows(site.text))
  "there's no site named {unknown.text}"
}

fn same_site(model: Model, from: SiteName, to: SiteName) -> Text? {
  name = model.today(from.text)
  if name != model.today(to.text) { return none }
  "a rule needs two different sites, but both are {name}"
}

// The script ends with an edit that has this mistake, so no commit after that takes place.
fn compare_mistake(script: Str, expected: [Text], mistake: Str) {
  ran = try_and_run("{script} commit")
  expect ran.exit_code == 2 and without_doubts(ran.stdout) == expected
  expect ran.stderr.ends_with("line {script.count(";")}: {mistake}\n")
}

// The script ends with a commit that's refused, so no line after that is carried out.
fn compare_refusal(script: Str, expected: [Text]) {
  ran = try_and_run("{script} status; commit force")
  expect ran.exit_code == 5 and without_doubts(ran.stdout) == expected
}

// Runs the script with every question at its end, where the pairs in memory answer them.
fn compare_script(model: Model, take script: Text, take expected: List<Text>) {
  for question in model.questions() {
    script.add("{question.verb} {question.operand};")
    expected.extend(question.answer)
  }

  ends = model.sites.keys().flat_map(from => model.sites.map(to => (from, to)))
  for (from, to) in ends { script.add("route {from} {to};") }

  ran = try_and_run(script)
  lines = without_doubts(ran.stdout)
  expect ran.exit_code == 0 and lines.first_items(expected.size) == expected
  expect lines.size == expected.size + ends.size
  for at, (from, to) in ends {
    expect model.allows_route(from, to, lines[expected.size + at])
  }
}

// Asks every question as a command of its own, which the files answer.
fn compare_commands(model: Model) {
  for question in model.questions() {
    answer = printed(question.answer.map(line => line[..]))
    expect run_command("{question.verb} db {question.operand}")
      == CommandResult { ..answer, exit_code: question.exit_code }
  }

  for from in model.sites {
    for to in model.sites {
      ran = run_command("route db {from} {to}")
      expect model.allows_route(from, to, ran.stdout.trim_suffix("\n"))
      expect ran.exit_code == Int(ran.stdout == "no route\n")
    }
  }

  for site in SiteName.all.filter(site => not model.knows(site.text)) {
    expect run_command("from db {site.text}") == refused(2, "there's no site named {site.text}")
  }
}

// Takes the steps in both the program and the model, and compares all that's printed.
fn compare_steps(edit model: Model, steps: [Step]) {
  var script = "", reports = List<Text>()
  for step in steps + [:restart] {
    match step {
      :add(from, to) => {
        script.add("add {from.text} {to.text};")
        model.add(from.text, to.text)
      }
      :remove(from, to) => {
        script.add("remove {from.text} {to.text};")
        model.remove(from.text, to.text)
        if unknown_site(model, from, to) is some(mistake) {
          compare_mistake(replace(edit script, ""), replace(edit reports, []), mistake)
          model.rollback()
        }
      }
      :rule(verb, from, to) => {
        script.add("{verb.name} {from.text} {to.text};")
        model.edit_rule(verb.name, from.text, to.text)
        if (unknown_site(model, from, to) else same_site(model, from, to)) is some(mistake) {
          compare_mistake(replace(edit script, ""), replace(edit reports, []), mistake)
          model.rollback()
        }
      }
      :rename(from, to) => {
        script.add("rename {from.text} {to.text};")
        if model.rename_mistake(from.text, to.text) is some(mistake) {
          compare_mistake(replace(edit script, ""), replace(edit reports, []), mistake)
          model.rollback()
        } else {
          reports.append(model.rename(from.text, to.text))
        }
      }
      :rollback => {
        script.add("rollback;")
        model.rollback()
      }
      :force => {
        script.add("commit force;")
        reports.append(model.commit())
      }
      :commit | :restart | :checkpoint | :rebuild => {
        script.add("commit;")
        refusal = model.refusal()
        if refusal.is_empty() {
          reports.append(model.commit())
        } else {
          compare_refusal(replace(edit script, ""), replace(edit reports, []) + refusal)
          model.rollback()
        }
      }
    }

    if step is :restart | :checkpoint | :rebuild {
      compare_script(model, replace(edit script, ""), replace(edit reports, []))
    }

    if step is :checkpoint { expect run_command("checkpoint db") == CommandResult {} }
    if step is :rebuild { expect run_command("rebuild db") == CommandResult {} }
  }

  compare_commands(model)
}

test "after any steps, every report and every answer is the model's" (steps: List<Step>)
    with scenarios {
  set_time_limit(120s)
  with_tool(() => {
    var model = Model {}
    compare_steps(edit model, steps)
  })
}

// Drawn steps seldom remove a link that exists. These do, so loops form and break all the time.
test "in a long run, every report and every answer is the model's" with scenarios {
  set_time_limit(120s)
  with_tool(() => {
    has_rules = each(false, true)
    var rng = random.new(1), model = Model {}, links = List<(SiteName, SiteName)>()
    for _ in 0..30 {
      var steps = List<Step>()
      for _ in 0..30 {
        if rng.below(3) == 0 {
          usual: Step = if has_rules and rng.below(2) == 0 { :force } else { :commit }
          others: List<Step> = [:rollback, :restart, :checkpoint, :rebuild]
          steps.push(others.get(rng.below(20)) else usual)
        } else if has_rules and rng.below(3) == 0 {
          from = rng.below(6)
          to = (from + 1 + rng.below(5)) % 6
          steps.push(:rule(Verb.all[rng.below(3)], SiteName.all[from], SiteName.all[to]))
        } else if rng.below(16) < links.size {
          (from, to) = links.swap_remove(rng.below(links.size))
          steps.push(:remove(from, to))
        } else {
          link = (SiteName.all[rng.below(6)], SiteName.all[rng.below(6)])
          links.push(link)
          steps.push(:add(link.0, link.1))
        }
      }

      compare_steps(edit model, steps)
    }

    expect model.commit_number > 100
  })
}

// Drawn steps seldom rename a site with success. Here four sites share the six names.
test "among many renames, every report and every answer is the model's" with scenarios {
  set_time_limit(120s)
  with_tool(() => {
    var rng = random.new(1), model = Model {}
    compare_steps(edit model, [
      :add(:hub, :dc2),
      :commit,
      :rename(:hub, :dc1),
      :rename(:dc2, :zurich),
    ])
    for _ in 0..10 {
      var steps = List<Step>()
      for _ in 0..30 {
        from = SiteName.all[rng.below(6)]
        to = SiteName.all[rng.below(6)]
        own = SiteName.all.filter(name => model.today(name.text) == model.today(from.text))
        choices: List<List<Step>> = [
          [:add(from, to)],
          [:remove(from, to)],
          [:remove(to, from), :commit],
          [:rule(Verb.all[rng.below(3)], from, to)],
          [:force, :rename(from, own[rng.below(own.size)])],
          [:force, :rename(from, own[rng.below(own.size)])],
          [:rename(from, to)],
          [if rng.below(2) == 0 { :checkpoint } else { :rebuild }],
        ]

        steps.extend(choices[rng.below(choices.size)])
      }

      compare_steps(edit model, steps)
    }

    expect model.reports.count(report => report[0].starts_with("renamed ")) > 15
  })
}
