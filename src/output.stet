// What the commands print. Every list is sorted by name.
import io
import ./changes { Change }
import ./database { Database }
import ./links { Links, Site }
import ./repair { Outcome }
import ./rules { Rule, Verdict }
import ./sites { Sites, by_name, name_of }
import ./view { View, outcome_of }

// A commit's report. One that's printed again doesn't show the work, since the counts of doubts and
// rebuilds depended on the routes of the time.
pub fn report(
  sites: Sites,
  number: Size,
  change: Change,
  outcomes: Map<Site, Outcome>,
  verdict: Verdict,
  shows_work: Bool,
) {
  // It prints any rename, the difference once, then the verdict, and then one line of counts.
  claim never uses Stdout except [renamed, difference, broken_and_cleared, line]
  claim before renamed(shown) { shown == change }
  claim before difference(named, listed) {
    renamed returned _ and identical(named, sites) and identical(listed, outcomes)
  }

  claim before broken_and_cleared(named, listed) {
    difference returned _ and identical(named, sites) and identical(listed, verdict)
  }

  claim before line(_) { difference returned _ and broken_and_cleared returned _ }
  claim if succeeds {
    renamed.calls.size == 1
      and difference.calls.size == 1
      and broken_and_cleared.calls.size == 1
      and line.calls.size == 1
  }

  renamed(change)
  difference(sites, outcomes)
  broken_and_cleared(sites, verdict)
  line(summary(number, change, outcomes) + if shows_work { work_done(outcomes) } else { "" })
}

fn renamed(change: Change) {
  claim if succeeds {
    io.printed()
      == if change.rename is some(rename) {
        "renamed ".bytes + rename.from.bytes + " " + rename.to.bytes + "\n"
      } else {
        ""
      }
  }

  if change.rename is some(rename) { io.write_stdout("renamed {rename.from} {rename.to}\n") }
}

fn summary(number: Size, change: Change, outcomes: Map<Site, Outcome>) -> Text {
  var gained = 0, lost = 0
  for _, outcome in outcomes {
    gained += outcome.gained.size
    lost += outcome.lost.size
  }

  counts =
    "commit {number}: links +{change.added.size} -{change.removed.size}, pairs +{gained} -{lost}"
  if change.rules.size() == 0 { return counts }
  "{counts}, rules +{change.rules.added.size} -{change.rules.removed.size}"
}

fn work_done(outcomes: Map<Site, Outcome>) -> Text {
  var doubted = 0, rebuilt = 0
  for _, outcome in outcomes {
    doubted += outcome.doubted
    rebuilt += Int(outcome.was_rebuilt)
  }

  ", pairs doubted {doubted}, sources rebuilt {rebuilt}"
}

fn difference(sites: Sites, outcomes: Map<Site, Outcome>) {
  claim if succeeds {
    io.printed()
      == pair_lines(sites, "gained ", outcomes.keys(), from => outcome_of(outcomes, from).gained)
        + pair_lines(sites, "lost ", outcomes.keys(), from => outcome_of(outcomes, from).lost)
  }

  sources = outcomes.keys()
  pairs(sites, "gained ", sources, from => outcomes[from].gained)
  pairs(sites, "lost ", sources, from => outcomes[from].lost)
}

spec fn pair_lines(
  sites: Sites,
  prefix: [u8],
  sources: [Site],
  targets_of: fn(Site) -> [Site],
) -> [u8] {
  by_name(sites, sources)
    .flat_map(from => site_lines(sites, prefix + name_of(sites, from) + " ", targets_of(from)))
}

spec fn site_lines(sites: Sites, prefix: [u8], list: [Site]) -> [u8] {
  by_name(sites, list).flat_map(site => prefix + name_of(sites, site) + "\n")
}

// Prints a line for each source and each of its targets.
fn pairs(sites: Sites, prefix: Str, sources: [Site], targets_of: fn(Site) -> List<Site>) {
  claim if succeeds {
    io.printed() == pair_lines(sites, prefix, sources, from => targets_of(from))
  }

  io.with_stdout(
    add => for from in sites.in_order(sources) {
      add(lines(sites, "{prefix}{sites.name(from)} ", targets_of(from)))
    }
  )
}

pub fn all_pairs(sites: Sites, view: View) {
  pairs(sites, "", sites.numbers(), from => view.targets(from))
}

pub fn links(sites: Sites, all: Links) {
  pairs(sites, "", sites.numbers(), from => all.outgoing[from].keys())
}

pub fn refusal(sites: Sites, broken: Set<Rule>) {
  claim if succeeds { io.printed() == listed_rules(sites, "would break ", broken) }

  io.write_stdout(rule_lines(sites, "would break ", broken))
}

fn broken_and_cleared(sites: Sites, verdict: Verdict) {
  claim if succeeds {
    io.printed()
      == listed_rules(sites, "broken ", verdict.broken)
        + listed_rules(sites, "cleared ", verdict.cleared)
  }

  io.write_stdout(
    rule_lines(sites, "broken ", verdict.broken) + rule_lines(sites, "cleared ", verdict.cleared)
  )
}

spec fn listed_rules(sites: Sites, prefix: [u8], all: Set<Rule>) -> [u8] {
  by_pair(sites, all.keys()).flat_map(rule => prefix + spelled(sites, rule) + "\n")
}

spec fn by_pair(sites: Sites, rules: [Rule]) -> [Rule] {
  rules.sorted_by(rule => (name_of(sites, rule.from), name_of(sites, rule.to)))
}

spec fn spelled(sites: Sites, rule: Rule) -> [u8] {
  verb: [u8] = if rule.kind is :require { "require " } else { "forbid " }
  verb + name_of(sites, rule.from) + " " + name_of(sites, rule.to)
}

fn rule_lines(sites: Sites, prefix: Str, all: Set<Rule>) -> Text {
  claim result == listed_rules(sites, prefix, all)

  var text = ""
  for rule in rules_in_order(sites, all) { text.add("{prefix}{rule_text(sites, rule)}\n") }
  text
}

pub fn rule_list(sites: Sites, all: Set<Rule>, broken: Set<Rule>) {
  claim if succeeds {
    io.printed() == by_pair(sites, all.keys()).flat_map(rule => marked(sites, rule, broken))
  }

  var text = ""
  for rule in rules_in_order(sites, all) { text.add(marked_line(sites, rule, broken)) }
  io.write_stdout(text)
}

spec fn marked(sites: Sites, rule: Rule, broken: Set<Rule>) -> [u8] {
  spelled(sites, rule) + if broken.has(rule) { " broken\n" } else { "\n" }
}

fn marked_line(sites: Sites, rule: Rule, broken: Set<Rule>) -> Text {
  claim result == marked(sites, rule, broken)

  rule_text(sites, rule) + if broken.has(rule) { " broken\n" } else { "\n" }
}

fn rules_in_order(sites: Sites, all: Set<Rule>) -> List<Rule> {
  require all.all(rule => rule.is_within(sites.count()))
  claim result == by_pair(sites, all.keys())

  sorted = all.keys().sorted_by(rule => (sites.name(rule.from), sites.name(rule.to)))
  proof stable_sorts_agree(
    sorted,
    by_pair(sites, all.keys()),
    all.keys(),
    (a, b) => (name_of(sites, a.from), name_of(sites, a.to))
      < (name_of(sites, b.from), name_of(sites, b.to)),
  )
  sorted
}

fn rule_text(sites: Sites, rule: Rule) -> Text {
  claim result == spelled(sites, rule)

  "{rule.kind.name} {sites.name(rule.from)} {sites.name(rule.to)}"
}

pub fn site_list(sites: Sites, list: [Site]) {
  claim if succeeds { io.printed() == site_lines(sites, "", list) }

  io.write_stdout(lines(sites, "", list))
}

fn lines(sites: Sites, prefix: Str, list: [Site]) -> Text {
  claim result == site_lines(sites, prefix, list)

  var text = ""
  for site in sites.in_order(list) { text.add("{prefix}{sites.name(site)}\n") }
  text
}

pub fn route(sites: Sites, found: List<Site>?) {
  claim if succeeds {
    io.printed()
      == if found is some(stops) {
        stops.map(site => name_of(sites, site)).join(" -> ") + "\n"
      } else {
        "no route\n"
      }
  }

  stops = found else return line("no route")
  line(stops.map(site => sites.name(site)).join(" -> "))
}

pub fn status(database: Database) {
  view = database.view
  line(
    "commit {database.commit_number}: sites {database.sites.count()}, "
      + "links {view.links.count}, pairs {view.pair_count}"
  )
}

pub fn line(text: Str) { io.write_stdout("{text}\n") }
