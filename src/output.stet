// What the commands print. Every list is sorted by name.
import io
import ./database { Commit, Database }
import ./links { Change, Links, Site }
import ./repair { Outcome }
import ./rules { Rule, Verdict }
import ./sites { Sites, by_name, name_of }
import ./view { View, outcome_of }

pub fn commit(sites: Sites, made: Commit, outcomes: Map<Site, Outcome>, verdict: Verdict) {
  // It prints the difference once, then the verdict, and then one line of counts.
  claim never uses Stdout except [difference, broken_and_cleared, line]
  claim before difference(named, listed) { identical(named, sites) and identical(listed, outcomes) }
  claim before line(_) { difference returned _ }
  claim if succeeds { difference.calls.size == 1 and line.calls.size == 1 }

  difference(sites, outcomes)
  broken_and_cleared(sites, verdict)

  var doubted = 0, rebuilt = 0
  for _, outcome in outcomes {
    doubted += outcome.doubted
    rebuilt += Int(outcome.was_rebuilt)
  }

  line(
    summary(made.number, made.change, outcomes)
      + ", pairs doubted {doubted}, sources rebuilt {rebuilt}"
  )
}

// The counts of doubts and rebuilds are left out, since they depended on the routes of the time.
pub fn report(
  sites: Sites,
  number: Size,
  change: Change,
  outcomes: Map<Site, Outcome>,
  verdict: Verdict,
) {
  claim never uses Stdout except [difference, broken_and_cleared, line]
  claim before difference(named, listed) { identical(named, sites) and identical(listed, outcomes) }
  claim before line(_) { difference returned _ }
  claim if succeeds { difference.calls.size == 1 and line.calls.size == 1 }

  difference(sites, outcomes)
  broken_and_cleared(sites, verdict)
  line(summary(number, change, outcomes))
}

fn summary(number: Size, change: Change, outcomes: Map<Site, Outcome>) -> Text {
  var gained = 0, lost = 0
  for _, outcome in outcomes {
    gained += outcome.gained.size
    lost += outcome.lost.size
  }

  counts =
    "commit {number}: links +{change.added.size} -{change.removed.size}, pairs +{gained} -{lost}"
  if change.rules.size() == 0 { return counts }
  "{counts}, rules +{change.rules.added.size} -{change.rules.removed.size}"
}

fn difference(sites: Sites, outcomes: Map<Site, Outcome>) {
  claim if succeeds {
    io.printed()
      == pair_lines(sites, "gained ", outcomes.keys(), from => outcome_of(outcomes, from).gained)
        + pair_lines(sites, "lost ", outcomes.keys(), from => outcome_of(outcomes, from).lost)
  }

  sources = outcomes.keys()
  pairs(sites, "gained ", sources, from => outcomes[from].gained)
  pairs(sites, "lost ", sources, from => outcomes[from].lost)
}

spec fn pair_lines(
  sites: Sites,
  prefix: [u8],
  sources: [Site],
  targets_of: fn(Site) -> [Site],
) -> [u8] {
  by_name(sites, sources)
    .flat_map(from => site_lines(sites, prefix + name_of(sites, from) + " ", targets_of(from)))
}

spec fn site_lines(sites: Sites, prefix: [u8], list: [Site]) -> [u8] {
  by_name(sites, list).flat_map(site => prefix + name_of(sites, site) + "\n")
}

// Prints a line for each source and each of its targets.
fn pairs(sites: Sites, prefix: Str, sources: [Site], targets_of: fn(Site) -> List<Site>) {
  claim if succeeds {
    io.printed() == pair_lines(sites, prefix, sources, from => targets_of(from))
  }

  io.with_stdout(
    add => for from in sites.in_order(sources) {
      add(lines(sites, "{prefix}{sites.name(from)} ", targets_of(from)))
    }
  )
}

pub fn all_pairs(sites: Sites, view: View) {
  pairs(sites, "", sites.numbers(), from => view.targets(from))
}

pub fn links(sites: Sites, all: Links) {
  pairs(sites, "", sites.numbers(), from => all.outgoing[from].keys())
}

pub fn refusal(sites: Sites, broken: Set<Rule>) {
  io.write_stdout(rule_lines(sites, "would break ", broken))
}

fn broken_and_cleared(sites: Sites, verdict: Verdict) {
  io.write_stdout(
    rule_lines(sites, "broken ", verdict.broken) + rule_lines(sites, "cleared ", verdict.cleared)
  )
}

fn rule_lines(sites: Sites, prefix: Str, all: Set<Rule>) -> Text {
  var text = ""
  for rule in rules_in_order(sites, all) { text.add("{prefix}{rule_text(sites, rule)}\n") }
  text
}

pub fn rule_list(sites: Sites, all: Set<Rule>, broken: Set<Rule>) {
  var text = ""
  for rule in rules_in_order(sites, all) {
    text.add("{rule_text(sites, rule)}{if broken.has(rule) { " broken" } else { "" }}\n")
  }

  io.write_stdout(text)
}

fn rules_in_order(sites: Sites, all: Set<Rule>) -> List<Rule> {
  all.keys().sorted_by(rule => (sites.name(rule.from), sites.name(rule.to)))
}

fn rule_text(sites: Sites, rule: Rule) -> Text {
  "{rule.kind.name} {sites.name(rule.from)} {sites.name(rule.to)}"
}

pub fn site_list(sites: Sites, list: [Site]) {
  claim if succeeds { io.printed() == site_lines(sites, "", list) }

  io.write_stdout(lines(sites, "", list))
}

fn lines(sites: Sites, prefix: Str, list: [Site]) -> Text {
  claim result == site_lines(sites, prefix, list)

  var text = ""
  for site in sites.in_order(list) { text.add("{prefix}{sites.name(site)}\n") }
  text
}

pub fn route(sites: Sites, found: List<Site>?) {
  claim if succeeds {
    io.printed()
      == if found is some(stops) {
        stops.map(site => name_of(sites, site)).join(" -> ") + "\n"
      } else {
        "no route\n"
      }
  }

  stops = found else return line("no route")
  line(stops.map(site => sites.name(site)).join(" -> "))
}

pub fn status(database: Database) {
  view = database.view
  line(
    "commit {database.commit_number}: sites {database.sites.count()}, "
      + "links {view.links.list().size}, pairs {view.pair_count}"
  )
}

pub fn line(text: Str) { io.write_stdout("{text}\n") }
