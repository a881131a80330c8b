// The rules that guard pairs, and which of them are broken.
import ./links { Change, Links, Site }
import ./repair { Outcome }
import ./tree { Tree }
import ./view { View }

pub type Kind = require | forbid

pub data Rule { kind: Kind, from: Site, to: Site }

pub fn Rule.is_within(self, site_count: Int) -> Bool { max(@from, @to) < site_count }

fn Rule.is_broken_if(self, is_reachable: Bool) -> Bool { is_reachable == (@kind is :forbid) }

// What one commit does to the rules. To replace a rule, it removes one and adds the other.
pub data RuleChange { removed: List<Rule> = [], added: List<Rule> = [] }

pub fn RuleChange.size(self) -> Int { @removed.size + @added.size }

pub fn RuleChange.apply_to(self, edit rules: Set<Rule>) {
  for rule in @removed { rules.swap_remove(rule) }
  rules.extend(@added)
}

// Takes back the changes, given the latest first.
pub fn undo_rules(edit rules: Set<Rule>, changes: [Change]) {
  for change in changes {
    RuleChange { removed: change.rules.added, added: change.rules.removed }.apply_to(edit rules)
  }
}

// The rules that a commit leaves newly broken, and the broken ones that it mends or removes.
pub data Verdict { broken: Set<Rule>, cleared: Set<Rule> }

// `rules` already has the change, and `verdict` starts with the rules that were added or removed
// while broken. Any other rule breaks or clears only if its pair is gained or lost, so this goes
// through those pairs, and takes no longer with more rules.
pub fn judge(
  rules: Set<Rule>,
  change: RuleChange,
  outcomes: Map<Site, Outcome>,
  take verdict: Verdict,
) -> Verdict {
  added = Set.of(change.added)
  for from, outcome in outcomes {
    verdict.note(rules, added, from, outcome.gained, is_reachable: true)
    verdict.note(rules, added, from, outcome.lost, is_reachable: false)
  }

  verdict
}

// The targets have just become reachable, or just stopped being so.
fn Verdict.note(
  edit self,
  rules: Set<Rule>,
  added: Set<Rule>,
  from: Site,
  targets: [Site],
  is_reachable: Bool,
) {
  for to in targets {
    against = Rule { kind: if is_reachable { :forbid } else { :require }, from, to }
    if rules.has(against) { @broken.add(against) }
    met = Rule { kind: if is_reachable { :require } else { :forbid }, from, to }
    if rules.has(met) and not added.has(met) { @cleared.add(met) }
  }
}

pub fn broken_in(view: View, rules: [Rule]) -> Set<Rule> {
  var broken = Set<Rule>()
  for rule in rules {
    if rule.is_broken_if(view.reaches(rule.from, rule.to)) { broken.add(rule) }
  }

  broken
}

// Finds what `broken_in` would, with no stored pairs and one traversal for each source.
pub fn broken_over(links: Links, rules: [Rule]) -> Set<Rule> {
  var broken = Set<Rule>()
  for from, group in rules.group_by(rule => rule.from) {
    reached = Tree.build(links, from)
    for rule in group {
      if rule.is_broken_if(reached.has(rule.to)) { broken.add(rule) }
    }
  }

  broken
}
