// The rules that guard pairs, and which of them are broken.
import ./links { Links, Site }
import ./tree { Tree }
import ./view { View }

pub type Kind = require | forbid

pub data Rule { kind: Kind, from: Site, to: Site }

pub fn Rule.is_within(self, site_count: Int) -> Bool { max(@from, @to) < site_count }

fn Rule.is_broken_if(self, is_reachable: Bool) -> Bool { is_reachable == (@kind is :forbid) }

// What one commit does to the rules. To replace a rule, it removes one and adds the other.
pub data RuleChange { removed: List<Rule> = [], added: List<Rule> = [] }

pub fn RuleChange.size(self) -> Int { @removed.size + @added.size }

pub fn RuleChange.apply_to(self, edit rules: Set<Rule>) {
  for rule in @removed { rules.swap_remove(rule) }
  rules.extend(@added)
}

pub fn broken_in(view: View, rules: [Rule]) -> Set<Rule> {
  var broken = Set<Rule>()
  for rule in rules {
    if rule.is_broken_if(view.reaches(rule.from, rule.to)) { broken.add(rule) }
  }

  broken
}

// Finds what `broken_in` would, with no stored pairs and one traversal for each source.
pub fn broken_over(links: Links, rules: [Rule]) -> Set<Rule> {
  var broken = Set<Rule>()
  for from, group in rules.group_by(rule => rule.from) {
    reached = Tree.build(links, from)
    for rule in group {
      if rule.is_broken_if(reached.has(rule.to)) { broken.add(rule) }
    }
  }

  broken
}
