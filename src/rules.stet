// The rules that guard pairs, and which of them are broken.
part proofs/rules

import ./changes { Change }
import ./links { Links, Site, can_reach, is_route }
import ./repair { Outcome }
import ./tree { Tree, has_what_is_reachable }
import ./view { View, is_report, outcome_of }

pub type Kind = require | forbid

pub data Rule { kind: Kind, from: Site, to: Site }

pub fn Rule.is_within(self, site_count: Int) -> Bool { max(@from, @to) < site_count }

fn Rule.is_broken_if(self, is_reachable: Bool) -> Bool { is_reachable == (@kind is :forbid) }

// Whether the rule is one of these, and doesn't hold.
pub spec fn is_broken(rule: Rule, rules: [Rule], links: Links) -> Bool {
  rules.has(rule) and match rule.kind {
    :require => not can_reach(links, rule.from, rule.to)
    :forbid => can_reach(links, rule.from, rule.to)
  }
}

pub spec fn are_broken(broken: Set<Rule>, rules: [Rule], links: Links) -> Bool {
  every rule: Rule { broken.has(rule) == is_broken(rule, rules, links) }
}

// What one commit does to the rules. To replace a rule, it removes one and adds the other.
pub data RuleChange { removed: List<Rule> = [], added: List<Rule> = [] }

pub fn RuleChange.size(self) -> Int { @removed.size + @added.size }

pub fn RuleChange.apply_to(self, edit rules: Set<Rule>) {
  claim is_changed(old rules, self, rules)

  for at, rule in @removed {
    invariant every other: Rule {
      rules.has(other) == ((old rules).has(other) and not @removed[..at].has(other))
    }

    rules.swap_remove(rule)
  }

  rules.extend(@added)
}

pub spec fn is_changed(before: Set<Rule>, change: RuleChange, after: Set<Rule>) -> Bool {
  every rule: Rule {
    after.has(rule)
      == (change.added.has(rule) or (before.has(rule) and not change.removed.has(rule)))
  }
}

// The change removes only rules that are there, and adds only ones that aren't.
pub spec fn is_real(change: RuleChange, before: Set<Rule>) -> Bool {
  (every rule in change.removed { before.has(rule) })
    and every rule in change.added { not before.has(rule) }
}

// Takes back the changes, given the latest first.
pub fn undo_rules(edit rules: Set<Rule>, changes: [Change]) {
  claim are_undone(rules, changes, old rules)

  for change in changes {
    RuleChange { removed: change.rules.added, added: change.rules.removed }.apply_to(edit rules)
  }
}

// These two say for rules what `is_undone` and `leads_to` say for links.
pub spec fn are_undone(before: Set<Rule>, changes: [Change], now: Set<Rule>) -> Bool {
  every rule: Rule, existed: Bool {
    if leads_to(rule, existed, changes, now.has(rule)) { before.has(rule) == existed }
  }
}

spec fn leads_to(rule: Rule, existed: Bool, changes: [Change], exists: Bool) -> Bool {
  earliest = changes.last() else return existed == exists
  (can, cannot) = if existed {
    (earliest.rules.removed, earliest.rules.added)
  } else {
    (earliest.rules.added, earliest.rules.removed)
  }

  not cannot.has(rule)
    and leads_to(rule, existed != can.has(rule), changes[..changes.size - 1], exists)
}

// The rules that a commit leaves newly broken, and the broken ones that it mends or removes.
pub data Verdict { broken: Set<Rule>, cleared: Set<Rule> }

// The verdict is exactly the change in which rules are broken.
pub spec fn is_verdict(
  verdict: Verdict,
  old_rules: Set<Rule>,
  old_links: Links,
  rules: Set<Rule>,
  links: Links,
) -> Bool {
  every rule: Rule {
    was_broken = is_broken(rule, old_rules.keys(), old_links)
    is_now_broken = is_broken(rule, rules.keys(), links)
    verdict.broken.has(rule) == (is_now_broken and not was_broken)
      and verdict.cleared.has(rule) == (was_broken and not is_now_broken)
  }
}

// Whatever rules the change was really made to, if it left these, that's its verdict.
pub spec fn is_verdict_of(
  verdict: Verdict,
  change: RuleChange,
  old_links: Links,
  rules: Set<Rule>,
  links: Links,
) -> Bool {
  every old_rules: Set<Rule> {
    if is_real(change, old_rules) and is_changed(old_rules, change, rules) {
      is_verdict(verdict, old_rules, old_links, rules, links)
    }
  }
}

// Returns a commit's verdict. `rules` already has the change. The caller says which of the removed
// rules were broken before it and which of the added ones are broken now, since it knows whether
// there are stored pairs to look those up in.
pub fn judge(
  rules: Set<Rule>,
  change: RuleChange,
  outcomes: Map<Site, Outcome>,
  take removed_broken: Set<Rule>,
  take added_broken: Set<Rule>,
  old_links: ProofOnly<Links>,
  links: ProofOnly<Links>,
) -> Verdict {
  proved require is_report(outcomes, old_links, links)
  proved require old_links.site_count() <= links.site_count()
  proved require are_broken(removed_broken, change.removed, old_links)
  proved require are_broken(added_broken, change.added, links)
  claim is_verdict_of(result, change, old_links, rules, links)

  start = Verdict { broken: added_broken, cleared: removed_broken }
  spec started = start
  verdict = judge_pairs(rules, change, outcomes, start)
  prove every old_rules: Set<Rule> {
    if is_real(change, old_rules) and is_changed(old_rules, change, rules) {
      is_verdict(verdict, old_rules, old_links, rules, links)
    }
  } by {
    judged_rightly(started, verdict, change, outcomes, old_rules, old_links, rules, links)
  }

  verdict
}

// A rule that stays breaks or clears only if its pair is gained or lost. So this goes through those
// pairs, and takes no longer with more rules.
fn judge_pairs(
  rules: Set<Rule>,
  change: RuleChange,
  outcomes: Map<Site, Outcome>,
  take verdict: Verdict,
) -> Verdict {
  claim every rule: Rule {
    is_judged(rule, old verdict, result, rules, change, outcome_of(outcomes, rule.from))
  }

  added = Set.of(change.added)
  for from, outcome in outcomes {
    invariant every rule: Rule {
      is_judged(
        rule,
        old verdict,
        verdict,
        rules,
        change,
        if _rest.has(rule.from) { Outcome {} } else { outcome_of(outcomes, rule.from) },
      )
    }

    verdict.note(rules, added, from, outcome.gained, is_reachable: true)
    verdict.note(rules, added, from, outcome.lost, is_reachable: false)
  }

  verdict
}

spec fn is_judged(
  rule: Rule,
  start: Verdict,
  end: Verdict,
  rules: Set<Rule>,
  change: RuleChange,
  outcome: Outcome,
) -> Bool {
  (against, met) = if rule.kind is :forbid {
    (outcome.gained, outcome.lost)
  } else {
    (outcome.lost, outcome.gained)
  }

  end.broken.has(rule) == (start.broken.has(rule) or (rules.has(rule) and against.has(rule.to)))
    and end.cleared.has(rule)
      == (start.cleared.has(rule)
        or (rules.has(rule) and not change.added.has(rule) and met.has(rule.to)))
}

// The targets have just become reachable, or just stopped being so.
fn Verdict.note(
  edit self,
  rules: Set<Rule>,
  added: Set<Rule>,
  from: Site,
  targets: [Site],
  is_reachable: Bool,
) {
  claim is_noted(old self, self, rules, added, from, targets, is_reachable)

  for at, to in targets {
    invariant is_noted(old self, self, rules, added, from, targets[..at], is_reachable)

    against = Rule { kind: if is_reachable { :forbid } else { :require }, from, to }
    if rules.has(against) { @broken.add(against) }
    met = Rule { kind: if is_reachable { :require } else { :forbid }, from, to }
    if rules.has(met) and not added.has(met) { @cleared.add(met) }
  }
}

spec fn is_noted(
  start: Verdict,
  end: Verdict,
  rules: Set<Rule>,
  added: Set<Rule>,
  from: Site,
  targets: [Site],
  is_reachable: Bool,
) -> Bool {
  every rule: Rule {
    is_affected = rules.has(rule) and rule.from == from and targets.has(rule.to)
    is_against = rule.is_broken_if(is_reachable)
    end.broken.has(rule) == (start.broken.has(rule) or (is_affected and is_against))
      and end.cleared.has(rule)
        == (start.cleared.has(rule) or (is_affected and not is_against and not added.has(rule)))
  }
}

pub fn broken_in(view: View, rules: [Rule]) -> Set<Rule> {
  claim are_broken(result, rules, view.links)

  var broken = Set<Rule>()
  for rule in rules {
    if rule.is_broken_if(view.reaches(rule.from, rule.to)) { broken.add(rule) }
  }

  broken
}

// Finds what `broken_in` would, with no stored pairs and one traversal for each source.
pub fn broken_over(links: Links, rules: [Rule]) -> Set<Rule> {
  claim are_broken(result, rules, links)

  var broken = Set<Rule>()
  groups = rules.group_by(rule => rule.from)
  for from, group in groups {
    invariant every rule: Rule {
      broken.has(rule) == (not _rest.has(rule.from) and is_broken(rule, rules, links))
    }

    spec earlier = broken
    reached = Tree.build(links, from)
    for at, rule in group {
      invariant every other: Rule {
        broken.has(other) == (earlier.has(other) or is_broken(other, group[..at], links))
      }

      proof has_what_is_reachable(reached, links, rule.to)
      if rule.is_broken_if(reached.has(rule.to)) { broken.add(rule) }
    }
  }

  broken
}
