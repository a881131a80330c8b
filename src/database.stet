// The whole state in memory, and how a commit is applied to it.
part proofs/database

import ./changes { Commit }
import ./effort { Backlog }
import ./links { Site, can_reach, is_applied, is_same }
import ./repair { Outcome }
import ./rules { Kind, Rule, Verdict, broken_in, is_changed, is_real, is_verdict, judge }
import ./sites { Name, Sites }
import ./view { View, is_report, same_report }

pub type Database {
  pub readonly sites: Sites,
  pub readonly view: View,
  pub readonly rules: Set<Rule>,
  pub readonly commit_number: Size,
  backlog: Backlog,
}
  claim @sites.count() == @view.trees.size
  claim every rule in @rules { rule.is_within(@sites.count()) }

pub fn Database.new(
  take sites: Sites,
  take view: View,
  take rules: Set<Rule>,
  commit_number: Size,
) -> Database {
  require sites.count() == view.trees.size
  require rules.all(rule => rule.is_within(sites.count()))

  Database { backlog: Backlog(), sites, view, rules, commit_number }
}

// These two don't know a site by its earlier names.
pub fn Database.has_link_by_current_names(self, from: Name, to: Name) -> Bool {
  @sites.find_current(from) is some(start)
    and @sites.find_current(to) is some(end)
    and @view.links.has(start, end)
}

pub fn Database.has_rule_by_current_names(self, kind: Kind, from: Name, to: Name) -> Bool {
  @sites.find_current(from) is some(start)
    and @sites.find_current(to) is some(end)
    and @rules.has(Rule { kind, from: start, to: end })
}

// Returns the outcome for each source that reached a changed link.
pub fn Database.apply(edit self, commit: Commit) -> Map<Site, Outcome> {
  require commit.number == @commit_number + 1
  require commit.change.rules.added.all(
    rule => rule.is_within(@sites.count() + commit.new_sites.size)
  )
  claim is_changed(old @rules, commit.change.rules, @rules)
  claim @commit_number == commit.number
  claim commit.has_named(old @sites, @sites)
  claim is_applied(old @view.links, commit.change, @view.links)
  claim is_report(result, old @view.links, @view.links)

  @commit_number = commit.number
  commit.apply_names(edit @sites)
  for at, _ in commit.new_sites {
    invariant @view.trees.size == old @view.trees.size + at
    invariant is_same(@view.links, old @view.links)

    @view.add_site()
  }

  spec grown = @view.links
  outcomes = @view.apply(commit.change)
  proof same_report(outcomes, grown, old @view.links, @view.links)
  commit.change.rules.apply_to(edit @rules)
  @backlog.add(commit, outcomes, @view)
  outcomes
}

// Recovery uses `apply`, since it has no use for the verdict.
pub fn Database.apply_and_judge(edit self, commit: Commit) -> (Map<Site, Outcome>, Verdict) {
  claim @commit_number == commit.number and commit.number == old @commit_number + 1
  claim commit.has_named(old @sites, @sites)
  claim is_applied(old @view.links, commit.change, @view.links)
  claim is_changed(old @rules, commit.change.rules, @rules)
  claim is_report(result.0, old @view.links, @view.links)
  claim if is_real(commit.change.rules, old @rules) {
    is_verdict(result.1, old @rules, old @view.links, @rules, @view.links)
  }

  change = commit.change.rules
  spec before = @view.links
  removed_broken = broken_in(@view, change.removed)
  outcomes = @apply(commit)
  added_broken = broken_in(@view, change.added)
  verdict = judge(
    @rules,
    change,
    outcomes,
    removed_broken,
    added_broken,
    proof_only(before),
    proof_only(@view.links),
  )
  (outcomes, verdict)
}

pub fn Database.needs_checkpoint(edit self) -> Bool {
  @backlog.is_too_large(@sites, @view, @rules.size)
}

pub fn Database.note_checkpoint(edit self) { @backlog = Backlog() }
