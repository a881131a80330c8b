// The whole state in memory, and the commits that change it.
part proofs/database

import ./changes { Change, Commit }
import ./effort { Backlog }
import ./links { Link, Site, can_reach, is_applied, is_same }
import ./repair { Outcome }
import ./rules {
  Kind, Rule, RuleChange, Verdict, broken_in, is_changed, is_real, is_verdict, judge,
  judged_rightly,
}
import ./sites { Name, NameTaken, Rename, Sites }
import ./view { View, is_report, same_report }

pub type Database {
  pub readonly sites: Sites,
  pub readonly view: View,
  pub readonly rules: Set<Rule>,
  pub readonly commit_number: Size,
  backlog: Backlog,
}
  claim @sites.count() == @view.trees.size
  claim every rule in @rules { rule.is_within(@sites.count()) }

pub fn Database.new(
  take sites: Sites,
  take view: View,
  take rules: Set<Rule>,
  commit_number: Size,
) -> Database {
  require sites.count() == view.trees.size
  require rules.all(rule => rule.is_within(sites.count()))

  Database { backlog: Backlog(view.links), sites, view, rules, commit_number }
}

// The edits that haven't been committed. For each link or rule that they name, the last edit
// decides whether it's wanted. `named` has the sites that its additions named, even those that were
// undone. It has no site's earlier name, and nor may the names that are passed to the methods
// below.
pub data Draft {
  is_wanted: Map<(Name, Name), Bool> = Map(),
  is_rule_wanted: Map<(Kind, Name, Name), Bool> = Map(),
  named: Set<Name> = Set(),
}

pub fn Draft.has_edits(self) -> Bool { @is_wanted.size + @is_rule_wanted.size > 0 }

// Whether the link would exist if the draft were committed.
pub fn Database.would_have(self, draft: Draft, from: Name, to: Name) -> Bool {
  draft.is_wanted.get((from, to)) else @has_link(from, to)
}

pub fn Database.has_link(self, from: Name, to: Name) -> Bool {
  @sites.find_current(from) is some(start)
    and @sites.find_current(to) is some(end)
    and @view.links.has(start, end)
}

pub fn Database.would_have_rule(self, draft: Draft, kind: Kind, from: Name, to: Name) -> Bool {
  draft.is_rule_wanted.get((kind, from, to)) else @has_rule(kind, from, to)
}

pub fn Database.has_rule(self, kind: Kind, from: Name, to: Name) -> Bool {
  @sites.find_current(from) is some(start)
    and @sites.find_current(to) is some(end)
    and @rules.has(Rule { kind, from: start, to: end })
}

// Returns the commit that has the draft's net effect, or none if it has no effect.
pub fn Database.plan(self, draft: Draft) -> Commit? {
  claim if result is some(commit) {
    commit.number == @commit_number + 1
      and commit.change.rename is none
      and commit.change.edit_count() > 0
      and is_net_effect(self, draft, @sites.list() + commit.new_sites, commit.change)
  }

  claim if result is some(commit) {
    is_net_rule_effect(self, draft, @sites.list() + commit.new_sites, commit.change.rules)
  }

  claim if result is none {
    every from: Name, to: Name { @would_have(draft, from, to) == @has_link(from, to) }
  }

  claim if result is none {
    every kind: Kind, from: Name, to: Name {
      @would_have_rule(draft, kind, from, to) == @has_rule(kind, from, to)
    }
  }

  var new_sites = Set<Name>(), change = Change {}
  for (from, to), is_wanted in draft.is_wanted {
    invariant change.rename is none
    invariant has_only_edits(self, draft, @sites.list() + new_sites.keys(), change)
    invariant every start: Name, end: Name {
      if not _rest.has((start, end)) {
        covers_edit(self, draft, @sites.list() + new_sites.keys(), change, start, end)
      }
    }

    if is_wanted == @has_link(from, to) { continue }
    spec names_before = @sites.list() + new_sites.keys()
    spec change_before = change
    link = Link { from: @number_for(from, edit new_sites), to: @number_for(to, edit new_sites) }
    if is_wanted { change.added.push(link) } else { change.removed.push(link) }
    proof one_more_edit(
      self,
      draft,
      names_before,
      change_before,
      @sites.list() + new_sites.keys(),
      change,
      link,
      from,
      to,
    )
  }

  spec link_names = @sites.list() + new_sites.keys()
  spec link_change = change
  change.rules = @plan_rules(draft, edit new_sites)
  proof more_names(self, draft, link_names, link_change, @sites.list() + new_sites.keys(), change)
  if change.edit_count() == 0 { return none }
  Commit { number: @commit_number + 1, new_sites: new_sites.keys(), change }
}

fn Database.plan_rules(self, draft: Draft, edit new_sites: Set<Name>) -> RuleChange {
  claim (@sites.list() + (old new_sites).keys()).is_prefix_of(@sites.list() + new_sites.keys())
  claim is_net_rule_effect(self, draft, @sites.list() + new_sites.keys(), result)

  var change = RuleChange {}
  for (kind, from, to), is_wanted in draft.is_rule_wanted {
    invariant (@sites.list() + (old new_sites).keys()).is_prefix_of(
      @sites.list() + new_sites.keys()
    )
    invariant has_only_rule_edits(self, draft, @sites.list() + new_sites.keys(), change)
    invariant every other: Kind, start: Name, end: Name {
      if not _rest.has((other, start, end)) {
        covers_rule_edit(self, draft, @sites.list() + new_sites.keys(), change, other, start, end)
      }
    }

    if is_wanted == @has_rule(kind, from, to) { continue }
    spec names_before = @sites.list() + new_sites.keys()
    spec change_before = change
    rule = Rule {
      kind,
      from: @number_for(from, edit new_sites),
      to: @number_for(to, edit new_sites),
    }

    if is_wanted { change.added.push(rule) } else { change.removed.push(rule) }
    proof one_more_rule_edit(
      self,
      draft,
      names_before,
      change_before,
      @sites.list() + new_sites.keys(),
      change,
      rule,
      from,
      to,
    )
  }

  change
}

fn Database.number_for(self, name: Name, edit new_sites: Set<Name>) -> Site {
  claim (@sites.list() + (old new_sites).keys()).is_prefix_of(@sites.list() + new_sites.keys())
  claim is_named(@sites.list() + new_sites.keys(), result, name)

  if @sites.find_current(name) is some(site) { return site }
  if new_sites.position(name) is some(at) { return Site(@sites.count() + at) }
  new_sites.add(name)
  Site(@sites.count() + new_sites.size - 1)
}

// Returns the commit that gives the site this name, or none if that's its name already.
pub fn Database.plan_rename(self, old_name: Name, new_name: Name) -> Commit? {
  site = @sites.number(old_name)
  from = @sites.current_name(old_name)
  if from == new_name { return none }
  if not @sites.can_rename(site, new_name) {
    fail NameTaken { name: new_name, owner: @sites.current_name(new_name) }
  }

  change = Change { rename: Rename { site, from, to: new_name } }
  Commit { number: @commit_number + 1, new_sites: [], change }
}

pub spec fn Database.is_rename(self, commit: Commit, old_name: Name, new_name: Name) -> Bool {
  commit.number == @commit_number + 1
    and commit.new_sites.is_empty()
    and commit.change.edit_count() == 0
    and commit.change.rename is some(rename)
    and @sites.find(old_name) == rename.site
    and is_named(@sites.list(), rename.site, rename.from)
    and rename.to == new_name
}

// The change has a link for each edit that makes a difference, and no others. `names` says which
// name each of its numbers stands for.
pub spec fn is_net_effect(database: Database, draft: Draft, names: [Name], change: Change) -> Bool {
  has_only_edits(database, draft, names, change)
    and every from: Name, to: Name { covers_edit(database, draft, names, change, from, to) }
}

spec fn has_only_edits(database: Database, draft: Draft, names: [Name], change: Change) -> Bool {
  (every link in change.added {
    link.from < names.size
      and link.to < names.size
      and draft.is_wanted.get((names[link.from], names[link.to])) == true
      and not database.has_link(names[link.from], names[link.to])
  })
    and every link in change.removed {
      link.from < names.size
        and link.to < names.size
        and draft.is_wanted.get((names[link.from], names[link.to])) == false
        and database.has_link(names[link.from], names[link.to])
    }
}

spec fn covers_edit(
  database: Database,
  draft: Draft,
  names: [Name],
  change: Change,
  from: Name,
  to: Name,
) -> Bool {
  match draft.is_wanted.get((from, to)) {
    some(true) => database.has_link(from, to) or lists(change.added, names, from, to)
    some(false) => not database.has_link(from, to) or lists(change.removed, names, from, to)
    none => true
  }
}

spec fn lists(links: [Link], names: [Name], from: Name, to: Name) -> Bool {
  any link in links {
    is_named(names, link.from, from) and is_named(names, link.to, to)
  }
}

// These say the same of the rules.
pub spec fn is_net_rule_effect(
  database: Database,
  draft: Draft,
  names: [Name],
  change: RuleChange,
) -> Bool {
  has_only_rule_edits(database, draft, names, change) and every kind: Kind, from: Name, to: Name {
    covers_rule_edit(database, draft, names, change, kind, from, to)
  }
}

spec fn has_only_rule_edits(
  database: Database,
  draft: Draft,
  names: [Name],
  change: RuleChange,
) -> Bool {
  (every rule in change.added { is_rule_edit(database, draft, names, rule, true) })
    and every rule in change.removed { is_rule_edit(database, draft, names, rule, false) }
}

spec fn is_rule_edit(
  database: Database,
  draft: Draft,
  names: [Name],
  rule: Rule,
  is_wanted: Bool,
) -> Bool {
  rule.from < names.size
    and rule.to < names.size
    and draft.is_rule_wanted.get((rule.kind, names[rule.from], names[rule.to])) == is_wanted
    and database.has_rule(rule.kind, names[rule.from], names[rule.to]) != is_wanted
}

spec fn covers_rule_edit(
  database: Database,
  draft: Draft,
  names: [Name],
  change: RuleChange,
  kind: Kind,
  from: Name,
  to: Name,
) -> Bool {
  match draft.is_rule_wanted.get((kind, from, to)) {
    some(true) =>
      database.has_rule(kind, from, to) or lists_rule(change.added, names, kind, from, to)
    some(false) =>
      not database.has_rule(kind, from, to) or lists_rule(change.removed, names, kind, from, to)
    none => true
  }
}

spec fn lists_rule(rules: [Rule], names: [Name], kind: Kind, from: Name, to: Name) -> Bool {
  any rule in rules {
    rule.kind == kind and is_named(names, rule.from, from) and is_named(names, rule.to, to)
  }
}

spec fn is_named(names: [Name], site: Site, name: Name) -> Bool {
  site < names.size and names[site] == name
}

// Returns the outcome for each source that reached a changed link.
pub fn Database.apply(edit self, commit: Commit) -> Map<Site, Outcome> {
  require commit.number == @commit_number + 1
  require commit.change.rules.added.all(
    rule => rule.is_within(@sites.count() + commit.new_sites.size)
  )
  claim is_changed(old @rules, commit.change.rules, @rules)
  claim @commit_number == commit.number
  claim commit.has_named(old @sites, @sites)
  claim is_applied(old @view.links, commit.change, @view.links)
  claim is_report(result, old @view.links, @view.links)

  @commit_number = commit.number
  commit.apply_names(edit @sites)
  for at, _ in commit.new_sites {
    invariant @view.trees.size == old @view.trees.size + at
    invariant is_same(@view.links, old @view.links)

    @view.add_site()
  }

  spec grown = @view.links
  outcomes = @view.apply(commit.change)
  proof same_report(outcomes, grown, old @view.links, @view.links)
  commit.change.rules.apply_to(edit @rules)
  @backlog.add(commit, outcomes, @view)
  outcomes
}

// Recovery uses `apply`, since it has no use for the verdict.
pub fn Database.apply_and_judge(edit self, commit: Commit) -> (Map<Site, Outcome>, Verdict) {
  claim @commit_number == commit.number and commit.number == old @commit_number + 1
  claim commit.has_named(old @sites, @sites)
  claim is_applied(old @view.links, commit.change, @view.links)
  claim is_changed(old @rules, commit.change.rules, @rules)
  claim is_report(result.0, old @view.links, @view.links)
  claim if is_real(commit.change.rules, old @rules) {
    is_verdict(result.1, old @rules, old @view.links, @rules, @view.links)
  }

  change = commit.change.rules
  cleared = broken_in(@view, change.removed)
  outcomes = @apply(commit)
  broken = broken_in(@view, change.added)
  spec start = Verdict { broken, cleared }
  verdict = judge(@rules, change, outcomes, Verdict { broken, cleared })
  prove if is_real(change, old @rules) {
    is_verdict(verdict, old @rules, old @view.links, @rules, @view.links)
  } by {
    judged_rightly(
      start,
      verdict,
      change,
      outcomes,
      old @rules,
      old @view.links,
      @rules,
      @view.links,
    )
  }

  (outcomes, verdict)
}

pub fn Database.needs_checkpoint(edit self) -> Bool {
  @backlog.is_too_large(@sites, @view, @rules.size)
}

pub fn Database.note_checkpoint(edit self) { @backlog = Backlog(@view.links) }
