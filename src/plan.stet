// Works out the commit that a draft or a rename asks for. Nothing is changed or saved here.
part proofs/plan

import ./changes { Change, Commit }
import ./database { Database }
import ./draft { Draft }
import ./links { Link, Site, is_applied }
import ./mistakes { Mistake }
import ./rules { Kind, Rule, RuleChange, is_changed, is_real }
import ./sites { Name, Rename }

// Returns the commit that has the draft's net effect, or none if it has no effect.
pub fn edits(database: Database, draft: Draft) -> Commit? {
  claim if result is some(commit) {
    commit.number == database.commit_number + 1
      and commit.change.rename is none
      and commit.change.edit_count() > 0
      and is_net_effect(database, draft, database.sites.list() + commit.new_sites, commit.change)
  }

  claim if result is some(commit) {
    is_net_rule_effect(
      database,
      draft,
      database.sites.list() + commit.new_sites,
      commit.change.rules,
    )
  }

  claim if result is none {
    every from: Name, to: Name {
      draft.would_have_link(database, from, to) == database.has_link_by_current_names(from, to)
    }
  }

  claim if result is none {
    every kind: Kind, from: Name, to: Name {
      draft.would_have_rule(database, kind, from, to)
        == database.has_rule_by_current_names(kind, from, to)
    }
  }

  var new_sites = Set<Name>()
  var change = link_edits(database, draft, edit new_sites)
  spec link_names = all_names(database, new_sites)
  spec link_change = change
  change.rules = rule_edits(database, draft, edit new_sites)
  proof more_names(database, draft, link_names, link_change, all_names(database, new_sites), change)
  if change.edit_count() == 0 { return none }
  Commit { number: database.commit_number + 1, new_sites: new_sites.keys(), change }
}

// These two add to `new_sites` each name that no site has yet.
fn link_edits(database: Database, draft: Draft, edit new_sites: Set<Name>) -> Change {
  claim result.rename is none
  claim is_net_effect(database, draft, all_names(database, new_sites), result)

  var change = Change {}
  for (from, to), is_wanted in draft.is_wanted {
    invariant has_only_edits(database, draft, all_names(database, new_sites), change)
    invariant every start: Name, end: Name {
      if not _rest.has((start, end)) {
        covers_edit(database, draft, all_names(database, new_sites), change, start, end)
      }
    }

    if is_wanted == database.has_link_by_current_names(from, to) { continue }
    spec names_before = all_names(database, new_sites)
    spec change_before = change
    link = Link {
      from: number_for(database, from, edit new_sites),
      to: number_for(database, to, edit new_sites),
    }

    if is_wanted { change.added.push(link) } else { change.removed.push(link) }
    proof one_more_edit(
      database,
      draft,
      names_before,
      change_before,
      all_names(database, new_sites),
      change,
      link,
      from,
      to,
    )
  }

  change
}

fn rule_edits(database: Database, draft: Draft, edit new_sites: Set<Name>) -> RuleChange {
  claim all_names(database, old new_sites).is_prefix_of(all_names(database, new_sites))
  claim is_net_rule_effect(database, draft, all_names(database, new_sites), result)

  var change = RuleChange {}
  for (kind, from, to), is_wanted in draft.is_rule_wanted {
    invariant all_names(database, old new_sites).is_prefix_of(all_names(database, new_sites))
    invariant has_only_rule_edits(database, draft, all_names(database, new_sites), change)
    invariant every other: Kind, start: Name, end: Name {
      if not _rest.has((other, start, end)) {
        covers_rule_edit(database, draft, all_names(database, new_sites), change, other, start, end)
      }
    }

    if is_wanted == database.has_rule_by_current_names(kind, from, to) { continue }
    spec names_before = all_names(database, new_sites)
    spec change_before = change
    rule = Rule {
      kind,
      from: number_for(database, from, edit new_sites),
      to: number_for(database, to, edit new_sites),
    }

    if is_wanted { change.added.push(rule) } else { change.removed.push(rule) }
    proof one_more_rule_edit(
      database,
      draft,
      names_before,
      change_before,
      all_names(database, new_sites),
      change,
      rule,
      from,
      to,
    )
  }

  change
}

fn number_for(database: Database, name: Name, edit new_sites: Set<Name>) -> Site {
  claim all_names(database, old new_sites).is_prefix_of(all_names(database, new_sites))
  claim is_named(all_names(database, new_sites), result, name)

  if database.sites.find_current(name) is some(site) { return site }
  if new_sites.position(name) is some(at) { return Site(database.sites.count() + at) }
  new_sites.add(name)
  Site(database.sites.count() + new_sites.size - 1)
}

// Returns the commit that gives the site this name, or none if that's its name already.
pub fn rename(database: Database, old_name: Name, new_name: Name) -> Commit? {
  site = database.sites.number(old_name)
  from = database.sites.current_name(old_name)
  if from == new_name { return none }
  if not database.sites.can_rename(site, new_name) {
    fail Mistake.name_taken(new_name, owner: database.sites.current_name(new_name))
  }

  change = Change { rename: Rename { site, from, to: new_name } }
  Commit { number: database.commit_number + 1, new_sites: [], change }
}

pub spec fn is_rename(database: Database, commit: Commit, old_name: Name, new_name: Name) -> Bool {
  commit.number == database.commit_number + 1
    and commit.new_sites.is_empty()
    and commit.change.edit_count() == 0
    and commit.change.rename is some(renamed)
    and database.sites.find(old_name) == renamed.site
    and is_named(database.sites.list(), renamed.site, renamed.from)
    and renamed.to == new_name
}

// Each site's name, at the number that it will have after the commit.
spec fn all_names(database: Database, new_sites: Set<Name>) -> [Name] {
  database.sites.list() + new_sites.keys()
}

// The change has a link for each edit that makes a difference, and no others. `names` says which
// name each of its numbers stands for.
pub spec fn is_net_effect(database: Database, draft: Draft, names: [Name], change: Change) -> Bool {
  has_only_edits(database, draft, names, change)
    and every from: Name, to: Name { covers_edit(database, draft, names, change, from, to) }
}

spec fn has_only_edits(database: Database, draft: Draft, names: [Name], change: Change) -> Bool {
  (every link in change.added {
    link.from < names.size
      and link.to < names.size
      and draft.is_wanted.get((names[link.from], names[link.to])) == true
      and not database.has_link_by_current_names(names[link.from], names[link.to])
  })
    and every link in change.removed {
      link.from < names.size
        and link.to < names.size
        and draft.is_wanted.get((names[link.from], names[link.to])) == false
        and database.has_link_by_current_names(names[link.from], names[link.to])
    }
}

spec fn covers_edit(
  database: Database,
  draft: Draft,
  names: [Name],
  change: Change,
  from: Name,
  to: Name,
) -> Bool {
  match draft.is_wanted.get((from, to)) {
    some(true) =>
      database.has_link_by_current_names(from, to) or lists(change.added, names, from, to)
    some(false) =>
      not database.has_link_by_current_names(from, to) or lists(change.removed, names, from, to)
    none => true
  }
}

spec fn lists(links: [Link], names: [Name], from: Name, to: Name) -> Bool {
  any link in links {
    is_named(names, link.from, from) and is_named(names, link.to, to)
  }
}

// These say the same of the rules.
pub spec fn is_net_rule_effect(
  database: Database,
  draft: Draft,
  names: [Name],
  change: RuleChange,
) -> Bool {
  has_only_rule_edits(database, draft, names, change) and every kind: Kind, from: Name, to: Name {
    covers_rule_edit(database, draft, names, change, kind, from, to)
  }
}

spec fn has_only_rule_edits(
  database: Database,
  draft: Draft,
  names: [Name],
  change: RuleChange,
) -> Bool {
  (every rule in change.added { is_rule_edit(database, draft, names, rule, true) })
    and every rule in change.removed { is_rule_edit(database, draft, names, rule, false) }
}

spec fn is_rule_edit(
  database: Database,
  draft: Draft,
  names: [Name],
  rule: Rule,
  is_wanted: Bool,
) -> Bool {
  rule.from < names.size
    and rule.to < names.size
    and draft.is_rule_wanted.get((rule.kind, names[rule.from], names[rule.to])) == is_wanted
    and database.has_rule_by_current_names(rule.kind, names[rule.from], names[rule.to]) != is_wanted
}

spec fn covers_rule_edit(
  database: Database,
  draft: Draft,
  names: [Name],
  change: RuleChange,
  kind: Kind,
  from: Name,
  to: Name,
) -> Bool {
  match draft.is_rule_wanted.get((kind, from, to)) {
    some(true) => database.has_rule_by_current_names(kind, from, to)
      or lists_rule(change.added, names, kind, from, to)
    some(false) => not database.has_rule_by_current_names(kind, from, to)
      or lists_rule(change.removed, names, kind, from, to)
    none => true
  }
}

spec fn lists_rule(rules: [Rule], names: [Name], kind: Kind, from: Name, to: Name) -> Bool {
  any rule in rules {
    rule.kind == kind and is_named(names, rule.from, from) and is_named(names, rule.to, to)
  }
}

spec fn is_named(names: [Name], site: Site, name: Name) -> Bool {
  site < names.size and names[site] == name
}
