part of plan

// This is one step of the loop in `link_edits`. New names leave the earlier links' numbers as they
// were.
proof fn one_more_edit(
  database: Database,
  draft: Draft,
  names_before: [Name],
  before: Change,
  names: [Name],
  change: Change,
  link: Link,
  from: Name,
  to: Name,
) {
  require has_only_edits(database, draft, names_before, before) and names_before.is_prefix_of(names)
  require is_named(names, link.from, from) and is_named(names, link.to, to)
  require draft.is_wanted.get((from, to)) == not database.has_link_by_current_names(from, to)
  require if database.has_link_by_current_names(from, to) {
    change.removed == before.removed + [link] and change.added == before.added
  } else {
    change.added == before.added + [link] and change.removed == before.removed
  }

  claim has_only_edits(database, draft, names, change)
  claim covers_edit(database, draft, names, change, from, to)
  claim every start: Name, end: Name {
    if covers_edit(database, draft, names_before, before, start, end) {
      covers_edit(database, draft, names, change, start, end)
    }
  }
}

// Once a draft's commit has been applied, the links are those that the draft asked for.
pub proof fn draft_takes_effect(before: Database, draft: Draft, change: Change, after: Database) {
  require is_net_effect(before, draft, after.sites.list(), change)
  require before.sites.list().is_prefix_of(after.sites.list())
  require is_applied(before.view.links, change, after.view.links)
  claim every from: Name, to: Name {
    after.has_link_by_current_names(from, to) == draft.would_have_link(before, from, to)
  }
}

// The names and the rules that are planned afterward leave the links' edits as they were.
proof fn more_names(
  database: Database,
  draft: Draft,
  names_before: [Name],
  before: Change,
  names: [Name],
  change: Change,
) {
  require is_net_effect(database, draft, names_before, before) and names_before.is_prefix_of(names)
  require change.added == before.added and change.removed == before.removed
  claim is_net_effect(database, draft, names, change)
}

// This is one step of the loop in `rule_edits`.
proof fn one_more_rule_edit(
  database: Database,
  draft: Draft,
  names_before: [Name],
  before: RuleChange,
  names: [Name],
  change: RuleChange,
  rule: Rule,
  from: Name,
  to: Name,
) {
  require has_only_rule_edits(database, draft, names_before, before)
    and names_before.is_prefix_of(names)
  require is_named(names, rule.from, from) and is_named(names, rule.to, to)
  require draft.is_rule_wanted.get((rule.kind, from, to))
    == not database.has_rule_by_current_names(rule.kind, from, to)
  require if database.has_rule_by_current_names(rule.kind, from, to) {
    change.removed == before.removed + [rule] and change.added == before.added
  } else {
    change.added == before.added + [rule] and change.removed == before.removed
  }

  claim has_only_rule_edits(database, draft, names, change)
  claim covers_rule_edit(database, draft, names, change, rule.kind, from, to)
  claim every kind: Kind, start: Name, end: Name {
    if covers_rule_edit(database, draft, names_before, before, kind, start, end) {
      covers_rule_edit(database, draft, names, change, kind, start, end)
    }
  }
}

// Once a draft's commit has been applied, the rules are those that the draft asked for.
pub proof fn rule_edits_take_effect(
  before: Database,
  draft: Draft,
  change: RuleChange,
  after: Database,
) {
  require is_net_rule_effect(before, draft, after.sites.list(), change)
  require before.sites.list().is_prefix_of(after.sites.list())
  require is_changed(before.rules, change, after.rules)
  claim is_real(change, before.rules)
  claim every kind: Kind, from: Name, to: Name {
    after.has_rule_by_current_names(kind, from, to) == draft.would_have_rule(before, kind, from, to)
  }

  prove every rule in change.removed + change.added {
    (before.has_rule_by_current_names(
      rule.kind,
      after.sites.list()[rule.from],
      after.sites.list()[rule.to],
    )) == before.rules.has(rule)
  }

  // The sites that were there keep their numbers, and the new ones have no rules yet.
  prove every name: Name {
    before.sites.find_current(name)
      == if after.sites.find_current(name) is some(site) and site < before.sites.count() {
        site
      } else {
        none
      }
  }
}
