part of database

// This is one step of `plan`'s loop. New names leave the earlier links' numbers as they were.
proof fn one_more_edit(
  database: Database,
  draft: Draft,
  names_before: [Name],
  before: Change,
  names: [Name],
  change: Change,
  link: Link,
  from: Name,
  to: Name,
) {
  require has_only_edits(database, draft, names_before, before) and names_before.is_prefix_of(names)
  require is_named(names, link.from, from) and is_named(names, link.to, to)
  require draft.is_wanted.get((from, to)) == not database.has_link(from, to)
  require if database.has_link(from, to) {
    change.removed == before.removed + [link] and change.added == before.added
  } else {
    change.added == before.added + [link] and change.removed == before.removed
  }

  claim has_only_edits(database, draft, names, change)
  claim covers_edit(database, draft, names, change, from, to)
  claim every start: Name, end: Name {
    if covers_edit(database, draft, names_before, before, start, end) {
      covers_edit(database, draft, names, change, start, end)
    }
  }
}

// Once a draft's commit has been applied, the links are those that the draft asked for.
pub proof fn draft_takes_effect(before: Database, draft: Draft, change: Change, after: Database) {
  require is_net_effect(before, draft, after.sites.list(), change)
  require before.sites.list().is_prefix_of(after.sites.list())
  require is_applied(before.view.links, change, after.view.links)
  claim every from: Name, to: Name {
    after.has_link(from, to) == before.would_have(draft, from, to)
  }
}

// The names and the rules that are planned afterward leave the links' edits as they were.
proof fn more_names(
  database: Database,
  draft: Draft,
  names_before: [Name],
  before: Change,
  names: [Name],
  change: Change,
) {
  require is_net_effect(database, draft, names_before, before) and names_before.is_prefix_of(names)
  require change.added == before.added and change.removed == before.removed
  claim is_net_effect(database, draft, names, change)
}

// This is one step of `plan_rules`'s loop.
proof fn one_more_rule_edit(
  database: Database,
  draft: Draft,
  names_before: [Name],
  before: RuleChange,
  names: [Name],
  change: RuleChange,
  rule: Rule,
  from: Name,
  to: Name,
) {
  require has_only_rule_edits(database, draft, names_before, before)
    and names_before.is_prefix_of(names)
  require is_named(names, rule.from, from) and is_named(names, rule.to, to)
  require draft.is_rule_wanted.get((rule.kind, from, to))
    == not database.has_rule(rule.kind, from, to)
  require if database.has_rule(rule.kind, from, to) {
    change.removed == before.removed + [rule] and change.added == before.added
  } else {
    change.added == before.added + [rule] and change.removed == before.removed
  }

  claim has_only_rule_edits(database, draft, names, change)
  claim covers_rule_edit(database, draft, names, change, rule.kind, from, to)
  claim every kind: Kind, start: Name, end: Name {
    if covers_rule_edit(database, draft, names_before, before, kind, start, end) {
      covers_rule_edit(database, draft, names, change, kind, start, end)
    }
  }
}

// Once a draft's commit has been applied, the rules are those that the draft asked for.
pub proof fn rule_edits_take_effect(
  before: Database,
  draft: Draft,
  change: RuleChange,
  after: Database,
) {
  require is_net_rule_effect(before, draft, after.sites.list(), change)
  require before.sites.list().is_prefix_of(after.sites.list())
  require is_changed(before.rules, change, after.rules)
  claim is_real(change, before.rules)
  claim every kind: Kind, from: Name, to: Name {
    after.has_rule(kind, from, to) == before.would_have_rule(draft, kind, from, to)
  }

  prove every rule in change.removed + change.added {
    (before.has_rule(rule.kind, after.sites.list()[rule.from], after.sites.list()[rule.to]))
      == before.rules.has(rule)
  }
}

// A commit that leaves the links and the rules alone has no pair and no rule to report.
pub proof fn nothing_else_changes(
  before: Database,
  after: Database,
  outcomes: Map<Site, Outcome>,
  verdict: Verdict,
) {
  require is_same(before.view.links, after.view.links)
  require every rule: Rule { before.rules.has(rule) == after.rules.has(rule) }
  require is_report(outcomes, before.view.links, after.view.links)
  require is_verdict(verdict, before.rules, before.view.links, after.rules, after.view.links)
  claim is_report(outcomes, after.view.links, after.view.links)
  claim every rule: Rule {
    not verdict.broken.has(rule) and not verdict.cleared.has(rule)
  }

  prove every from: Site, to: Site {
    can_reach(before.view.links, from, to) == can_reach(after.view.links, from, to)
  }
}
