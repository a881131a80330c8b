part of database

// A commit that leaves the links and the rules alone has no pair and no rule to report.
pub proof fn nothing_else_changes(
  before: Database,
  after: Database,
  outcomes: Map<Site, Outcome>,
  verdict: Verdict,
) {
  require is_same(before.view.links, after.view.links)
  require every rule: Rule { before.rules.has(rule) == after.rules.has(rule) }
  require is_report(outcomes, before.view.links, after.view.links)
  require is_verdict(verdict, before.rules, before.view.links, after.rules, after.view.links)
  claim is_report(outcomes, after.view.links, after.view.links)
  claim every rule: Rule {
    not verdict.broken.has(rule) and not verdict.cleared.has(rule)
  }

  prove every from: Site, to: Site {
    can_reach(before.view.links, from, to) == can_reach(after.view.links, from, to)
  }
}
