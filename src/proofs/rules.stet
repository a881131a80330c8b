part of rules

// If `judge_pairs` starts with the broken rules that were added or removed, it ends with the
// verdict.
proof fn judged_rightly(
  start: Verdict,
  end: Verdict,
  change: RuleChange,
  outcomes: Map<Site, Outcome>,
  old_rules: Set<Rule>,
  old_links: Links,
  rules: Set<Rule>,
  links: Links,
) {
  require is_report(outcomes, old_links, links) and old_links.site_count() <= links.site_count()
  require are_broken(start.broken, change.added, links)
    and are_broken(start.cleared, change.removed, old_links)
  require every rule: Rule {
    is_judged(rule, start, end, rules, change, outcome_of(outcomes, rule.from))
  }

  require is_real(change, old_rules) and is_changed(old_rules, change, rules)
  claim is_verdict(end, old_rules, old_links, rules, links)

  // A site that doesn't exist has no links, before or after.
  prove every route: [Site], from: Site, to: Site {
    if from >= links.site_count() {
      is_route(old_links, route, from, to) == is_route(links, route, from, to)
    }
  }
}
