part of view

proof fn difference_is_reported(
  outcome: Outcome,
  was: Tree,
  before: Links,
  now: Tree,
  after: Links,
) {
  require is_exact(was, before) and is_exact(now, after) and was.source == now.source
  require is_difference(outcome, was, now) and outcome.has_no_repeats()
  claim is_reported(outcome, now.source, before, after)

  // The old tree had just what could be reached before.
  prove every to: Site { was.has(to) == can_reach(before, now.source, to) } by {
    has_what_is_reachable(was, before, to)
  }

  // The new one has just what can be reached now.
  prove every to: Site { now.has(to) == can_reach(after, now.source, to) } by {
    has_what_is_reachable(now, after, to)  // This is the same argument as above.
  }
}

proof fn stays_outside(tree: Tree, links: Links, group: Set<Site>, site: Site) {
  require is_exact(tree, links) and is_cut_off(links, group)
  require not group.has(tree.source) and tree.has(site)
  claim not group.has(site)
  decreases tree.supports[site].hops

  if site != tree.source { stays_outside(tree, links, group, tree.supports[site].via) }
}

// A source that isn't upstream of any changed link keeps its tree, and has nothing to report.
proof fn is_unaffected(
  tree: Tree,
  before: Links,
  change: Change,
  after: Links,
  upstream: Set<Site>,
) {
  require is_exact(tree, before) and is_applied(before, change, after)
  require has_origins(upstream, change) and is_cut_off(before, upstream)
  require not upstream.has(tree.source)
  claim is_exact(tree, after) and is_reported(Outcome {}, tree.source, before, after)

  prove every site: Site {
    if tree.has(site) { not upstream.has(site) }
  } by {
    stays_outside(tree, before, upstream, site)
  }

  difference_is_reported(Outcome {}, tree, before, tree, after)
}

// This says the same of a source that has no tree.
proof fn reaches_the_same(
  source: Site,
  before: Links,
  change: Change,
  after: Links,
  upstream: Set<Site>,
) {
  require is_applied(before, change, after)
  require has_origins(upstream, change) and is_cut_off(before, upstream)
  require not upstream.has(source)
  claim every to: Site {
    can_reach(before, source, to) == can_reach(after, source, to)
  }

  prove every route: [Site], to: Site {
    is_route(before, route, source, to) == is_route(after, route, source, to)
  } by {
    // By induction along the route, it never comes to a site whose links have changed.
    if is_route(before, route, source, to) or is_route(after, route, source, to) {
      prove every i in 0..route.size { not upstream.has(route[i]) }
    }
  }
}

// Sites that have no links make no difference to a report.
pub proof fn same_report(outcomes: Map<Site, Outcome>, before: Links, same: Links, after: Links) {
  require is_report(outcomes, before, after) and is_same(before, same)
  claim is_report(outcomes, same, after)

  prove every from: Site, to: Site { can_reach(before, from, to) == can_reach(same, from, to) }
}
