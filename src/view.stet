// The maintained view: the links, and every reachable pair with a supporting route.
part proofs/view

import ./changes { Change, has_origins }
import ./links { Links, Site, can_reach, has_no_repeats, is_applied, is_cut_off, is_route, is_same }
import ./repair { Outcome, is_difference }
import ./tree { Tree, has_what_is_reachable, is_exact }

pub type View {
  pub readonly links: Links,
  pub readonly trees: List<Tree>,
  pub readonly pair_count: Int,
}
  claim @trees.size == @links.site_count()
  claim every source, tree in @trees { tree.source == source and is_exact(tree, @links) }
  claim @pair_count == @trees.sum(tree => tree.supports.size - 1)

// Derives every pair afresh.
pub fn View.new(take links: Links = Links()) -> View {
  claim identical(result.links, old links)

  trees = List.filled_by(links.site_count(), source => Tree.build(links, Site(source)))
  View { pair_count: trees.sum(tree => tree.pair_count()), links, trees }
}

// Takes back stored pairs, unless they differ from what the links give.
pub fn View.restore(take links: Links, take trees: List<Tree>) -> View? {
  claim if result is some(view) {
    identical(view.links, old links) and identical(view.trees, old trees)
  }

  if trees.size != links.site_count() { return none }
  for source, tree in trees {
    if tree.source != source or not tree.matches(links) { return none }
  }

  View { pair_count: trees.sum(tree => tree.pair_count()), links, trees }
}

pub fn View.add_site(edit self) {
  claim @trees.size == old @trees.size + 1
  claim every from: Site, to: Site { @links.has(from, to) == (old @links).has(from, to) }

  site = @links.add_site()
  @trees.push(Tree.build(@links, site))
  @pair_count += @trees[site].pair_count()
}

// Returns the outcome for each source that reached a changed link. No other source is visited.
pub fn View.apply(edit self, change: Change) -> Map<Site, Outcome> {
  claim is_applied(old @links, change, @links) and @trees.size == old @trees.size

  // The report is the difference between what had a route before and what has one now.
  claim is_report(result, old @links, @links)

  spec was = self
  origins = change.origins()
  affected = @links.upstream_of(origins)
  @links.apply(change)
  prove every i in 0..@trees.size {
    if not affected.has(Site(i)) {
      is_exact(@trees[i], @links) and is_reported(Outcome {}, Site(i), was.links, @links)
    }
  } by {
    is_unaffected(@trees[i], was.links, change, @links, affected)
  }

  var outcomes = Map<Site, Outcome>()
  for source in affected {
    invariant @trees.size == was.trees.size
    invariant @pair_count == @trees.sum(tree => tree.supports.size - 1)
    invariant every site: Site {
      outcomes.has(site) == (affected.has(site) and not _rest.has(site))
    }

    invariant every i in 0..@trees.size {
      if outcomes.get(Site(i)) is some(done) {
        @trees[i].source == i
          and is_exact(@trees[i], @links)
          and is_reported(done, Site(i), was.links, @links)
      } else {
        identical(@trees[i], was.trees[i])
      }
    }

    @pair_count -= @trees[source].pair_count()
    outcome = repair.update(edit @trees[source], @links, change, origins, proof_only(was.links))
    @pair_count += @trees[source].pair_count()
    proof difference_is_reported(outcome, was.trees[source], was.links, @trees[source], @links)
    outcomes[source] = outcome
  }

  outcomes
}

// Does what `View.apply` would, with no stored pairs and just one tree at a time.
pub fn apply_to_links(change: Change, edit links: Links) -> Map<Site, Outcome> {
  claim is_applied(old links, change, links) and is_report(result, old links, links)
  claim links.site_count() == old links.site_count()

  before = copy links
  origins = change.origins()
  affected = before.upstream_of(origins)
  links.apply(change)

  var outcomes = Map<Site, Outcome>()
  for source in affected {
    invariant every site: Site {
      outcomes.has(site) == (affected.has(site) and not _rest.has(site))
    }

    invariant every site, done in outcomes {
      site < links.site_count() and is_reported(done, site, before, links)
    }

    var reached = Tree.build(before, source)
    spec was = reached
    outcome = repair.update(edit reached, links, change, origins, proof_only(before))
    proof difference_is_reported(outcome, was, before, reached, links)
    outcomes[source] = outcome
  }

  prove every source: Site {
    if source < links.site_count() and not affected.has(source) {
      is_reported(Outcome {}, source, before, links)
    }
  } by {
    reaches_the_same(source, before, change, links, affected)
  }

  outcomes
}

pub spec fn is_report(outcomes: Map<Site, Outcome>, before: Links, after: Links) -> Bool {
  every source: Site {
    if source < after.site_count() {
      is_reported(outcome_of(outcomes, source), source, before, after)
    } else {
      not outcomes.has(source)
    }
  }
}

pub spec fn outcome_of(outcomes: Map<Site, Outcome>, source: Site) -> Outcome {
  outcomes.get(source) else Outcome {}
}

spec fn is_reported(outcome: Outcome, from: Site, before: Links, after: Links) -> Bool {
  outcome.has_no_repeats() and every to: Site {
    outcome.gained.has(to) == (can_reach(after, from, to) and not can_reach(before, from, to))
      and outcome.lost.has(to) == (can_reach(before, from, to) and not can_reach(after, from, to))
  }
}

pub fn View.reaches(self, from: Site, to: Site) -> Bool {
  claim result == can_reach(@links, from, to)

  tree = @trees[from]
  proof has_what_is_reachable(tree, @links, to)
  tree.has(to)
}

pub fn View.route(self, from: Site, to: Site) -> List<Site>? {
  claim (result is not none) == can_reach(@links, from, to)
  claim if result is some(route) { is_route(@links, route, from, to) }

  @trees[from].route(to, proof_only(@links))
}

// The other sites that this one reaches.
pub fn View.targets(self, from: Site) -> List<Site> {
  claim has_no_repeats(result)
  claim every to: Site {
    result.has(to) == (to != from and can_reach(@links, from, to))
  }

  tree = @trees[from]
  prove every to: Site { tree.has(to) == can_reach(@links, from, to) } by {
    has_what_is_reachable(tree, @links, to)
  }

  tree.targets()
}

// The other sites that reach this one.
pub fn View.sources(self, to: Site) -> List<Site> {
  claim has_no_repeats(result)
  claim every from: Site {
    result.has(from) == (from != to and can_reach(@links, from, to))
  }

  var sources = List<Site>()
  for at, tree in @trees {
    invariant every from: Site {
      sources.has(from) == (from < at and from != to and can_reach(@links, from, to))
    }

    proof has_what_is_reachable(tree, @links, to)
    if tree.source != to and tree.has(to) { sources.push(tree.source) }
  }

  sources
}

// However a group of sites is linked among itself, a source outside it has none of them stored
// unless some link leads into the group.
pub proof fn cut_off_sites_are_unreachable(view: View, group: Set<Site>, from: Site, to: Site) {
  require from < view.trees.size and not group.has(from) and group.has(to)
  require is_cut_off(view.links, group)
  claim not view.trees[from].has(to)

  if view.trees[from].has(to) { stays_outside(view.trees[from], view.links, group, to) }
}
