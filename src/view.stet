// The maintained view: the links, and every reachable pair with a supporting route.
import ./links { Change, Links, Site, can_reach, is_applied, is_route }
import ./repair { Outcome, is_difference }
import ./tree { Tree, has_what_is_reachable, is_exact }

pub type View { pub readonly links: Links = Links(), pub readonly trees: List<Tree> = [] }
  claim @trees.size == @links.site_count()
  claim every source, tree in @trees { tree.source == source and is_exact(tree, @links) }

// Derives every pair afresh.
pub fn View.new(take links: Links = Links()) -> View {
  claim identical(result.links, old links)

  trees = List.filled_by(links.site_count(), source => Tree.build(links, Site(source)))
  View { links, trees }
}

// Takes back stored pairs, unless they differ from what the links give.
pub fn View.restore(take links: Links, take trees: List<Tree>) -> View? {
  claim if result is some(view) {
    identical(view.links, old links) and identical(view.trees, old trees)
  }

  if trees.size != links.site_count() { return none }
  for source, tree in trees {
    if tree.source != source or not tree.matches(links) { return none }
  }

  View { links, trees }
}

pub fn View.pair_count(self) -> Int { @trees.sum(tree => tree.pair_count()) }

pub fn View.add_site(edit self) {
  claim @trees.size == old @trees.size + 1
  claim every from: Site, to: Site { @links.has(from, to) == (old @links).has(from, to) }

  site = @links.add_site()
  @trees.push(Tree.build(@links, site))
}

// Returns an outcome for each source.
pub fn View.apply(edit self, change: Change) -> List<Outcome> {
  claim is_applied(old @links, change, @links) and @trees.size == old @trees.size
  claim result.size == @trees.size

  // The report is the difference between what had a route before and what has one now.
  claim every source, outcome in result { is_reported(outcome, Site(source), old @links, @links) }

  spec was = self
  @links.apply(change)
  origins = change.origins()
  var outcomes = List<Outcome>()
  for source in 0..@trees.size {
    invariant @trees.size == was.trees.size and outcomes.size == source
    invariant every i in source..@trees.size { identical(@trees[i], was.trees[i]) }
    invariant every i in 0..source { @trees[i].source == i and is_exact(@trees[i], @links) }
    invariant every i in 0..source { is_reported(outcomes[i], Site(i), was.links, @links) }

    outcome = repair.update(edit @trees[source], @links, change, origins, proof_only(was.links))
    proof difference_is_reported(outcome, was.trees[source], was.links, @trees[source], @links)
    outcomes.push(outcome)
  }

  outcomes
}

pub spec fn is_reported(outcome: Outcome, from: Site, before: Links, after: Links) -> Bool {
  every to: Site {
    outcome.gained.has(to) == (can_reach(after, from, to) and not can_reach(before, from, to))
      and outcome.lost.has(to) == (can_reach(before, from, to) and not can_reach(after, from, to))
  }
}

proof fn difference_is_reported(
  outcome: Outcome,
  was: Tree,
  before: Links,
  now: Tree,
  after: Links,
) {
  require is_exact(was, before) and is_exact(now, after) and was.source == now.source
  require is_difference(outcome, was, now)
  claim is_reported(outcome, now.source, before, after)

  prove every to: Site { was.has(to) == can_reach(before, now.source, to) } by {
    has_what_is_reachable(was, before, to)
  }

  prove every to: Site { now.has(to) == can_reach(after, now.source, to) } by {
    has_what_is_reachable(now, after, to)
  }
}

pub fn View.route(self, from: Site, to: Site) -> List<Site>? {
  claim (result is not none) == can_reach(@links, from, to)
  claim if result is some(route) { is_route(@links, route, from, to) }

  @trees[from].route(to, proof_only(@links))
}

// The other sites that this one reaches.
pub fn View.targets(self, from: Site) -> List<Site> {
  claim every to: Site {
    result.has(to) == (to != from and can_reach(@links, from, to))
  }

  tree = @trees[from]
  prove every to: Site { tree.has(to) == can_reach(@links, from, to) } by {
    has_what_is_reachable(tree, @links, to)
  }

  tree.targets()
}

// The other sites that reach this one.
pub fn View.sources(self, to: Site) -> List<Site> {
  claim every from: Site {
    if from < @trees.size {
      result.has(from) == (from != to and can_reach(@links, from, to))
    }
  }

  var sources = List<Site>()
  for at, tree in @trees {
    invariant every from: Site {
      sources.has(from) == (from < at and from != to and can_reach(@links, from, to))
    }

    proof has_what_is_reachable(tree, @links, to)
    if tree.source != to and tree.has(to) { sources.push(tree.source) }
  }

  sources
}

// However a group of sites is linked among itself, a source outside it has none of them stored
// unless some link leads into the group.
pub proof fn cut_off_sites_are_unreachable(view: View, group: Set<Site>, from: Site, to: Site) {
  require from < view.trees.size and not group.has(from) and group.has(to)
  require every outside: Site, inside: Site {
    if not group.has(outside) and group.has(inside) { not view.links.has(outside, inside) }
  }

  claim not view.trees[from].has(to)

  has_what_is_reachable(view.trees[from], view.links, to)
  prove every route: [Site] { not is_route(view.links, route, from, to) } by {
    if is_route(view.links, route, from, to) {
      prove every i in 0..route.size { not group.has(route[i]) }
    }
  }
}
