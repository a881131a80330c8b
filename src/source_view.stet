// One source's part of the view. Each tree depends only on the links, so a question about one
// source needs no other's pairs.
import ./changes { Change }
import ./effort
import ./links { Links, Site, can_reach, has_no_repeats, is_applied, is_route }
import ./repair
import ./tree { Tree, has_what_is_reachable, is_exact }

pub type SourceView { pub readonly links: Links, pub readonly tree: Tree }
  claim is_exact(@tree, @links)

// Derives the pairs afresh.
pub fn SourceView.new(take links: Links, source: Site) -> SourceView {
  SourceView { tree: Tree.build(links, source), links }
}

// Takes back stored pairs, unless they differ from what the links give.
pub fn SourceView.restore(take links: Links, take stored: Tree) -> SourceView? {
  claim if result is some(view) {
    identical(view.links, old links) and identical(view.tree, old stored)
  }

  if stored.matches(links) { SourceView { links, tree: stored } } else { none }
}

// Returns the work that it took.
pub fn SourceView.apply(edit self, change: Change) -> Size {
  claim is_applied(old @links, change, @links) and @tree.source == old @tree.source

  spec before = @links
  @links.apply(change)
  outcome = repair.update(edit @tree, @links, change, change.origins(), proof_only(before))
  effort.of_repair(@tree, @links, change, outcome)
}

pub fn SourceView.route(self, to: Site) -> List<Site>? {
  claim (result is not none) == can_reach(@links, @tree.source, to)
  claim if result is some(route) { is_route(@links, route, @tree.source, to) }

  @tree.route(to, proof_only(@links))
}

pub fn SourceView.targets(self) -> List<Site> {
  claim has_no_repeats(result)
  claim every to: Site {
    result.has(to) == (to != @tree.source and can_reach(@links, @tree.source, to))
  }

  prove every to: Site { @tree.has(to) == can_reach(@links, @tree.source, to) } by {
    has_what_is_reachable(@tree, @links, to)
  }

  @tree.targets()
}
