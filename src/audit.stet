// Compares stored pairs with a traversal that shares none of the engine's code.
import graph
import ./links { Links }
import ./tree { Tree }

// It doesn't take a View, because a test couldn't make one that's wrong.
pub fn matches_fresh_traversal(links: Links, trees: [Tree]) -> Bool {
  if trees.size != links.site_count() { return false }

  fresh = graph.Graph.of_u32_lists(links.outgoing.map(targets => targets.keys()))
  for source, tree in trees {
    reached = fresh.reachable([source])
    if reached.size != tree.supports.size or not reached.all(site => tree.has(site)) {
      return false
    }
  }

  true
}
