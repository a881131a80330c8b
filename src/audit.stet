// Compares the view with a traversal that shares none of the engine's code.
import graph
import ./view { View }

pub fn matches_fresh_traversal(view: View) -> Bool {
  fresh = graph.Graph.of_u32_lists(view.links.outgoing.map(targets => targets.keys()))
  for source, tree in view.trees {
    reached = fresh.reachable([source])
    if reached.size != tree.supports.size or not reached.all(site => tree.has(site)) {
      return false
    }
  }

  true
}
