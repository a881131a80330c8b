part of tree

// The tree has only grown, and the sites that it gained are the ones that were added to `found`.
pub spec fn is_extended(before: Tree, found_before: [Site], after: Tree, found: [Site]) -> Bool {
  found.size >= found_before.size
    and found[..found_before.size] == found_before
    and (every site: Site {
      if before.has(site) { after.has(site) }
    })
    and every site: Site {
      found.has(site) == (found_before.has(site) or (after.has(site) and not before.has(site)))
    }
}

// Each site in `found` is in the tree, and is listed just once.
pub spec fn is_found_once(tree: Tree, found: [Site]) -> Bool {
  has_no_repeats(found) and every site in found { tree.has(site) }
}

pub proof fn has_what_is_reachable(tree: Tree, links: Links, target: Site) {
  require is_exact(tree, links)
  claim tree.has(target) == can_reach(links, tree.source, target)

  // Following the supports back from a stored site gives a route to it.
  if tree.has(target) {
    prove is_route(links, stored_route(tree, links, target), tree.source, target)
  }

  // A route starts in the tree, and none of its links can lead out.
  prove every route: [Site] {
    if is_route(links, route, tree.source, target) { tree.has(target) }
  } by {
    routes_stay_inside(tree, links, route, target)
  }
}

spec fn stored_route(tree: Tree, links: Links, target: Site) -> [Site] {
  require is_supported(tree, links) and tree.has(target)
  claim is_route(links, result, tree.source, target)
  claim result.size == tree.supports[target].hops + 1
  decreases tree.supports[target].hops

  if target == tree.source { return [target] }
  stored_route(tree, links, tree.supports[target].via) + [target]
}

proof fn routes_stay_inside(tree: Tree, links: Links, route: [Site], target: Site) {
  require is_exact(tree, links) and is_route(links, route, tree.source, target)
  claim tree.has(target)

  // This is by induction along the route.
  prove every i in 0..route.size { tree.has(route[i]) }
}
