// The sites that one source reaches, each with the last link of a route to it.
part proofs/tree

import ./links { Links, Site, can_reach, has_no_repeats, is_route }

// `via` is the site before this one on its route, and `hops` is the length of that route. Since
// hops fall by one at each step back, the supports can't form a loop.
pub data Support { via: Site, hops: u32 }

// The source is in `supports` too, with no hops.
pub data Tree { source: Site, supports: Map<Site, Support> }

pub fn Tree.has(self, site: Site) -> Bool { @supports.has(site) }

// Whether the stored route to `to` ends with this link.
pub fn Tree.depends_on(self, from: Site, to: Site) -> Bool {
  to != @source and @supports.get(to) is some(support) and support.via == from
}

pub fn Tree.pair_count(self) -> Int { @supports.size - 1 }

// The other sites that the source reaches.
pub fn Tree.targets(self) -> List<Site> {
  claim every site: Site { result.has(site) == (@has(site) and site != @source) }
  claim has_no_repeats(result)

  @supports.keys().filter(site => site != @source)
}

pub spec fn is_rooted(tree: Tree) -> Bool {
  tree.supports.get(tree.source) == Support { via: tree.source, hops: 0 }
}

// Every site hangs from one that's nearer to the source, by a link that exists.
pub spec fn is_supported(tree: Tree, links: Links) -> Bool {
  is_rooted(tree) and every site, support in tree.supports {
    site == tree.source
      or (links.has(support.via, site)
        and tree.has(support.via)
        and support.hops == tree.supports[support.via].hops + 1)
  }
}

// No link leads out of the tree.
pub spec fn is_closed(tree: Tree, links: Links) -> Bool {
  every from: Site, to: Site {
    if tree.has(from) and links.has(from, to) { tree.has(to) }
  }
}

// Such a tree has just the sites that its source can reach, as `has_what_is_reachable` proves.
pub spec fn is_exact(tree: Tree, links: Links) -> Bool {
  is_supported(tree, links) and is_closed(tree, links)
}

// Checks a tree that was read from a file.
pub fn Tree.matches(self, links: Links) -> Bool {
  claim if result { is_exact(self, links) }
  claim if is_exact(self, links) and @source < links.site_count() { result }

  @supports.get(@source) == Support { via: @source, hops: 0 }
    and @supports.all((site, support) => @is_sound_at(links, site, support))
}

fn Tree.is_sound_at(self, links: Links, site: Site, support: Support) -> Bool {
  if site >= links.site_count() or not links.outgoing[site].all(to => @has(to)) { return false }
  site == @source
    or (links.has(support.via, site)
      and @supports.get(support.via) is some(previous)
      and support.hops == Int(previous.hops) + 1)
}

// Makes a fresh traversal, breadth first.
pub fn Tree.build(links: Links, source: Site) -> Tree {
  claim result.source == source and is_exact(result, links)

  var tree = Tree { source, supports: Map() }, found: List<Site> = [source]
  tree.supports[source] = Support { via: source, hops: 0 }
  tree.spread(links, edit found)
  tree
}

// Follows the links out of the sites in `found`, and adds each new site to the tree and to `found`.
pub fn Tree.spread(edit self, links: Links, edit found: List<Site>) {
  proved require is_supported(self, links)
  proved require is_found_once(self, found)
  proved require every from: Site, to: Site {
    if @has(from) and links.has(from, to) { @has(to) or found.has(from) }
  }

  claim @source == old @source and is_exact(self, links)
  claim is_extended(old self, old found, self, found) and is_found_once(self, found)

  var next: Size = 0
  while next < found.size {
    // The tree only grows, and only the sites that are still to be visited can have links out of
    // it.
    invariant is_extended(old self, old found, self, found) and is_found_once(self, found)
    invariant every from: Site, to: Site {
      if @has(from) and links.has(from, to) { @has(to) or found[next..].has(from) }
    }

    @follow_links(links, found[next], edit found)
    next += 1
  }
}

fn Tree.follow_links(edit self, links: Links, from: Site, edit found: List<Site>) {
  proved require is_supported(self, links) and @has(from) and is_found_once(self, found)
  claim @source == old @source and is_supported(self, links)
  claim is_extended(old self, old found, self, found) and is_found_once(self, found)
  claim every to: Site {
    if links.has(from, to) { @has(to) }
  }

  targets = links.outgoing[from]
  for to in targets {
    invariant @source == old @source and is_supported(self, links)
    invariant is_extended(old self, old found, self, found) and is_found_once(self, found)
    invariant every done: Site {
      if links.has(from, done) and not _rest.has(done) { @has(done) }
    }

    @attach(links, from, to, edit found)
  }
}

// Adds `to` to the tree and to `found`, with this link as its support, unless it's in the tree.
pub inline fn Tree.attach(edit self, links: Links, from: Site, to: Site, edit found: List<Site>) {
  proved require is_supported(self, links) and @has(from) and links.has(from, to)
  proved require is_found_once(self, found)
  claim @source == old @source and is_supported(self, links)
  claim is_extended(old self, old found, self, found) and @has(to)
  claim is_found_once(self, found)

  if @has(to) { return }
  @supports[to] = Support { via: from, hops: @supports[from].hops + 1 }
  found.push(to)
}

// Returns the stored route from the source to the target, with both of its ends.
pub fn Tree.route(self, target: Site, links: ProofOnly<Links>) -> List<Site>? {
  proved require is_exact(self, links)
  claim (result is not none) == can_reach(links, @source, target)
  claim if result is some(route) { is_route(links, route, @source, target) }

  proof has_what_is_reachable(self, links, target)
  hops = Int((try @supports.get(target)).hops)
  var route = List.filled(hops + 1, target)
  for at in reverse 0..hops {
    invariant route.size == hops + 1 and route[hops] == target
    invariant @has(route[at]) and @supports[route[at]].hops == at
    invariant every i in at + 1..route.size { links.has(route[i - 1], route[i]) }

    route[at] = @supports[route[at + 1]].via
  }

  route
}
