// Brings one source's tree up to date after a change, by deleting doubtful pairs and deriving the
// survivors again, or by rebuilding the tree if too much of it is affected.
import ./changes { Change, has_origins }
import ./links { Link, Links, Site, has_no_repeats, is_applied }
import ./tree { Tree, is_exact, is_extended, is_found_once, is_supported }

// What a change did to one source's pairs. `doubted` counts the pairs that were deleted to be
// derived again, which a rebuild doesn't do. `links_visited` is roughly how many links the repair
// may have followed, and includes those that the source no longer reaches.
pub data Outcome {
  gained: List<Site> = [],
  lost: List<Site> = [],
  doubted: Size = 0,
  links_visited: Size = 0,
  was_rebuilt: Bool = false,
}

pub spec fn Outcome.has_no_repeats(self) -> Bool {
  has_no_repeats(@gained) and has_no_repeats(@lost)
}

pub spec fn is_difference(outcome: Outcome, before: Tree, after: Tree) -> Bool {
  every site: Site {
    outcome.gained.has(site) == (after.has(site) and not before.has(site))
      and outcome.lost.has(site) == (before.has(site) and not after.has(site))
  }
}

// `links` already has the change, and `before` is what it was without it. `origins` is
// `change.origins()`, which is worked out once for all of the trees.
pub fn update(
  edit tree: Tree,
  links: Links,
  change: Change,
  origins: Set<Site>,
  before: ProofOnly<Links>,
) -> Outcome {
  proved require is_exact(tree, before) and is_applied(before, change, links)
  proved require has_origins(origins, change)
  claim tree.source == old tree.source and is_exact(tree, links)
  claim is_difference(result, old tree, tree)
  claim result.has_no_repeats()

  // Going through a large change for each of many small trees would take quadratic time.
  if change.link_edit_count() > tree.pair_count() {
    touched = tree.supports.count((site, _) => origins.has(site))
    if touched == 0 { return Outcome {} }

    // A rebuild counts only the links that are left, but the old tree is checked against the
    // removed ones too whenever it's loaded. Finding how many were its own would take that same
    // pass over the change. So this is a bound: each touched site linked only to sites in the tree.
    max_removed_links = min(change.removed.size, touched * tree.supports.size)
    return rebuild(edit tree, links).with_visits(max_removed_links)
  }

  // A doubtful pair is marked, deleted and derived, which costs at least twice what building it
  // does.
  limit = tree.pair_count() / 2
  doubtful =
    mark_doubtful(tree, links, change.removed, limit, before) else return rebuild(edit tree, links)

  // The search for other support may try every link into a doubtful site, even from outside the
  // tree, while a rebuild follows only the tree's own links. Counting those takes a pass over it.
  candidates = links.count_into(doubtful.keys())
  if candidates > tree.supports.size and candidates > links.count_from(tree.supports.keys()) {
    return rebuild(edit tree, links)
  }

  rederive(edit tree, links, change, doubtful, before).with_visits(candidates)
}

fn Outcome.with_visits(take self, more_links: Size) -> Outcome {
  @links_visited += more_links
  self
}

fn rebuild(edit tree: Tree, links: Links) -> Outcome {
  claim tree.source == old tree.source and is_exact(tree, links)
  claim is_difference(result, old tree, tree)
  claim result.has_no_repeats()

  fresh = Tree.build(links, tree.source)
  reached = fresh.supports.keys()
  gained = reached.filter(site => not tree.has(site))
  lost = tree.supports.keys().filter(site => not fresh.has(site))
  tree = fresh
  links_visited = links.count_from(reached) + links.count_from(lost)
  Outcome { gained, lost, links_visited, was_rebuilt: true }
}

// The sites that aren't doubtful hang from each other by links that still exist.
spec fn is_all_doubt(doubtful: Set<Site>, tree: Tree, links: Links) -> Bool {
  not doubtful.has(tree.source)
    and (every site in doubtful { tree.has(site) })
    and every site, support in tree.supports {
      site == tree.source
        or doubtful.has(site)
        or (links.has(support.via, site) and not doubtful.has(support.via))
    }
}

fn rederive(
  edit tree: Tree,
  links: Links,
  change: Change,
  doubtful: Set<Site>,
  before: ProofOnly<Links>,
) -> Outcome {
  proved require is_exact(tree, before) and is_applied(before, change, links)
  proved require is_all_doubt(doubtful, tree, links)
  claim tree.source == old tree.source and is_exact(tree, links)
  claim is_difference(result, old tree, tree)
  claim result.has_no_repeats()

  delete(edit tree, doubtful)

  // The doubtful pairs are all gone before any comes back, so that none can support another.
  var found = List<Site>()
  find_other_support(edit tree, links, doubtful, edit found)
  follow_new_links(edit tree, links, change.added, edit found)
  tree.spread(links, edit found)

  Outcome {
    gained: found.filter(site => not doubtful.has(site)),
    lost: doubtful.keys().filter(site => not tree.has(site)),
    doubted: doubtful.size,
    links_visited: links.count_from(doubtful.keys()) + links.count_from(found),
  }
}

// Returns the sites whose stored route used a removed link, or none if there are over `limit`.
fn mark_doubtful(
  tree: Tree,
  links: Links,
  removed: [Link],
  limit: Int,
  before: ProofOnly<Links>,
) -> Set<Site>? {
  proved require is_supported(tree, before)
  proved require every from: Site, to: Site {
    if before.has(from, to) { links.has(from, to) or removed.has(Link { from, to }) }
  }

  claim if result is some(marked) { is_all_doubt(marked, tree, links) }

  var doubtful = Set<Site>(), pending = List<Site>()
  for at, link in removed {
    invariant not doubtful.has(tree.source) and every site in doubtful { tree.has(site) }
    invariant every site: Site { doubtful.has(site) == pending.has(site) }
    invariant every done in removed[..at] {
      if tree.depends_on(done.from, done.to) { doubtful.has(done.to) }
    }

    if tree.depends_on(link.from, link.to) and doubtful.add(link.to) { pending.push(link.to) }
  }

  while pending.pop() is some(from) {
    invariant not doubtful.has(tree.source) and every site in doubtful { tree.has(site) }
    invariant every site, support in tree.supports {
      site == tree.source
        or doubtful.has(site)
        or (links.has(support.via, site)
          and (not doubtful.has(support.via) or pending.has(support.via)))
    }

    if doubtful.size > limit { return none }
    mark_dependents(tree, links, from, edit doubtful, edit pending)
  }

  doubtful
}

fn mark_dependents(
  tree: Tree,
  links: Links,
  from: Site,
  edit doubtful: Set<Site>,
  edit pending: List<Site>,
) {
  claim every site: Site {
    doubtful.has(site)
      == ((old doubtful).has(site) or (links.has(from, site) and tree.depends_on(from, site)))
  }

  claim every site: Site {
    pending.has(site)
      == ((old pending).has(site) or (doubtful.has(site) and not (old doubtful).has(site)))
  }

  targets = links.outgoing[from]
  for to in targets {
    invariant every site: Site {
      doubtful.has(site)
        == ((old doubtful).has(site)
          or (links.has(from, site) and not _rest.has(site) and tree.depends_on(from, site)))
    }

    if tree.depends_on(from, to) and doubtful.add(to) { pending.push(to) }
  }
}

fn delete(edit tree: Tree, doubtful: Set<Site>) {
  claim tree.source == old tree.source
  claim every site: Site {
    tree.supports.get(site) == if doubtful.has(site) { none } else { (old tree).supports.get(site) }
  }

  for site in doubtful { tree.supports.swap_remove(site) }
}

// Puts back each doubtful site that has a link from a site that's still in the tree.
fn find_other_support(edit tree: Tree, links: Links, doubtful: Set<Site>, edit found: List<Site>) {
  proved require is_supported(tree, links) and is_found_once(tree, found)
  claim tree.source == old tree.source and is_supported(tree, links)
  claim is_extended(old tree, old found, tree, found) and is_found_once(tree, found)
  claim every from: Site, to: Site {
    if doubtful.has(to) and (old tree).has(from) and links.has(from, to) { tree.has(to) }
  }

  for site in doubtful {
    invariant is_extended(old tree, old found, tree, found) and is_found_once(tree, found)
    invariant every from: Site, to: Site {
      if doubtful.has(to) and not _rest.has(to) and (old tree).has(from) and links.has(from, to) {
        tree.has(to)
      }
    }

    if supporter(tree, links, site) is some(via) { tree.attach(links, via, site, edit found) }
  }
}

fn supporter(tree: Tree, links: Links, site: Site) -> Site? {
  claim if result is some(via) { tree.has(via) and links.has(via, site) }
  claim if result is none {
    every via: Site { not (tree.has(via) and links.has(via, site)) }
  }

  candidates = links.incoming[site]
  for via in candidates {
    if tree.has(via) { return via }
  }

  none
}

fn follow_new_links(edit tree: Tree, links: Links, added: [Link], edit found: List<Site>) {
  proved require is_supported(tree, links) and is_found_once(tree, found)
  proved require every link in added { links.has(link.from, link.to) }
  claim tree.source == old tree.source and is_supported(tree, links)
  claim is_extended(old tree, old found, tree, found) and is_found_once(tree, found)
  claim every link in added {
    if (old tree).has(link.from) { tree.has(link.to) }
  }

  for link in added {
    if tree.has(link.from) { tree.attach(links, link.from, link.to, edit found) }
  }
}
