// Brings one source's tree up to date after a change, by deleting doubtful pairs and deriving the
// survivors again.
import ./links { Change, Link, Links, Site, is_applied }
import ./tree { Tree, is_exact, is_extended, is_supported }

// What a change did to one source's pairs. `doubted` counts the pairs that were deleted to be
// derived again.
pub data Outcome { gained: List<Site> = [], lost: List<Site> = [], doubted: Size = 0 }

pub spec fn is_difference(outcome: Outcome, before: Tree, after: Tree) -> Bool {
  every site: Site {
    outcome.gained.has(site) == (after.has(site) and not before.has(site))
      and outcome.lost.has(site) == (before.has(site) and not after.has(site))
  }
}

// `links` already has the change, and `before` is what it was without it.
pub fn update(edit tree: Tree, links: Links, change: Change, before: ProofOnly<Links>) -> Outcome {
  proved require is_exact(tree, before) and is_applied(before, change, links)
  claim tree.source == old tree.source and is_exact(tree, links)
  claim is_difference(result, old tree, tree)

  doubtful = mark_doubtful(tree, links, change.removed, before)
  delete(edit tree, doubtful)

  // The doubtful pairs are all gone before any comes back, so that none can support another.
  var found = List<Site>()
  find_other_support(edit tree, links, doubtful, edit found)
  follow_new_links(edit tree, links, change.added, edit found)
  tree.spread(links, edit found)

  Outcome {
    gained: found.filter(site => not doubtful.has(site)),
    lost: doubtful.keys().filter(site => not tree.has(site)),
    doubted: doubtful.size,
  }
}

// Returns the sites whose stored route used a removed link.
fn mark_doubtful(tree: Tree, links: Links, removed: [Link], before: ProofOnly<Links>) -> Set<Site> {
  proved require is_supported(tree, before)
  proved require every from: Site, to: Site {
    if before.has(from, to) { links.has(from, to) or removed.has(Link { from, to }) }
  }

  claim not result.has(tree.source) and every site in result { tree.has(site) }
  claim every site, support in tree.supports {
    site == tree.source
      or result.has(site)
      or (links.has(support.via, site) and not result.has(support.via))
  }

  var doubtful = Set<Site>(), pending = List<Site>()
  for at, link in removed {
    invariant not doubtful.has(tree.source) and every site in doubtful { tree.has(site) }
    invariant every site: Site { doubtful.has(site) == pending.has(site) }
    invariant every done in removed[..at] {
      if tree.depends_on(done.from, done.to) { doubtful.has(done.to) }
    }

    if tree.depends_on(link.from, link.to) and doubtful.add(link.to) { pending.push(link.to) }
  }

  while pending.pop() is some(from) {
    invariant not doubtful.has(tree.source) and every site in doubtful { tree.has(site) }
    invariant every site, support in tree.supports {
      site == tree.source
        or doubtful.has(site)
        or (links.has(support.via, site)
          and (not doubtful.has(support.via) or pending.has(support.via)))
    }

    mark_dependents(tree, links, from, edit doubtful, edit pending)
  }

  doubtful
}

fn mark_dependents(
  tree: Tree,
  links: Links,
  from: Site,
  edit doubtful: Set<Site>,
  edit pending: List<Site>,
) {
  claim every site: Site {
    doubtful.has(site)
      == ((old doubtful).has(site) or (links.has(from, site) and tree.depends_on(from, site)))
  }

  claim every site: Site {
    pending.has(site)
      == ((old pending).has(site) or (doubtful.has(site) and not (old doubtful).has(site)))
  }

  targets = links.outgoing[from]
  for to in targets {
    invariant every site: Site {
      doubtful.has(site)
        == ((old doubtful).has(site)
          or (links.has(from, site) and not _rest.has(site) and tree.depends_on(from, site)))
    }

    invariant every site: Site {
      pending.has(site)
        == ((old pending).has(site) or (doubtful.has(site) and not (old doubtful).has(site)))
    }

    if tree.depends_on(from, to) and doubtful.add(to) { pending.push(to) }
  }
}

fn delete(edit tree: Tree, doubtful: Set<Site>) {
  claim tree.source == old tree.source
  claim every site: Site {
    tree.supports.get(site) == if doubtful.has(site) { none } else { (old tree).supports.get(site) }
  }

  for site in doubtful { tree.supports.swap_remove(site) }
}

// Puts back each doubtful site that has a link from a site that's still in the tree.
fn find_other_support(edit tree: Tree, links: Links, doubtful: Set<Site>, edit found: List<Site>) {
  proved require is_supported(tree, links)
  claim tree.source == old tree.source and is_supported(tree, links)
  claim is_extended(old tree, old found, tree, found)
  claim every from: Site, to: Site {
    if doubtful.has(to) and (old tree).has(from) and links.has(from, to) { tree.has(to) }
  }

  for site in doubtful {
    invariant tree.source == old tree.source and is_supported(tree, links)
    invariant is_extended(old tree, old found, tree, found)
    invariant every from: Site, to: Site {
      if doubtful.has(to) and not _rest.has(to) and (old tree).has(from) and links.has(from, to) {
        tree.has(to)
      }
    }

    if supporter(tree, links, site) is some(via) { tree.attach(links, via, site, edit found) }
  }
}

fn supporter(tree: Tree, links: Links, site: Site) -> Site? {
  claim if result is some(via) { tree.has(via) and links.has(via, site) }
  claim if result is none {
    every via: Site { not (tree.has(via) and links.has(via, site)) }
  }

  candidates = links.incoming[site]
  for via in candidates {
    if tree.has(via) { return via }
  }

  none
}

fn follow_new_links(edit tree: Tree, links: Links, added: [Link], edit found: List<Site>) {
  proved require is_supported(tree, links)
  proved require every link in added { links.has(link.from, link.to) }
  claim tree.source == old tree.source and is_supported(tree, links)
  claim is_extended(old tree, old found, tree, found)
  claim every link in added {
    if (old tree).has(link.from) { tree.has(link.to) }
  }

  for at, link in added {
    invariant tree.source == old tree.source and is_supported(tree, links)
    invariant is_extended(old tree, old found, tree, found)
    invariant every done in added[..at] {
      if (old tree).has(done.from) { tree.has(done.to) }
    }

    if tree.has(link.from) { tree.attach(links, link.from, link.to, edit found) }
  }
}
