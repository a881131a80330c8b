// The one-way links among numbered sites. The pairs are derived from these.
import ./changes { Change }

pub type Site = u32
pub data Link { from: Site, to: Site }

pub fn Link.is_within(self, site_count: Int) -> Bool { max(@from, @to) < site_count }

// Each link is kept at both of its ends, because a repair searches backward for other support.
pub type Links {
  pub readonly outgoing: List<Set<Site>> = [],
  pub readonly incoming: List<Set<Site>> = [],
  pub readonly count: Int = 0,
}
  claim @incoming.size == @outgoing.size
  claim @count == @outgoing.sum(targets => targets.size)
  claim every from: Site, to: Site {
    (from < @outgoing.size and @outgoing[from].has(to))
      == (to < @incoming.size and @incoming[to].has(from))
  }

pub fn Links.new() -> Links { Links {} }

pub fn Links.site_count(self) -> Size { @outgoing.size }

pub fn Links.has(self, from: Site, to: Site) -> Bool {
  from < @outgoing.size and @outgoing[from].has(to)
}

// How many links start from these sites, and how many lead into them.
pub fn Links.count_from(self, sites: [Site]) -> Size { sites.sum(site => @outgoing[site].size) }

pub fn Links.count_into(self, sites: [Site]) -> Size { sites.sum(site => @incoming[site].size) }

pub fn Links.list(self) -> List<Link> {
  claim every link: Link { result.has(link) == @has(link.from, link.to) }

  var all = List<Link>()
  for from, targets in @outgoing {
    for to in targets {
      invariant every link: Link {
        all.has(link)
          == (@has(link.from, link.to)
            and (link.from < from or (link.from == from and not _rest.has(link.to))))
      }

      all.push(Link { from: Site(from), to })
    }
  }

  all
}

// Returns these sites, and all that can reach one of them.
pub fn Links.upstream_of(self, sites: Set<Site>) -> Set<Site> {
  claim every site in sites { result.has(site) }
  claim every site in result { site < @site_count() }
  claim is_cut_off(self, result)

  var upstream = copy sites, pending = sites.keys()
  while pending.pop() is some(to) {
    invariant every site in sites { upstream.has(site) }
    invariant every site in upstream { site < @site_count() or pending.has(site) }
    invariant every from: Site, next: Site {
      if upstream.has(next) and @has(from, next) { upstream.has(from) or pending.has(next) }
    }

    spec known = upstream
    spec waiting = pending
    senders = @incoming[to]
    for from in senders {
      invariant every site in known { upstream.has(site) }
      invariant every site in waiting { pending.has(site) }
      invariant every site in upstream { known.has(site) or pending.has(site) }
      invariant every site in senders { _rest.has(site) or upstream.has(site) }

      if upstream.add(from) { pending.push(from) }
    }
  }

  upstream
}

// No link leads into the group from outside it.
pub spec fn is_cut_off(links: Links, group: Set<Site>) -> Bool {
  every from: Site, to: Site {
    if group.has(to) and links.has(from, to) { group.has(from) }
  }
}

// Adds a site that has no links, and returns its number.
pub fn Links.add_site(edit self) -> Site {
  claim result == old @site_count() and @site_count() == old @site_count() + 1
  claim every from: Site, to: Site { @has(from, to) == (old self).has(from, to) }

  site = Site(@outgoing.size)
  @outgoing.push(Set())
  @incoming.push(Set())
  site
}

// The change has to name only sites that exist.
pub fn Links.apply(edit self, change: Change) {
  claim @site_count() == old @site_count()
  claim is_applied(old self, change, self)

  spec before = self
  for at, link in change.removed {
    invariant every from: Site, to: Site {
      @has(from, to) == (before.has(from, to) and not change.removed[..at].has(Link { from, to }))
    }

    @remove(link)
  }

  spec between = self
  for at, link in change.added {
    invariant every from: Site, to: Site {
      @has(from, to) == (between.has(from, to) or change.added[..at].has(Link { from, to }))
    }

    @add(link)
  }
}

pub spec fn is_applied(before: Links, change: Change, after: Links) -> Bool {
  every from: Site, to: Site {
    after.has(from, to)
      == (change.added.has(Link { from, to })
        or (before.has(from, to) and not change.removed.has(Link { from, to })))
  }
}

// Takes back changes, given the latest first. Each must have only links that really came or went.
pub fn Links.undo(edit self, changes: [Change]) {
  claim is_undone(self, changes, old self)

  for change in changes {
    @apply(Change { removed: change.added, added: change.removed })
  }
}

// Whatever links these changes were really made to, if they led to `now`, `before` has just those.
pub spec fn is_undone(before: Links, changes: [Change], now: Links) -> Bool {
  every from: Site, to: Site, existed: Bool {
    if leads_to(Link { from, to }, existed, changes, now.has(from, to)) {
      before.has(from, to) == existed
    }
  }
}

// Follows one link forward through the changes, which have the latest first. Each may add it only
// if it's missing, and remove it only if it's there.
spec fn leads_to(link: Link, existed: Bool, changes: [Change], exists: Bool) -> Bool {
  earliest = changes.last() else return existed == exists
  (can, cannot) = if existed {
    (earliest.removed, earliest.added)
  } else {
    (earliest.added, earliest.removed)
  }

  not cannot.has(link)
    and leads_to(link, existed != can.has(link), changes[..changes.size - 1], exists)
}

// They have the same links, though one may have more sites.
pub spec fn is_same(links: Links, other: Links) -> Bool {
  every from: Site, to: Site { links.has(from, to) == other.has(from, to) }
}

fn Links.add(edit self, link: Link) {
  claim @site_count() == old @site_count()
  claim every from: Site, to: Site {
    @has(from, to) == ((old self).has(from, to) or link == Link { from, to })
  }

  if @outgoing[link.from].add(link.to) { @count += 1 }
  @incoming[link.to].add(link.from)
}

fn Links.remove(edit self, link: Link) {
  claim @site_count() == old @site_count()
  claim every from: Site, to: Site {
    @has(from, to) == ((old self).has(from, to) and link != Link { from, to })
  }

  if @outgoing[link.from].swap_remove(link.to) { @count -= 1 }
  @incoming[link.to].swap_remove(link.from)
}

// This defines reachability for all of the claims. A route of one site leads to that site.
pub spec fn is_route(links: Links, route: [Site], from: Site, to: Site) -> Bool {
  route.size > 0
    and route[0] == from
    and route[route.size - 1] == to
    and every i in 1..route.size { links.has(route[i - 1], route[i]) }
}

pub spec fn can_reach(links: Links, from: Site, to: Site) -> Bool {
  any route: [Site] { is_route(links, route, from, to) }
}

pub spec fn has_no_repeats(sites: [Site]) -> Bool { sites.all_distinct(site => site) }
