// Works out the current state from a snapshot and the commits after it.
import ./changes { Change, Commit }
import ./database { Database }
import ./effort
import ./history { History, kept_commits }
import ./links { Link, Links, Site }
import ./log
import ./rules { Rule }
import ./sealed { Damaged }
import ./sites { Name, Sites }
import ./snapshot { Snapshot }
import ./source_view { SourceView }
import ./tree { Tree }
import ./view { View }

// What the files held at one moment. `sites` is as of the last commit.
pub type Saved {
  pub readonly sites: Sites,
  pub readonly commit_number: Size,
  base: Snapshot?,
  commits: List<Commit>,
}
  claim are_sites_after(@base, @commits, @sites)
  claim @commit_number == number_after(@base, @commits)

// Whether these are the snapshot's links, with each commit applied in turn.
pub spec fn Saved.has_links(self, links: Links) -> Bool { are_links_after(@base, @commits, links) }

spec fn are_links_after(base: Snapshot?, commits: [Commit], links: Links) -> Bool {
  every from: Site, to: Site {
    links.has(from, to) == exists_after(base, commits, Link { from, to })
  }
}

spec fn exists_after(base: Snapshot?, commits: [Commit], link: Link) -> Bool {
  latest = commits.last() else return base is some(start) and start.links().has(link)
  latest.change.added.has(link)
    or (exists_after(base, commits[..commits.size - 1], link)
      and not latest.change.removed.has(link))
}

// The same, of the rules.
pub spec fn Saved.has_rules(self, rules: Set<Rule>) -> Bool {
  are_rules_after(@base, @commits, rules)
}

spec fn are_rules_after(base: Snapshot?, commits: [Commit], rules: Set<Rule>) -> Bool {
  every rule: Rule { rules.has(rule) == is_rule_after(base, commits, rule) }
}

spec fn is_rule_after(base: Snapshot?, commits: [Commit], rule: Rule) -> Bool {
  latest = commits.last() else return base is some(start) and start.rules().has(rule)
  latest.change.rules.added.has(rule)
    or (is_rule_after(base, commits[..commits.size - 1], rule)
      and not latest.change.rules.removed.has(rule))
}

spec fn names_after(base: Snapshot?, commits: [Commit]) -> [Name] {
  latest = commits.last() else return if base is some(start) { start.names() } else { [] }
  latest.names_after(names_after(base, commits[..commits.size - 1]))
}

// The sites have those names, and a name means a site just if that site has ever had it.
spec fn are_sites_after(base: Snapshot?, commits: [Commit], sites: Sites) -> Bool {
  sites.list() == names_after(base, commits) and every name: Name, site: Site {
    (sites.find(name) == site) == has_had(base, commits, site, name)
  }
}

spec fn has_had(base: Snapshot?, commits: [Commit], site: Site, name: Name) -> Bool {
  names = names_after(base, commits)
  if site < names.size and names[site] == name { return true }
  if commits.is_empty() {
    return base is some(start) and start.earlier_names().get(name) == site
  }

  has_had(base, commits[..commits.size - 1], site, name)
}

spec fn number_after(base: Snapshot?, commits: [Commit]) -> Int {
  commits.size + if base is some(start) { start.version().commit_number } else { 0 }
}

pub fn Saved.new(take base: Snapshot?, take commits: List<Commit>) -> Saved {
  claim if succeeds {
    identical(result.base, old base) and identical(result.commits, old commits)
  }

  var sites = Sites(), number = 0
  if base is some(start) {
    sites = Sites.restore(start.names(), start.earlier_names())
    number = start.version().commit_number
  }

  for at, commit in commits {
    invariant are_sites_after(base, commits[..at], sites)
    invariant number == number_after(base, commits[..at])

    if not commit.can_follow(number, sites) {
      fail log.damaged("has a commit that doesn't follow from the one before")
    }

    commit.apply_names(edit sites)
    number = commit.number
  }

  Saved { sites, commit_number: number, base, commits }
}

pub fn Saved.recover(self) -> Database {
  claim if succeeds { @is_recovered(result) }

  var database = @first_database()
  for at, commit in @commits {
    invariant are_links_after(@base, @commits[..at], database.view.links)
    invariant are_rules_after(@base, @commits[..at], database.rules)
    invariant are_sites_after(@base, @commits[..at], database.sites)

    _ = database.apply(commit)
  }

  database
}

pub spec fn Saved.is_recovered(self, database: Database) -> Bool {
  @has_links(database.view.links)
    and @has_rules(database.rules)
    and database.sites.is_same(@sites)
    and database.commit_number == @commit_number
}

fn Saved.first_database(self) -> Database {
  claim if succeeds {
    are_links_after(@base, [], result.view.links)
      and are_rules_after(@base, [], result.rules)
      and are_sites_after(@base, [], result.sites)
      and result.commit_number == number_after(@base, [])
  }

  base = @base else return Database(Sites(), View(), Set(), 0)
  sites = Sites.restore(base.names(), base.earlier_names())
  trees = List.filled_by(sites.count(), source => base.read_tree(Site(source)))
  view = View.restore(@first_links(sites.count()), trees) else fail mismatch()
  Database(sites, view, Set.of(base.rules()), base.version().commit_number)
}

pub fn Saved.recover_source(self, source: Site) -> SourceView {
  claim if succeeds { result.tree.source == source and @has_links(result.links) }

  links = @first_links(@sites.count())

  // A site that's newer than the snapshot starts with no links.
  first_tree = if @base is some(base) and source < base.names().size {
    base.read_tree(source)
  } else {
    Tree.build(links, source)
  }

  var view = SourceView.restore(links, first_tree) else fail mismatch()

  // The log may hold as much work as loading every source takes. If much of that is for this
  // source, a fresh traversal is quicker.
  var work = 0
  for commit in @commits {
    if work > effort.max_for_one_source(@sites.count()) {
      return SourceView(@recover_links(), source)
    }

    work += view.apply(commit.change)
  }

  view
}

pub fn Saved.recover_links(self) -> Links {
  claim @has_links(result)

  var links = @first_links(@sites.count())
  for commit in @commits { links.apply(commit.change) }
  links
}

pub fn Saved.recover_rules(self) -> Set<Rule> {
  claim @has_rules(result)

  var all = Set.of(@base?.rules() else [])
  for commit in @commits { commit.change.rules.apply_to(edit all) }

  all
}

pub fn Saved.history(self) -> History {
  logged = @commits.last_items(kept_commits).map(commit => commit.change)
  History { commit_number: @commit_number, batches: @base?.batches() else [], logged }
}

// Derives the pairs afresh, and reads none of the stored ones.
pub fn Saved.rebuild(self) -> Database {
  claim @is_recovered(result)

  Database(@sites, View(@recover_links()), @recover_rules(), @commit_number)
}

// The snapshot's links, among this many sites.
fn Saved.first_links(self, site_count: Size) -> Links {
  claim are_links_after(@base, [], result)

  var links = Links()
  for _ in 0..site_count { _ = links.add_site() }

  if @base is some(base) { links.apply(Change { added: base.links() }) }
  links
}

fn mismatch() -> Damaged { snapshot.damaged("has pairs that don't match its links") }
