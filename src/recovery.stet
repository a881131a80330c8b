// Works out the current state from a snapshot and the commits after it.
import ./database { Commit, Database }
import ./links { Change, Links, Site }
import ./log
import ./sealed { Damaged }
import ./sites { Sites }
import ./snapshot { Snapshot }
import ./source_view { SourceView }
import ./tree { Tree }
import ./view { View }

// What the files held at one moment. `sites` includes those that the commits add.
pub type Saved {
  pub readonly sites: Sites,
  commit_number: Size,
  base: Snapshot?,
  commits: List<Commit>,
}

pub fn Saved.new(take base: Snapshot?, take commits: List<Commit>) -> Saved {
  var sites = Sites(), number = 0
  if base is some(start) {
    sites.add_all(start.names())
    number = start.version().commit_number
  }

  for commit in commits {
    if not commit.can_follow(number, sites) {
      fail log.damaged("has a commit that doesn't follow from the one before")
    }

    sites.add_all(commit.new_sites)
    number = commit.number
  }

  Saved { sites, commit_number: number, base, commits }
}

pub fn Saved.recover(self) -> Database {
  var database = @first_database()
  for commit in @commits { _ = database.apply(commit) }
  database
}

fn Saved.first_database(self) -> Database {
  var sites = Sites()
  base = @base else return Database(sites, View(), 0)
  sites.add_all(base.names())
  trees = List.filled_by(sites.count(), source => base.read_tree(Site(source)))
  view = View.restore(@first_links(sites.count()), trees) else fail mismatch()
  Database(sites, view, base.version().commit_number)
}

pub fn Saved.recover_source(self, source: Site) -> SourceView {
  links = @first_links(@sites.count())

  // A site that's newer than the snapshot starts with no links.
  first_tree = if @base is some(base) and source < base.names().size {
    base.read_tree(source)
  } else {
    Tree.build(links, source)
  }

  var view = SourceView.restore(links, first_tree) else fail mismatch()
  for commit in @commits { view.apply(commit.change) }
  view
}

pub fn Saved.recover_links(self) -> Links {
  var links = @first_links(@sites.count())
  for commit in @commits { links.apply(commit.change) }
  links
}

// Derives the pairs afresh, and reads none of the stored ones.
pub fn Saved.rebuild(self) -> Database { Database(@sites, View(@recover_links()), @commit_number) }

// The snapshot's links, among this many sites.
fn Saved.first_links(self, site_count: Size) -> Links {
  var links = Links()
  for _ in 0..site_count { _ = links.add_site() }
  if @base is some(base) { links.apply(Change { added: base.links() }) }
  links
}

fn mismatch() -> Damaged { snapshot.damaged("has pairs that don't match its links") }
