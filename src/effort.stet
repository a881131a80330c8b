// Estimates how long a database takes to open, which decides when a snapshot is due. The unit of
// work is the time that it takes to load one pair.
import ./database { Commit }
import ./links { Change, Links }
import ./repair { Outcome }
import ./sites { Sites }
import ./tree { Tree }
import ./view { View }

// Replaying less than this takes less time than a snapshot's syncs do.
pub const negligible = 10_000

// Following this many links, or checking this many bytes of a name, is one unit.
const steps_per_pair = 8

// Each change to a link or a rule takes this many, and so does each source that a commit visits.
const overhead = 2

// The work of reading a commit, and of changing the names, links and rules.
pub fn of_commit(commit: Commit) -> Size {
  var name_bytes = commit.new_sites.sum(name => name.size)
  if commit.change.rename is some(rename) { name_bytes += rename.from.size + rename.to.size }
  1 + overhead * (commit.change.size() + commit.change.rules.size()) + name_bytes / steps_per_pair
}

// The work of finding that a change affects this tree, and of repairing it.
pub fn of_repair(repaired: Tree, links: Links, change: Change, outcome: Outcome) -> Size {
  size = repaired.supports.size
  visited = if outcome.was_rebuilt { size } else { min(size, change.size()) + outcome.doubted }
  followed = links.incoming[repaired.source].size + outcome.links_visited
  overhead + max(visited, followed / steps_per_pair) + outcome.gained.size + outcome.lost.size
}

// The work of checking a snapshot's names, and each of its trees against the links that it reaches.
pub fn of_checks(sites: Sites, view: View) -> Size {
  var steps: Size = 0
  for name in sites.names { steps += name.size }
  for name, _ in sites.earlier_names { steps += name.size }
  for stored in view.trees { steps += stored.link_count(view.links) }
  steps / steps_per_pair
}

// Every command reads the whole log, even one that loads no pairs, so it's kept short however cheap
// its commits are. Saving this many still takes far longer than the snapshot does.
pub fn max_commits(load_work: Int) -> Int { 2000 + load_work / 1000 }

// A question about one source may replay for a few milliseconds, and about one traversal's worth.
pub fn max_for_one_source(site_count: Size) -> Int { 50_000 + site_count }
