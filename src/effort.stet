// Estimates how long a database takes to open, which decides when a snapshot is due. The unit of
// work is the time that it takes to load one pair.
import ./changes { Change, Commit }
import ./links { Links, Site }
import ./repair { Outcome }
import ./sites { Sites }
import ./tree { Tree }
import ./view { View }

// Replaying less than this takes less time than a snapshot's syncs do.
const negligible_work = 10_000

const site_work = 8   // To load a site.
const link_work = 2   // To load or change a link, or to change a rule.
const visit_work = 2  // To start on a source's repair.

// Following this many links, or checking this many bytes of a name, is one unit.
const steps_per_unit = 6

// Every command reads the whole log, even one that loads no pairs, so it's kept short however cheap
// its commits are. It may have this many, and one more for each `load_work_per_commit` that loading
// a snapshot takes. Saving that many commits still takes far longer than the snapshot does.
const base_log_commits = 2000
const load_work_per_commit = 1000

// Only one part in this many of a snapshot's checks is allowed for. Links that go after those were
// measured count as backlog too, so that brings a snapshot before most of the checks are wasted.
const check_work_divisor = 4

// Replaying this much takes a few milliseconds.
const base_source_work = 50_000

// What the commits since the last snapshot add to the work of opening.
pub type Backlog {
  commits: Size = 0,
  work: Size = 0,
  check_work: Size? = none,  // Finding this takes a pass over the pairs, so it's put off.
}

pub fn Backlog.new() -> Backlog { Backlog {} }

// The view already has the commit.
pub fn Backlog.add(edit self, commit: Commit, outcomes: Map<Site, Outcome>, view: View) {
  change = commit.change
  var name_bytes = commit.new_sites.sum(name => name.size)
  if change.rename is some(rename) { name_bytes += rename.from.size + rename.to.size }

  @commits += 1
  @work += link_work * change.edit_count() + name_bytes / steps_per_unit
  for source, outcome in outcomes {
    @work += of_repair(view.trees[source], view.links, change, outcome)
  }
}

// Whether replaying the log has come to cost more than loading a new snapshot would.
pub fn Backlog.is_too_large(edit self, sites: Sites, view: View, rule_count: Size) -> Bool {
  load_work = view.pair_count
    + site_work * sites.count()
    + link_work * view.links.count
    + sites.earlier_names.size
    + rule_count

  if @commits > base_log_commits + load_work / load_work_per_commit { return true }

  excess = @work - negligible_work - load_work
  if excess <= 0 { return false }

  check_work = @check_work else of_checks(sites, view)
  @check_work = check_work
  excess > check_work / check_work_divisor
}

// The work of checking a snapshot's names, and each of its trees against the links that it reaches.
fn of_checks(sites: Sites, view: View) -> Size {
  var steps: Size = 0
  for name in sites.names { steps += name.size }
  for name, _ in sites.earlier_names { steps += name.size }
  for stored in view.trees { steps += view.links.count_from(stored.supports.keys()) }
  steps / steps_per_unit
}

// The work of finding that a change affects this tree, and of repairing it.
pub fn of_repair(repaired: Tree, links: Links, change: Change, outcome: Outcome) -> Size {
  size = repaired.supports.size
  visited = if outcome.was_rebuilt {
    size
  } else {
    min(size, change.link_edit_count()) + outcome.doubted
  }

  followed = links.incoming[repaired.source].size + outcome.links_visited
  visit_work + max(visited, followed / steps_per_unit) + outcome.gained.size + outcome.lost.size
}

// How much a question about one source may replay: a fixed amount, and about one traversal's worth.
pub fn max_for_one_source(site_count: Size) -> Int { base_source_work + site_count }
