// The whole state in memory, and the commits that change it.
import bytes { Bytes }
import ./links { Change, Link, Site }
import ./repair { Outcome }
import ./sites { Name, Sites }
import ./view { View }

pub data Database {
  sites: Sites = Sites(),
  view: View = View(),
  commit_number: Size = 0,
  replay_work: Size = 0,  // Roughly how many pairs the commits since the snapshot have visited.
}

// Its change has only links that really come or go. The new sites take the next numbers.
pub data Commit { number: Size, new_sites: List<Name>, change: Change }

pub Commit is Bytes { is_saved = true }

// Checks a commit that was read from a file.
pub fn Commit.can_follow(self, commit_number: Size, sites: Sites) -> Bool {
  site_count = sites.count() + @new_sites.size
  @number - 1 == commit_number
    and sites.can_add(@new_sites)
    and (@change.removed + @change.added).all(link => link.is_within(site_count))
}

// The edits that haven't been committed. For each link that they name, the last edit decides
// whether it's wanted.
pub data Draft { is_wanted: Map<(Name, Name), Bool> = Map() }

// Whether the link would exist if the draft were committed.
pub fn Database.would_have(self, draft: Draft, from: Name, to: Name) -> Bool {
  draft.is_wanted.get((from, to)) else @has_link(from, to)
}

fn Database.has_link(self, from: Name, to: Name) -> Bool {
  @sites.find(from) is some(start) and @sites.find(to) is some(end) and @view.links.has(start, end)
}

// Returns the commit that has the draft's net effect, or none if it has no effect.
pub fn Database.plan(self, draft: Draft) -> Commit? {
  var new_sites = Map<Name, Site>(), change = Change {}
  for (from, to), is_wanted in draft.is_wanted {
    if is_wanted == @has_link(from, to) { continue }
    link = Link { from: @number_for(from, edit new_sites), to: @number_for(to, edit new_sites) }
    if is_wanted { change.added.push(link) } else { change.removed.push(link) }
  }

  if change.size() == 0 { return none }
  Commit { number: @commit_number + 1, new_sites: new_sites.keys(), change }
}

fn Database.number_for(self, name: Name, edit new_sites: Map<Name, Site>) -> Site {
  if @sites.find(name) is some(site) { return site }
  next = Site(@sites.count() + new_sites.size)
  new_sites.get_or_insert(name, next)
}

// Returns the outcome for each source that reached a changed link.
pub fn Database.apply(edit self, commit: Commit) -> Map<Site, Outcome> {
  require commit.number == @commit_number + 1

  @commit_number = commit.number
  @sites.add_all(commit.new_sites)
  for _ in commit.new_sites { @view.add_site() }

  outcomes = @view.apply(commit.change)
  for source, outcome in outcomes {
    size = @view.trees[source].supports.size
    visited = if outcome.was_rebuilt {
      size
    } else {
      min(size, commit.change.size()) + outcome.doubted
    }

    @replay_work += visited + outcome.gained.size + outcome.lost.size
  }

  outcomes
}

// Replaying less than this takes less time than a snapshot's syncs do.
const negligible_work = 10_000

// Whether replaying the log has come to cost more than loading a new snapshot would.
pub fn Database.needs_checkpoint(self) -> Bool {
  @replay_work > negligible_work + @sites.count() + @view.pair_count
}
