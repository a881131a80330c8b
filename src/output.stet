// What the commands print. Every list is sorted by name.
import io
import ./database { Commit, Database }
import ./links { Links, Site }
import ./repair { Outcome }
import ./sites { Sites }

pub fn commit(sites: Sites, made: Commit, outcomes: [Outcome]) {
  pairs(sites, "gained ", from => outcomes[from].gained)
  pairs(sites, "lost ", from => outcomes[from].lost)

  gained = outcomes.sum(outcome => outcome.gained.size)
  lost = outcomes.sum(outcome => outcome.lost.size)
  doubted = outcomes.sum(outcome => outcome.doubted)
  rebuilt = outcomes.count(outcome => outcome.was_rebuilt)
  line(
    "commit {made.number}: links +{made.change.added.size} -{made.change.removed.size}, "
      + "pairs +{gained} -{lost}, pairs doubted {doubted}, sources rebuilt {rebuilt}"
  )
}

// Prints a line for each site and each of its targets.
pub fn pairs(sites: Sites, prefix: Str, targets_of: fn(Site) -> List<Site>) {
  var rows = List<(Site, List<Site>)>()
  for number in 0..sites.count() {
    targets = targets_of(Site(number))
    if not targets.is_empty() { rows.push((Site(number), targets)) }
  }

  rows.sort_by(row => sites.name(row.0))
  io.with_stdout(
    add => for (from, targets) in rows { add(lines(sites, "{prefix}{sites.name(from)} ", targets)) }
  )
}

pub fn links(sites: Sites, all: Links) { pairs(sites, "", from => all.outgoing[from].keys()) }

pub fn site_list(sites: Sites, list: [Site]) { io.write_stdout(lines(sites, "", list)) }

fn lines(sites: Sites, prefix: Str, list: [Site]) -> Text {
  var text = ""
  for site in sites.in_order(list) { text.add("{prefix}{sites.name(site)}\n") }
  text
}

pub fn route(sites: Sites, found: List<Site>?) {
  stops = found else return line("no route")
  line(stops.map(site => sites.name(site)).join(" -> "))
}

pub fn status(database: Database) {
  view = database.view
  line(
    "commit {database.commit_number}: sites {database.sites.count()}, "
      + "links {view.links.list().size}, pairs {view.pair_count()}"
  )
}

pub fn line(text: Str) { io.write_stdout("{text}\n") }
