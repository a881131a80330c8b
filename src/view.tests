import random
import ./links { Link }
import ./samples { as_links, network }

type Pairs = Set<(Site, Site)>

// The slow model: joins pairs with links until nothing is new.
fn closure(links: Set<Link>) -> Pairs {
  var pairs = Set.of(links.map(link => (link.from, link.to)))
  loop {
    count = pairs.size
    for (from, middle) in pairs.keys() {
      for link in links {
        if link.from == middle { pairs.add((from, link.to)) }
      }
    }

    if pairs.size == count { return pairs.filter(((from, to)) => from != to) }
  }
}

// Lists are compared, and not sets, so that a pair that's given twice fails.
fn listed(site_count: Size, targets: fn(Site) -> List<Site>) -> List<(Site, Site)> {
  var pairs = List<(Site, Site)>()
  for from in 0..site_count {
    for to in targets(Site(from)) { pairs.push((Site(from), to)) }
  }

  pairs.sorted()
}

// Returns an outcome for each source.
fn compare_report(
  visited: Map<Site, Outcome>,
  count: Size,
  before: Pairs,
  after: Pairs,
) -> List<Outcome> {
  outcomes = List.filled_by(count, from => visited.get(Site(from)) else Outcome {})
  expect listed(count, from => outcomes[from].gained) == after.difference(before).keys().sorted()
  expect listed(count, from => outcomes[from].lost) == before.difference(after).keys().sorted()
  outcomes
}

fn apply_and_compare(edit view: View, edit model: Set<Link>, change: Change) -> List<Outcome> {
  before = closure(model)
  model.remove_all(Set.of(change.removed))
  model.extend(change.added)
  after = closure(model)

  count = view.trees.size
  var bare_links = copy view.links
  _ = compare_report(apply_to_links(change, edit bare_links), count, before, after)
  outcomes = compare_report(view.apply(change), count, before, after)
  expect listed(count, from => view.targets(from)) == after.keys().sorted()
  expect listed(count, to => view.sources(to)) == after.map(((from, to)) => (to, from)).sorted()
  expect view.pair_count == after.size
  outcomes
}

type FewSites = Site where it < 6
data Edit { from: FewSites, to: FewSites, is_removal: Bool }

test "any commits match the model" (commits: List<List<Edit>>) {
  var view = View(), model = Set<Link>()
  for _ in 0..6 { view.add_site() }
  for edits in commits {
    var change = Change {}
    for each_edit in edits {
      link = Link { from: each_edit.from, to: each_edit.to }
      if each_edit.is_removal { change.removed.push(link) } else { change.added.push(link) }
    }

    _ = apply_and_compare(edit view, edit model, change)
  }
}

// With a link or two for each site, loops form and break all the time.
test "a long run of small commits matches the model, by repairs and by rebuilds" {
  var rng = random.new(1), view = View(network(14, [])), model = Set<Link>()
  var repairs_with_survivors = 0, rebuilds = 0
  for _ in 0..300 {
    var change = Change {}
    for _ in 0..=rng.below(3) {
      if rng.below(44) < model.size {
        change.removed.push(model.key_at(rng.below(model.size)))
      } else {
        change.added.push(Link { from: Site(rng.below(14)), to: Site(rng.below(14)) })
      }
    }

    outcomes = apply_and_compare(edit view, edit model, change)
    repairs_with_survivors += outcomes.count(outcome => outcome.doubted > outcome.lost.size)
    rebuilds += outcomes.count(outcome => outcome.was_rebuilt)
  }

  expect repairs_with_survivors > 100 and rebuilds > 100
}

test "a change visits only the sources that reach it" {
  var view = View(network(6, [(0, 1), (1, 2), (2, 3), (4, 5)]))
  expect view.apply(Change { removed: as_links([(1, 2)]) }).keys().sorted() == [0, 1]
}
