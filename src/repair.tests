import ./samples { as_links, network }

// Returns what a change does to the pairs of site 0, in a network of eight sites.
fn outcome_of(
  start: [(Site, Site)],
  removed: [(Site, Site)],
  added: [(Site, Site)] = [],
) -> Outcome {
  before = network(8, start)
  change = Change { removed: as_links(removed), added: as_links(added) }
  var links = copy before, tree = Tree.build(before, 0)
  links.apply(change)
  outcome = update(edit tree, links, change, change.origins(), proof_only(before))
  Outcome { ..outcome, gained: outcome.gained.sorted(), lost: outcome.lost.sorted() }
}

// These keep a test's own links to a small part of the tree.
const branches: List<(Site, Site)> = [(0, 4), (0, 5), (0, 6), (0, 7)]

test "a loop that's cut off doesn't keep itself reachable" {
  start = branches + [(0, 1), (1, 2), (2, 3), (3, 1)]
  expect outcome_of(start, [(0, 1)]) == Outcome { lost: [1, 2, 3], doubted: 3, links_visited: 6 }
}

test "pairs that survive by another route are doubted, and not lost" {
  start = branches + [(0, 1), (1, 2), (2, 3), (3, 1), (4, 5), (5, 2)]
  expect outcome_of(start + [(0, 2)], [(0, 2)]) == Outcome { doubted: 2, links_visited: 7 }
}

test "a pair that's moved to a new link in the same change is neither lost nor gained" {
  expect outcome_of(branches + [(0, 1), (1, 2)], [(0, 1)], [(4, 3), (3, 1)])
    == Outcome { gained: [3], doubted: 2, links_visited: 5 }
}

test "a new link from a site that's lost gains nothing" {
  expect outcome_of(branches + [(0, 1)], [(0, 1)], [(1, 2)])
    == Outcome { lost: [1], doubted: 1, links_visited: 1 }
}

test "removing a link that supports no pair puts nothing in doubt" {
  expect outcome_of(branches + [(4, 5), (4, 0), (0, 0)], [(4, 5), (4, 0), (0, 0)]) == Outcome {}
}

test "a tree is rebuilt once over half of its pairs are in doubt" {
  start: List<(Site, Site)> = [(0, 1), (1, 2), (0, 3), (0, 4), (4, 2)]
  expect outcome_of(start, [(0, 1)]) == Outcome { lost: [1], doubted: 2, links_visited: 3 }
  expect outcome_of(start + [(1, 5)], [(0, 1)])
    == Outcome { lost: [1, 5], links_visited: 5, was_rebuilt: true }
}

test "a tree is rebuilt if the search for other support would try more links than it has" {
  start: List<(Site, Site)> = [(0, 1), (0, 2), (3, 1), (4, 1), (5, 1)]
  expect outcome_of(start, [(0, 1)]) == Outcome { lost: [1], doubted: 1, links_visited: 3 }
  expect outcome_of(start + [(6, 1)], [(0, 1)])
    == Outcome { lost: [1], links_visited: 1, was_rebuilt: true }
}

test "a change that's larger than a tree rebuilds it only if it touches it" {
  expect outcome_of([(0, 1)], [], [(1, 2), (2, 3)])
    == Outcome { gained: [2, 3], links_visited: 3, was_rebuilt: true }
  expect outcome_of([(0, 1)], [], [(2, 1), (2, 3)]) == Outcome {}
}

test "the links that a large change removes count as visited, even if no pair is lost" {
  spare: List<(Site, Site)> = [(0, 0), (1, 0), (1, 1)]
  expect outcome_of(spare + [(0, 1)], spare) == Outcome { links_visited: 4, was_rebuilt: true }
}
