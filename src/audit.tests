import ./links { Site }
import ./samples { network }
import ./view { View }

// Compares these links with the pairs that were derived from the other ones.
fn passes(actual: [(Site, Site)], derived_from: [(Site, Site)]) -> Bool {
  matches_fresh_traversal(network(3, actual), View(network(3, derived_from)).trees)
}

test "the right pairs pass" { expect passes([(0, 1), (1, 2)], [(0, 1), (1, 2)]) }

test "a missing pair fails, even in the last source" { expect not passes([(2, 0)], []) }

test "a pair that only a cut-off loop supports fails" {
  expect not passes([(1, 2), (2, 1)], [(0, 1), (1, 2), (2, 1)])
}

test "the right number of the wrong pairs fails" { expect not passes([(0, 1)], [(0, 2)]) }

test "a source with no row, or a row with no source, fails" {
  expect not matches_fresh_traversal(network(3, []), View(network(each(2, 4), [])).trees)
}
