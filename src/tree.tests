import ./samples { network }

test "a traversal follows links only in their direction" {
  links = network(4, [(0, 1), (1, 2), (3, 1)])
  expect Tree.build(links, 0).targets() == [1, 2]
  expect Tree.build(links, 2).targets() == []
}

test "a source isn't its own target, even on a loop" {
  expect Tree.build(network(2, [(0, 0), (0, 1), (1, 0)]), 0).targets() == [1]
}

test "a fresh traversal stores the shortest routes" {
  links = network(5, [(0, 1), (1, 2), (2, 3), (0, 2)])
  tree = Tree.build(links, 0)
  expect tree.route(3, proof_only(links)) == [0, 2, 3]
  expect tree.route(4, proof_only(links)) is none
}
