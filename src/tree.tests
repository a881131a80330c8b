import ./samples { network }

test "a traversal follows links only in their direction" {
  links = network(4, [(0, 1), (1, 2), (3, 1)])
  expect Tree.build(links, 0).targets() == [1, 2]
  expect Tree.build(links, 2).targets() == []
}

test "a source isn't its own target, even on a loop" {
  expect Tree.build(network(2, [(0, 0), (0, 1), (1, 0)]), 0).targets() == [1]
}

test "a fresh traversal stores the shortest routes" {
  links = network(5, [(0, 1), (1, 2), (2, 3), (0, 2)])
  tree = Tree.build(links, 0)
  expect tree.route(3, proof_only(links)) == [0, 2, 3]
  expect tree.route(4, proof_only(links)) is none
}

test "a stored tree is refused if it lacks a site, or has a loop that supports itself" {
  cut_off = network(3, [(1, 2), (2, 1)])
  linked = network(3, [(0, 1), (1, 2), (2, 1)])
  var tree = Tree.build(linked, 0)
  expect tree.matches(linked) and not Tree.build(cut_off, 0).matches(linked)

  tree.supports[1] = Support { via: 2, hops: 3 }
  expect not tree.matches(cut_off)
}
