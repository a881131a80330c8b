import ./samples { as_links, network }

test "a link goes one way, and is stored once" {
  links = network(2, [(0, 1), (0, 1)])
  expect links.has(0, 1) and not links.has(1, 0)
  expect links.list() == as_links([(0, 1)]) and links.count == 1
  expect links.incoming[1].keys() == [0]
}

test "a change removes before it adds" {
  var links = network(3, [(0, 1), (1, 2)])
  links.apply(Change { removed: as_links([(0, 1), (1, 2), (2, 0)]), added: as_links([(1, 2)]) })
  expect links.list() == as_links([(1, 2)]) and links.count == 1
  expect links.incoming[1].is_empty()
}

test "undoing changes gives back the earlier links" {
  var links = network(3, [(0, 1), (1, 2)])
  first = Change { removed: as_links([(0, 1)]), added: as_links([(2, 0)]) }
  second = Change { removed: as_links([(2, 0), (1, 2)]), added: as_links([(0, 1), (0, 2)]) }
  links.apply(first)
  links.apply(second)
  links.undo([second, first])
  expect links.list() == as_links([(0, 1), (1, 2)])
}
