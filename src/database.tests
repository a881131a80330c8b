import ./plan
import ./samples { network }

// A ring of 1,000 sites has about a million pairs.
fn ring() -> Database {
  names = List.filled_by(1000, i => Name("s{i}"))
  links = network(1000, List.filled_by(1000, i => (Site(i), Site((i + 1) % 1000))))
  Database(Sites.restore(names, Map()), View(links), Set(), 0)
}

fn renames_until_snapshot(edit database: Database, name_size: Size) -> Int {
  var count = 0
  while not database.needs_checkpoint() {
    name = Name("{database.commit_number % 2}".repeat(name_size))
    _ = database.apply(plan.rename(database, "s0", name) else panic("the name is another"))
    count += 1
  }

  database.note_checkpoint()
  count
}

test "a large database's log stays short, even if its commits visit no pairs" {
  set_time_limit(120s)
  var database = ring()
  expect 1000 < renames_until_snapshot(edit database, 1) < 5000
  expect 100 < renames_until_snapshot(edit database, 10_000) < 1000
}
