part of database

// This is one step of `plan`'s loop. New names leave the earlier links' numbers as they were.
proof fn one_more_edit(
  database: Database,
  draft: Draft,
  names_before: [Name],
  before: Change,
  names: [Name],
  change: Change,
  link: Link,
  from: Name,
  to: Name,
) {
  require has_only_edits(database, draft, names_before, before) and names_before.is_prefix_of(names)
  require is_named(names, link.from, from) and is_named(names, link.to, to)
  require draft.is_wanted.get((from, to)) == not database.has_link(from, to)
  require if database.has_link(from, to) {
    change.removed == before.removed + [link] and change.added == before.added
  } else {
    change.added == before.added + [link] and change.removed == before.removed
  }

  claim has_only_edits(database, draft, names, change)
  claim covers_edit(database, draft, names, change, from, to)
  claim every start: Name, end: Name {
    if covers_edit(database, draft, names_before, before, start, end) {
      covers_edit(database, draft, names, change, start, end)
    }
  }
}

// Once a draft's commit has been applied, the links are those that the draft asked for.
pub proof fn draft_takes_effect(before: Database, draft: Draft, change: Change, after: Database) {
  require is_net_effect(before, draft, after.sites.list(), change)
  require before.sites.list().is_prefix_of(after.sites.list())
  require is_applied(before.view.links, change, after.view.links)
  claim every from: Name, to: Name {
    after.has_link(from, to) == before.would_have(draft, from, to)
  }
}
