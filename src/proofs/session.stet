part of session

// A commit that has applied the edits by the sites' current names has done so by any of their
// names.
proof fn any_names_will_do(before: Session, after: Session) {
  require keeps_names(before, after) and keeps_meanings(before.database.sites, after.database.sites)
  require identical(after.database.sites.earlier_names, before.database.sites.earlier_names)
  require every from: Name, to: Name {
    after.database.has_link_by_current_names(from, to)
      == before.draft.would_have_link(before.database, from, to)
  }

  require every kind: Kind, from: Name, to: Name {
    after.database.has_rule_by_current_names(kind, from, to)
      == before.draft.would_have_rule(before.database, kind, from, to)
  }

  claim every name: Name { after.current(name) == before.current(name) }
  claim every from: Name, to: Name {
    after.has_link_by_any_names(from, to) == before.wants_link(from, to)
  }

  claim every kind: Kind, from: Name, to: Name {
    after.has_rule_by_any_names(kind, from, to) == before.wants_rule(kind, from, to)
  }

  prove every name: Name { after.current(name) == before.current(name) }
  prove every name: Name {
    after.database.sites.find(name) == after.database.sites.find_current(after.current(name))
  }
}

// After a rename, the new name means what the old one did, and every other means what it did.
proof fn both_names_agree(before: Sites, after: Sites, old_name: Name, new_name: Name) {
  require before.find(old_name) is some(site)
    and after.list() == with_name(before.list(), site, new_name)
  require keeps_meanings(before, after)
  claim every name: Name {
    after.find(name) == before.find(if name == new_name { old_name } else { name })
  }
}
