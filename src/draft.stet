// The edits that are waiting for a commit.
//
// A draft goes by the sites' current names, so that the last edit decides whichever names the user
// gave. So no earlier name may be passed to its edits.
import io
import ./database { Database }
import ./mistakes { Mistake }
import ./rules { Kind }
import ./sites { Name }

// For each link or rule that the edits name, the last one decides whether it's wanted. `named` has
// the sites that the additions named, even those that were undone.
pub data Draft {
  is_wanted: Map<(Name, Name), Bool> = Map(),
  is_rule_wanted: Map<(Kind, Name, Name), Bool> = Map(),
  named: Set<Name> = Set(),
}

pub fn Draft.has_edits(self) -> Bool { @is_wanted.size + @is_rule_wanted.size > 0 }

// Whether the link would exist after a commit.
pub fn Draft.would_have_link(self, database: Database, from: Name, to: Name) -> Bool {
  @is_wanted.get((from, to)) else database.has_link_by_current_names(from, to)
}

pub fn Draft.would_have_rule(self, database: Database, kind: Kind, from: Name, to: Name) -> Bool {
  @is_rule_wanted.get((kind, from, to)) else database.has_rule_by_current_names(kind, from, to)
}

// Whether a removal or a rule may name this site.
pub fn Draft.knows(self, database: Database, name: Name) -> Bool {
  database.sites.find(name) is not none or @named.has(name)
}

pub fn Draft.add(edit self, from: Name, to: Name) {
  @is_wanted[(from, to)] = true
  @named.add(from)
  @named.add(to)
}

pub fn Draft.remove(edit self, database: Database, from: Name, to: Name) {
  if not @knows(database, from) { fail Mistake.unknown_site(from) }
  if not @knows(database, to) { fail Mistake.unknown_site(to) }

  // This can't be told from a commit that's being sent again.
  if not @would_have_link(database, from, to) {
    io.print_error("reach: warning: there's no link from {from} to {to} to remove")
  }

  @is_wanted[(from, to)] = false
}

pub fn Draft.set_rule(edit self, database: Database, wanted: Kind?, from: Name, to: Name) {
  if not @knows(database, from) { fail Mistake.unknown_site(from) }
  if not @knows(database, to) { fail Mistake.unknown_site(to) }
  if from == to { fail Mistake.same_site(from) }

  if wanted is none and not Kind.all.any(kind => @would_have_rule(database, kind, from, to)) {
    io.print_error("reach: warning: there's no rule from {from} to {to} to release")
  }

  @is_rule_wanted[(:require, from, to)] = wanted == :require
  @is_rule_wanted[(:forbid, from, to)] = wanted == :forbid
}
