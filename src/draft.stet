// The edits that are waiting for a commit.
//
// A draft goes by the sites' current names, so that the last edit decides whichever names the user
// gave. So no earlier name may be passed to its methods.
import ./database { Database }
import ./rules { Kind }
import ./sites { Name }

// For each link or rule that the edits name, the last one decides whether it's wanted. `named` has
// the sites that the additions named, even those that were undone.
pub data Draft {
  is_wanted: Map<(Name, Name), Bool> = Map(),
  is_rule_wanted: Map<(Kind, Name, Name), Bool> = Map(),
  named: Set<Name> = Set(),
}

pub fn Draft.has_edits(self) -> Bool { @is_wanted.size + @is_rule_wanted.size > 0 }

// Whether the link would exist after a commit.
pub fn Draft.would_have_link(self, database: Database, from: Name, to: Name) -> Bool {
  @is_wanted.get((from, to)) else database.has_link_by_current_names(from, to)
}

pub fn Draft.would_have_rule(self, database: Database, kind: Kind, from: Name, to: Name) -> Bool {
  @is_rule_wanted.get((kind, from, to)) else database.has_rule_by_current_names(kind, from, to)
}
