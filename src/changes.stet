// A commit, and the change that it makes to the links, the rules or a name. The log and the history
// save these types, so their fields' names are part of the files' format.
import bytes { Bytes }
import ./links { Link, Site }
import ./rules { RuleChange }
import ./sites { Name, Rename, Sites, keeps_meanings, with_name }

// What one commit does. `removed` and `added` are its links, and the removals come first. A change
// that has a rename has nothing else.
pub data Change {
  removed: List<Link> = [],
  added: List<Link> = [],
  rules: RuleChange = RuleChange {},
  rename: Rename? = none,
}

// How many links it adds or removes.
pub fn Change.link_edit_count(self) -> Int { @removed.size + @added.size }

// How many links and rules it adds or removes.
pub fn Change.edit_count(self) -> Int { @link_edit_count() + @rules.size() }

// The sites that the changed links start from. A source that reaches none of them is unaffected.
pub fn Change.origins(self) -> Set<Site> {
  claim has_origins(result, self)

  var origins = Set<Site>()
  for link in @removed { origins.add(link.from) }
  for link in @added { origins.add(link.from) }
  origins
}

pub spec fn has_origins(origins: Set<Site>, change: Change) -> Bool {
  (every link in change.removed { origins.has(link.from) })
    and every link in change.added { origins.has(link.from) }
}

// Its change has only links and rules that really come or go. The new sites take the next numbers.
pub data Commit { number: Size, new_sites: List<Name>, change: Change }

pub Commit is Bytes { is_saved = true }

// Checks a commit that was read from a file.
pub fn Commit.can_follow(self, commit_number: Size, sites: Sites) -> Bool {
  site_count = sites.count() + @new_sites.size
  @number - 1 == commit_number
    and sites.can_add(@new_sites)
    and (if @change.rename is some(rename) {
      @new_sites.is_empty() and sites.can_rename(rename.site, rename.to)
    } else {
      true
    })
    and (@change.removed + @change.added).all(link => link.is_within(site_count))
    and (@change.rules.removed + @change.rules.added).all(rule => rule.is_within(site_count))
}

pub spec fn Commit.names_after(self, names: [Name]) -> [Name] {
  rename = @change.rename else return names + @new_sites
  with_name(names, rename.site, rename.to) + @new_sites
}

pub spec fn Commit.has_named(self, before: Sites, after: Sites) -> Bool {
  after.list() == @names_after(before.list())
    and keeps_meanings(before, after)
    and (@change.rename is not none or identical(after.earlier_names, before.earlier_names))
}

pub fn Commit.apply_names(self, edit sites: Sites) {
  claim @has_named(old sites, sites)

  if @change.rename is some(rename) { sites.rename(rename.site, rename.to) }
  sites.add_all(@new_sites)
}
