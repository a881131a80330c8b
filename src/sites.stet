// The sites' names. The engine works with numbers, which are given out in order and never reused.
import ./changes { Change }
import ./links { Site }
import ./mistakes { Mistake }

pub type Name = Text where is_name(it), "has to be one word, with no control characters"

// Names are printed as they are, between spaces.
fn is_name(text: Str) -> Bool {
  not text.is_empty() and text.chars.all(c => not c.is_space() and not c.is_unsafe_to_print())
}

// `from` is the name that the site had until then.
pub data Rename { site: Site, from: Name, to: Name }

// `names` has each site's current name, at its number. A name that a site has given up stays its
// own.
pub type Sites {
  pub readonly names: Set<Name> = Set(),
  pub readonly earlier_names: Map<Name, Site> = Map(),
}
  // No name means two sites.
  claim every name, site in @earlier_names { site < @names.size and not @names.has(name) }

pub fn Sites.new() -> Sites { Sites {} }

pub fn Sites.restore(names: [Name], take earlier_names: Map<Name, Site>) -> Sites {
  require Sites.can_restore(names, earlier_names)
  claim result.list() == names and identical(result.earlier_names, old earlier_names)

  Sites { names: Set.of(names), earlier_names }
}

// Checks names that were read from a file.
pub fn Sites.can_restore(names: [Name], earlier_names: Map<Name, Site>) -> Bool {
  current = Set.of(names)
  current.size == names.size
    and earlier_names.all((name, site) => site < names.size and not current.has(name))
}

pub fn Sites.count(self) -> Size { @names.size }

pub fn Sites.list(self) -> List<Name> { @names.keys() }

pub fn Sites.numbers(self) -> List<Site> { List.filled_by(@names.size, i => Site(i)) }

pub fn Sites.name(self, site: Site) -> Str { @names.key_at(site) }

// The site that has this name now.
pub fn Sites.find_current(self, name: Name) -> Site? {
  claim (result is not none) == @names.has(name)
  claim every site: Site {
    (result == site) == (site < @count() and @name(site) == name)
  }

  Site(try @names.position(name))
}

// The site that has this name, or has had it.
pub fn Sites.find(self, name: Name) -> Site? {
  claim every site: Site {
    (result == site)
      == (site < @count() and (@name(site) == name or @earlier_names.get(name) == site))
  }

  @find_current(name) else @earlier_names.get(name)
}

pub fn Sites.number(self, name: Name) -> Site { @find(name) else fail Mistake.unknown_site(name) }

// What the site is called now. A name that no site has had stays as it is.
pub fn Sites.current_name(self, name: Name) -> Name {
  claim @find_current(result) == @find(name) and not @earlier_names.has(result)
  claim if @find(name) is none { result == name }

  if @earlier_names.get(name) is some(site) { @names.key_at(site) } else { name }
}

// Whether the names are all new, and all different.
pub fn Sites.can_add(self, names: [Name]) -> Bool {
  claim result == (names.all_distinct(name => name) and every name in names { @find(name) is none })

  Set.of(names).size == names.size and names.all(name => @find(name) is none)
}

// The names have to pass `can_add`.
pub fn Sites.add_all(edit self, names: [Name]) {
  claim @names.keys() == (old @names).keys() + names
  claim identical(@earlier_names, old @earlier_names)
  claim keeps_meanings(old self, self)

  for name in names { @add(name) }
}

fn Sites.add(edit self, name: Name) {
  require @find(name) is none
  claim @names.keys() == (old @names).keys() + [name]
  claim identical(@earlier_names, old @earlier_names)

  @names.add(name)
}

// Every name means the site that it did before, and the only other names are the sites' current
// ones.
pub spec fn keeps_meanings(before: Sites, after: Sites) -> Bool {
  every name: Name, site: Site {
    (after.find(name) == site) == (before.find(name) == site or after.find_current(name) == site)
  }
}

// They have the same current names, and the same earlier ones.
pub spec fn Sites.is_same(self, other: Sites) -> Bool {
  @list() == other.list()
    and every name: Name, site: Site { (@find(name) == site) == (other.find(name) == site) }
}

pub spec fn with_name(names: [Name], site: Site, name: Name) -> [Name] {
  claim result.size == names.size
  claim every at in 0..names.size {
    result[at] == if at == site { name } else { names[at] }
  }

  if site < names.size { names[..site] + [name] + names[site + 1..] } else { names }
}

// Whether the site exists, and could change to this name: it's new, or an earlier one of its own.
pub fn Sites.can_rename(self, site: Site, name: Name) -> Bool {
  site < @count() and not @names.has(name) and (@earlier_names.get(name) else site) == site
}

pub fn Sites.rename(edit self, site: Site, name: Name) {
  require @can_rename(site, name)
  claim @list() == with_name((old self).list(), site, name)
  claim keeps_meanings(old self, self)

  given_up = copy @names.key_at(site)
  @names.add(name)
  @names.swap_remove(given_up)  // This moves the last name, which is the new one, into the gap.
  @earlier_names.swap_remove(name)
  @earlier_names[given_up] = site
}

// Returns a copy with the changes' renames taken back, given the latest first.
pub fn Sites.before(self, changes: [Change]) -> Sites {
  claim are_names_before(result, changes, self)

  var sites = copy self
  for at, change in changes {
    invariant are_names_before(sites, changes[..at], self)

    if change.rename is some(rename) { sites.rename(rename.site, rename.from) }
  }

  sites
}

// Each site has the name that it gave up at its earliest rename among the changes, or else today's.
pub spec fn are_names_before(before: Sites, changes: [Change], now: Sites) -> Bool {
  before.count() == now.count() and every site in 0..now.count() {
    before.list()[site] == (first_given_up(site, changes) else now.list()[site])
  }
}

spec fn first_given_up(site: Int, changes: [Change]) -> Name? {
  claim if (every change in changes { change.rename is none }) { result is none }

  earliest = try changes.last()
  if earliest.rename is some(rename) and rename.site == site { return rename.from }
  first_given_up(site, changes[..changes.size - 1])
}

pub fn Sites.in_order(self, sites: [Site]) -> List<Site> {
  require sites.all(site => site < @count())
  claim result == by_name(self, sites)

  sorted = sites.sorted_by(site => @name(site))
  proof stable_sorts_agree(
    sorted,
    by_name(self, sites),
    sites,
    (a, b) => name_of(self, a).less(name_of(self, b)),
  )
  sorted
}

pub spec fn name_of(sites: Sites, site: Site) -> [u8] {
  if site < sites.count() { sites.name(site).bytes } else { [] }
}

pub spec fn by_name(sites: Sites, list: [Site]) -> [Site] {
  claim is_permutation(result, list)

  list.sorted_by(site => name_of(sites, site))
}

test "a name is one printable word" {
  for text in ["hub-1", "Zürich", "#7", "add"] { expect Name.of(text) is not none }
  for text in ["", "a b", "a\tb", "a\n", "a\u{a0}b", "\u{1b}[2J"] { expect Name.of(text) is none }
}

test "a renamed site keeps its number, and all of its names" {
  var sites = Sites()
  sites.add_all(["a", "b", "c"])
  site: Site = each(0, 1, 2)
  first = copy sites.list()[site]
  var expected = sites.list()
  for name in ["x", "y", first, "x"] {
    sites.rename(site, name)
    expected[site] = name
    expect sites.list() == expected and sites.current_name(first) == name
  }

  for name in [first, "x", "y"] {
    expect sites.find(name) == site
    expect not sites.can_add([name]) and not sites.can_rename((site + 1) % 3, name)
  }

  expect sites.find("z") is none and sites.current_name("z") == "z"
  expect not sites.can_rename(3, "z")
}
