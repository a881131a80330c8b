// The sites' names. The engine works with numbers, which are given out in order and never reused.
import ./links { Site }

pub type Name = Text where is_name(it), "has to be one word, with no control characters"

// Names are printed as they are, between spaces.
fn is_name(text: Str) -> Bool {
  not text.is_empty() and text.chars.all(c => not c.is_space() and not c.is_unsafe_to_print())
}

pub data UnknownSite { name: Name }

UnknownSite is Shown {
  fn text(self) -> Text { "there's no site named {@name}" }
}

pub type Sites { pub readonly names: Set<Name> = Set() }

pub fn Sites.new() -> Sites { Sites {} }

pub fn Sites.count(self) -> Size { @names.size }

pub fn Sites.list(self) -> List<Name> { @names.keys() }

pub fn Sites.numbers(self) -> List<Site> { List.filled_by(@names.size, i => Site(i)) }

pub fn Sites.name(self, site: Site) -> Str { @names.key_at(site) }

pub fn Sites.find(self, name: Name) -> Site? {
  claim (result is not none) == @names.has(name)
  claim every site: Site {
    (result == site) == (site < @count() and @name(site) == name)
  }

  Site(try @names.position(name))
}

pub fn Sites.number(self, name: Name) -> Site { @find(name) else fail UnknownSite { name } }

// Whether the names are all new, and all different.
pub fn Sites.can_add(self, names: [Name]) -> Bool {
  claim result
    == (names.all_distinct(name => name) and every name in names { not @names.has(name) })

  Set.of(names).size == names.size and not names.any(name => @names.has(name))
}

pub fn Sites.add_all(edit self, names: [Name]) {
  require @can_add(names)
  claim @names.keys() == (old @names).keys() + names

  @names.extend(names)
}

pub fn Sites.in_order(self, sites: [Site]) -> List<Site> {
  require sites.all(site => site < @count())
  claim result == by_name(self, sites)

  sorted = sites.sorted_by(site => @name(site))
  proof stable_sorts_agree(
    sorted,
    by_name(self, sites),
    sites,
    (a, b) => name_of(self, a).less(name_of(self, b)),
  )
  sorted
}

pub spec fn name_of(sites: Sites, site: Site) -> [u8] {
  if site < sites.count() { sites.name(site).bytes } else { [] }
}

pub spec fn by_name(sites: Sites, list: [Site]) -> [Site] {
  claim is_permutation(result, list)

  list.sorted_by(site => name_of(sites, site))
}

test "a name is one printable word" {
  for text in ["hub-1", "Zürich", "#7", "add"] { expect Name.of(text) is not none }
  for text in ["", "a b", "a\tb", "a\n", "a\u{a0}b", "\u{1b}[2J"] { expect Name.of(text) is none }
}
