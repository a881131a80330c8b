// The file `snapshot`, which has every pair and its support as of one commit.
//
// It holds a sealed row for each source, then a sealed catalog, and then the catalog's offset in
// eight bytes. The rows are sealed one by one, so that each can be read without the others.
import bytes { Bytes }
import io
import ./database { Database }
import ./history { Batch }
import ./links { Link, Site }
import ./log { Version }
import ./new_files
import ./rules { Rule }
import ./sealed { Damaged, seal, unseal }
import ./sites { Name, Sites }
import ./tree { Support, Tree }

data Catalog {
  commit_number: Size,
  names: List<Name>,
  links: List<Link>,
  row_ends: List<Size>,
  commits_checksum: u64 = 0,
  batches: List<Batch> = [],
  rules: List<Rule> = [],
  earlier_names: Map<Name, Site> = Map(),
}

data Row { sites: List<Site>, vias: List<Site>, hops: List<u32> }

Catalog is Bytes {
  is_saved = true
  commits_checksum as "history"
}

Row is Bytes { is_saved = true }

const trailer_size = 8

// Replaces the file atomically.
pub fn save(folder: Path, database: Database, commits_checksum: u64, batches: [Batch]) {
  new_files.save_with(folder, "snapshot", add => {
    var row_ends = List<Size>(), end: Size = 0
    for tree in database.view.trees {
      block = seal(bytes.encode(Row.of(tree)))
      add(block)
      end += block.size
      row_ends.push(end)
    }

    catalog = Catalog {
      commit_number: database.commit_number,
      names: database.sites.list(),
      links: database.view.links.list(),
      row_ends,
      commits_checksum,
      batches,
      rules: database.rules.keys(),
      earlier_names: database.sites.earlier_names,
    }

    add(seal(bytes.encode(catalog)))
    add(u64(end).le_bytes())
  })
}

fn Row.of(tree: Tree) -> Row {
  Row {
    sites: tree.supports.keys(),
    vias: tree.supports.map((_, support) => support.via),
    hops: tree.supports.map((_, support) => support.hops),
  }
}

// An open snapshot, which stays readable if a checkpoint replaces the file.
pub type Snapshot { file: io.File, catalog: Catalog }

// Returns none if there's no such file.
pub fn open(folder: Path) -> Snapshot? {
  file = io.open("{folder}/snapshot") catch io.Error { reason: :missing, .. } { return none }
  catalog = read_catalog(file) else fail damaged("has a catalog that can't be read")
  Snapshot { file, catalog }
}

fn read_catalog(file: io.File) -> Catalog? {
  end = try Size.of(file.size() - trailer_size)
  start = try Size.of(try (try file.read_exact(end, trailer_size)).le64(0))
  block = try file.read_exact(start, try Size.of(end - start))
  catalog = try bytes.try_decode<Catalog>(try unseal(block))
  if catalog.is_consistent(start) { catalog } else { none }
}

fn Catalog.is_consistent(self, rows_size: Size) -> Bool {
  @row_ends.size == @names.size
    and @row_ends.is_sorted()
    and @row_ends.all(end => end <= rows_size)
    and Sites.can_restore(@names, @earlier_names)
    and @links.all(link => link.is_within(@names.size))
    and @rules.all(rule => rule.is_within(@names.size))
}

pub fn Snapshot.version(self) -> Version {
  Version { commit_number: @catalog.commit_number, commits_checksum: @catalog.commits_checksum }
}

pub fn Snapshot.names(self) -> [Name] { @catalog.names }

pub fn Snapshot.earlier_names(self) -> read Map<Name, Site> { @catalog.earlier_names }

pub fn Snapshot.links(self) -> [Link] { @catalog.links }

pub fn Snapshot.rules(self) -> [Rule] { @catalog.rules }

pub fn Snapshot.batches(self) -> [Batch] { @catalog.batches }

// The caller still has to check the tree against the links.
pub fn Snapshot.read_tree(self, source: Site) -> Tree {
  claim if succeeds { result.source == source }

  start = if source == 0 { 0 } else { @catalog.row_ends[source - 1] }
  block = @file.read_exact(start, @catalog.row_ends[source] - start)
    else fail damaged("has been cut short")
  decode_tree(source, block) else fail damaged("has a row of pairs that can't be read")
}

fn decode_tree(source: Site, block: [u8]) -> Tree? {
  row = try bytes.try_decode<Row>(try unseal(block))
  if row.vias.size != row.sites.size or row.hops.size != row.sites.size { return none }

  var tree = Tree { source, supports: Map() }
  tree.supports.reserve(row.sites.size)
  for at, site in row.sites {
    tree.supports[site] = Support { via: row.vias[at], hops: row.hops[at] }
  }

  tree
}

pub fn damaged(problem: Str) -> Damaged { Damaged { file: "snapshot", problem } }
