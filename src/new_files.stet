// Adds files to a database's folder, with the permissions and the group of its `head`.
//
// A file is made as a hidden draft, and gets its name only once it has those. Otherwise a kill
// could leave it with the wrong ones for good.
import file_details
import io

// Like `io.open_to_write`. Several programs may call it at once.
pub fn open_to_write(folder: Path, name: Str, durable: Bool = true) -> io.File {
  path: Path = "{folder}/{name}"
  if not io.exists(path) {
    // Another program may add the file first, and then remove this one's draft.
    create(folder, name, durable, _ => {}) catch io.Error { reason: :exists | :missing, .. } {}
    remove_drafts(folder, name)
  } else if durable {
    io.sync_parent(path)  // Whoever made it may have been killed before that.
  }

  io.open_to_write(path, create: false)
}

// Like `io.save_with`. The caller has to keep others from saving this file meanwhile.
pub fn save_with(folder: Path, name: Str, fill: fn(fn([u8]) fails io.Error) fails io.Error) {
  path: Path = "{folder}/{name}"
  if io.exists(path) { return io.save_with(path, fill: fill) }
  remove_drafts(folder, name)
  create(folder, name, true, fill)
}

fn create(
  folder: Path,
  name: Str,
  durable: Bool,
  fill: fn(fn([u8]) fails io.Error) fails io.Error,
) {
  head: Path = "{folder}/head"
  draft: Path = "{folder}/{draft_prefix(name)}{Random.below(1 << 60)}"
  mode = mode_of(head)
  io.stage_with(head, at: draft, durable: false, fill: fill)
  publish(draft, "{folder}/{name}", mode, durable) catch e {
    io.remove(draft, durable: false)
    fail e
  }
}

fn publish(draft: Path, path: Path, mode: Int, durable: Bool) {
  // A draft's mode is narrower than the head's if this user may not set its group.
  if mode_of(draft) != mode { file_details.chmod(draft, mode) }
  io.rename_new(draft, path, durable)
}

fn mode_of(path: Path) -> Int {
  (file_details.metadata(path, follow: true) else fail io.error(path, :missing)).mode & 0o777
}

fn draft_prefix(name: Str) -> Text { ".{name}.draft-" }

fn remove_drafts(folder: Path, name: Str) {
  for found in io.list_names(folder) {
    if found.starts_with(draft_prefix(name)) { io.remove("{folder}/{found}", durable: false) }
  }
}
