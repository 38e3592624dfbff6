part of copies

// Makes OUT before the copies are written, and finishes its folders afterwards.

pub data InsideTree { path: Text }

pub InsideTree is Shown {
  fn text(self) -> LogLine { "{@path} would lie inside the tree" }
}

// Makes OUT, or else fails with nothing made.
pub fn Destination.create(tree_path: Path, out_path: Path, census: Census) -> Destination {
  tree = io.Folder.open_to_read(tree_path)
  if would_lie_inside(out_path, tree, census) { fail InsideTree { path: out_path.display() } }
  file_details.make_folder(out_path, private_folder, durable: false)
  out = io.Folder.open_to_edit(out_path) catch e {
    _ = io.remove_folder_if_empty(out_path, durable: false)
    fail e
  }

  Destination { tree, out }
}

// This judges the folder that would hold OUT. Its real path sees through links, and its identity
// through a second mount or a disk that ignores case. `io.is_within` would do only the first, and
// would need the limits to let the program edit the tree.
fn would_lie_inside(out_path: Path, tree: io.Folder, census: Census) -> Bool {
  parent = match FileInfo.open_parent(out_path, :read) {
    :ok(handle) => handle
    :failed(reason) => fail io.error(out_path, reason)
  }

  identity = Identity.of(file_details.metadata_of(parent))
  if identity == Identity.of(file_details.metadata_of(tree))
      or census.folders.any((_, folder) => folder.identity == identity) {
    return true
  }

  top = real_path(tree.handle) catch reason { fail tree.error("", reason) }
  holder = real_path(parent) catch reason { fail io.error(out_path, reason) }
  top == "/" or holder.starts_with("{top}/")
}

fn real_path(handle: OpenFile) -> Text {
  match FileInfo.real_path_of(handle) {
    :ok(path) => path
    :failed(reason) => fail reason
  }
}

// Gives a folder its original's permissions, or removes it if none of its copies could be written.
fn Destination.finish_folder(self, path: Str, census: Census) {
  surveyed = census.folders.get(path) else panic("the walk entered each folder above a file")
  if path.is_empty() { return open_up(@out, @tree, surveyed.identity) }
  _ = @out.remove_folder_if_empty(path, durable: false)
  if not @out.exists(path) { return }
  open_up(@out.subfolder(path), @tree.subfolder(path), surveyed.identity)
}
