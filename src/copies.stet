// Writes corrected copies into a new folder, OUT. Nothing else changes the disk.
import file_details
import io
import system
import unix { FileInfo }
import ./census { Census, Identity }

// The tree, which is open only for reading, and a new folder outside it.
pub type Destination { tree: io.Folder, out: io.Folder }

pub data InsideTree { path: Text }

// Until its copies are written, a folder has to let us in, and mustn't let anyone else.
const private_folder = 0o700

// Makes OUT, or else fails with nothing made.
pub fn Destination.create(tree_path: Path, out_path: Path, census: Census) -> Destination {
  tree = io.Folder.open_to_read(tree_path)
  if would_lie_inside(out_path, tree, census) { fail InsideTree { path: out_path.display() } }
  file_details.make_folder(out_path, private_folder, durable: false)
  out = io.Folder.open_to_edit(out_path) catch e {
    _ = io.remove_folder_if_empty(out_path, durable: false)
    fail e
  }

  Destination { tree, out }
}

// This judges the folder that would hold OUT. Its real path sees through links, and its identity
// through a second mount or a disk that ignores case. `io.is_within` would do only the first, and
// would need the limits to let the program edit the tree.
fn would_lie_inside(out_path: Path, tree: io.Folder, census: Census) -> Bool {
  parent = match FileInfo.open_parent(out_path, :read) {
    :ok(handle) => handle
    :failed(reason) => fail io.error(out_path, reason)
  }

  identity = Identity.of(file_details.metadata_of(parent))
  if identity == Identity.of(file_details.metadata_of(tree))
      or census.subfolders.any((_, folder) => folder.identity == identity) {
    return true
  }

  top = real_path(tree.handle) catch reason { fail tree.error("", reason) }
  holder = real_path(parent) catch reason { fail io.error(out_path, reason) }
  top == "/" or holder.starts_with("{top}/")
}

fn real_path(handle: system.OpenFile) -> Text {
  match FileInfo.real_path_of(handle) {
    :ok(path) => path
    :failed(reason) => fail reason
  }
}
