// Writes corrected copies into a new folder, OUT. Nothing else changes the disk.
part permissions

import codec
import cores
import file_details
import io
import system { FsError, OpenFile }
import unix { FileControl, FileInfo, Process }
import ./access { Permissions }
import ./census { Census, Identity, Version }
import ./characters
import ./corrections { Correction }
import ./folders { parent_of }
import ./pastes { Screen }
import ./transcoder { BadLine, Target, Transcoder, text_of_copy }

// The tree, which is open only for reading, and a new folder outside it.
pub type Destination { tree: io.Folder, out: io.Folder }

pub data InsideTree { path: Text }

pub InsideTree is Shown {
  fn text(self) -> LogLine { "{@path} would lie inside the tree" }
}

// Why a name got no copy.
pub type Refusal =
  | bad_line(BadLine)
  | changed
  | unreadable(FsError)
  | unwritable(FsError)
  | too_open

// `unfinished_folders` are those in OUT that couldn't be given their permissions, or be removed.
// `private_folders` are those whose permissions would have let in others than their originals do.
pub data Conversion {
  written: List<(Text, Target)> = [],
  refused: List<(Text, Refusal)> = [],
  unfinished_folders: List<(Text, FsError)> = [],
  private_folders: List<Text> = [],
}

// Until it has its permissions, a file or a folder has to let us in, and mustn't let anyone else.
const private_file = 0o600
const private_folder = 0o700

const piece_size = 1 << 16

// Makes OUT, or else fails with nothing made.
pub fn Destination.create(tree_path: Path, out_path: Path, census: Census) -> Destination {
  tree = io.Folder.open_to_read(tree_path)
  if would_lie_inside(out_path, tree, census) { fail InsideTree { path: out_path.display() } }
  file_details.make_folder(out_path, private_folder, durable: false)
  out = io.Folder.open_to_edit(out_path) catch e {
    _ = io.remove_folder_if_empty(out_path, durable: false)
    fail e
  }

  Destination { tree, out }
}

// This judges the folder that would hold OUT. Its real path sees through links, and its identity
// through a second mount or a disk that ignores case. `io.is_within` would do only the first, and
// would need the limits to let the program edit the tree.
fn would_lie_inside(out_path: Path, tree: io.Folder, census: Census) -> Bool {
  parent = match FileInfo.open_parent(out_path, :read) {
    :ok(handle) => handle
    :failed(reason) => fail io.error(out_path, reason)
  }

  identity = Identity.of(file_details.metadata_of(parent))
  if identity == Identity.of(file_details.metadata_of(tree))
      or census.folders.any((_, folder) => folder.identity == identity) {
    return true
  }

  top = real_path(tree.handle) catch reason { fail tree.error("", reason) }
  holder = real_path(parent) catch reason { fail io.error(out_path, reason) }
  top == "/" or holder.starts_with("{top}/")
}

fn real_path(handle: OpenFile) -> Text {
  match FileInfo.real_path_of(handle) {
    :ok(path) => path
    :failed(reason) => fail reason
  }
}

pub fn Destination.write_all(self, planned: [Correction], census: Census) -> Conversion {
  refusals = cores.map(planned, item => @refusal_of(item))
  var conversion = Conversion {}
  for at, item in planned {
    match refusals[at] {
      none => conversion.written.push((item.path, item.target))
      some(refusal) => conversion.refused.push((item.path, refusal))
    }
  }

  // Inner folders come first, since a folder's permissions may shut us out of it.
  for folder in reverse folders.Tree.of(planned.map(item => parent_of(item.path))).numbers.keys() {
    is_finished = @finish_folder(folder, census) catch e {
      cause = match e {
        FsError(reason) => reason
        io.Error(failure) => failure.reason
      }

      conversion.unfinished_folders.push((folder, cause))
      continue
    }

    if not is_finished { conversion.private_folders.push(folder) }
  }

  conversion
}

// Gives a folder its original's permissions, or removes it if none of its copies could be written.
// Returns false if it has to stay private.
fn Destination.finish_folder(self, path: Str, census: Census) -> Bool {
  surveyed = census.folders.get(path) else panic("the walk entered each folder above a file")
  if path.is_empty() { return open_up(@out, @tree, surveyed.identity) }
  _ = @out.remove_folder_if_empty(path, durable: false)
  if not @out.exists(path) { return true }
  open_up(@out.subfolder(path), @tree.subfolder(path), surveyed.identity)
}

fn open_up(folder: io.Folder, original: io.Folder, surveyed: Identity) -> Bool {
  if Identity.of(file_details.metadata_of(original)) != surveyed { fail FsError.changed }
  give_default_acl(folder.handle, original.handle)
  is_given = give_permissions(folder.handle, permissions_of(original.handle)) catch reason {
    set_mode(folder.handle, private_folder)
    fail reason
  }

  if not is_given { set_mode(folder.handle, private_folder) }
  is_given
}

// Tries to write a copy, and returns none if it did.
fn Destination.refusal_of(self, item: Correction) -> Refusal? {
  draft = "unfinished-{codec.hex(Random.bytes(16))}"
  @write(item, draft) catch e {
    @out.remove(draft, durable: false) catch stuck { return :unwritable(stuck.reason) }
    return match e {
      Refusal(refusal) => refusal
      io.Error(failure) => :unwritable(failure.reason)
      FsError(reason) => :unwritable(reason)
    }
  }

  none
}

// Writes a copy under the name `draft`, and gives it its own name only once it's whole.
fn Destination.write(self, item: Correction, draft: Str) {
  // Only a draft that has all of the text, and is on the disk, gets a copy's name.
  claim before io.Folder.rename_new(_, from, to, _, _) {
    from == draft and to == item.path and transcode returned none and io.File.sync returned _
  }

  claim before io.Folder.rename_new(_, _, _, _, _) { doubtful_paste returned none }
  claim if succeeds { io.Folder.rename_new returned _ }

  // None of the text is written until the draft is known to let in nobody else.
  claim before transcode(_, _, _) { give_permissions returned true }

  original = @tree.open(item.path) catch e { fail Refusal.unreadable(e.reason) }
  permissions = permissions_of(original.handle) catch reason { fail Refusal.unreadable(reason) }
  check_unchanged(original, item)
  var output = Output { file: @out.create_new(draft, replacing: none, mode: private_file) }
  if not give_permissions(output.file.handle, permissions) { fail Refusal.too_open }
  bad_line = earlier(doubtful_paste(original, item), transcode(original, item, edit output))

  // If the file has changed meanwhile, that may be all that's wrong with the line.
  check_unchanged(original, item)
  if bad_line is some(line) { fail Refusal.bad_line(line) }

  output.file.sync()
  folder = parent_of(item.path)
  if not folder.is_empty() {
    @out.make_folders(folder, mode: private_folder, durable: false)
  }

  @out.rename_new(draft, item.path, durable: false)
}

fn check_unchanged(original: io.File, item: Correction) {
  metadata = file_details.metadata_of(original) catch e { fail Refusal.unreadable(e.reason) }
  if item.version != Version.of(metadata) { fail Refusal.changed }
}

// A tie goes to `one`.
fn earlier(one: BadLine?, other: BadLine?) -> BadLine? {
  first = one else return other
  if other is some(second) and second.number < first.number { second } else { first }
}

// This takes a reading of its own, since a run is judged by all of its lines, and `transcode` may
// stop in the middle of one. Most files have no run to judge.
fn doubtful_paste(original: io.File, item: Correction) -> BadLine? {
  var screen = Screen.new(item.source, item.setting), piece = List<u8>(), at = 0
  while screen.needs_more() {
    piece.grow_to(piece_size, 0)
    size = original.read_at(at, edit piece) catch e { fail Refusal.unreadable(e.reason) }
    is_last = size < piece_size
    at += screen.read(piece[..size], is_last)
    if is_last { break }
  }

  screen.finish()
}

// A new file, and for proofs, what's been put in it.
type Output { file: io.File, contents: ProofOnly<List<u8>> = proof_only([]) }

fn Output.add(edit self, bytes: [u8]) {
  claim io.File.add.calls.size <= 1
  claim if succeeds {
    @contents == old @contents + bytes and any io.File.add(_, added) returned _ { added == bytes }
  }

  @file.add(bytes)
  @contents = proof_only(@contents + bytes)
}

// Writes the original's text, and stops at the first line that can't be converted.
fn transcode(original: io.File, item: Correction, edit output: Output) -> BadLine? {
  proved require output.contents.is_empty()
  claim never uses files except [files.read, Output.add]

  // A copy reads as exactly its original's text, and a file is refused only for a flaw that it has.
  claim every contents: List<u8> {
    if succeeds and io.holds(original.name, contents) {
      text = text_of_copy(contents, item.source, item.target)
      match result {
        none =>
          text is not none and characters.all_of(item.target.encoding, output.contents) == text
        some(line) => line.flaw.spoils(text, item.target)
      }
    }
  }

  var piece = List.filled(piece_size, u8(0)), at = 0, out = List<u8>()
  var converter = Transcoder.start(item.source, item.target, edit out)
  loop {
    invariant piece.size == piece_size and at >= 0
    invariant converter.target == item.target and converter.written == output.contents + out
    invariant every contents: List<u8> {
      if io.holds(original.name, contents) {
        at <= contents.size
          and converter.final_text(contents[at..])
            == text_of_copy(contents, item.source, item.target)
      }
    }

    size = original.read_at(at, edit piece) catch e { fail Refusal.unreadable(e.reason) }
    prove every contents: List<u8> {
      if io.holds(original.name, contents) {
        at + size <= contents.size and contents[at..] == piece[..size] + contents[at + size..]
      }
    }

    is_last = size < piece_size
    at += converter.convert(piece[..size], is_last, edit out) catch line { return line }
    output.add(out)
    if is_last { return none }
    out.clear()
  }
}
