import system { FakeDisk }
import ./samples { outline }

with Fs, Disk, FileInfo, FileControl = FakeDisk.new()

fn paths_of(census: Census) -> List<Text> { census.files.map(file => file.paths.join(" = ")) }

test "hard links are one file, and copies are two" {
  Fs.write_file("top/a/one", "text\n")
  Fs.write_file("top/b/copy", "text\n")
  file_details.make_hard_link("top/a/one", "top/b/link")
  expect paths_of(take_census("top", false)) == ["a/one = b/link", "b/copy"]
}

test "what isn't a text file is set aside, with the reason" {
  Fs.write_file("outside/secret", "text\n")
  Fs.write_file("top/.git/config", "text\n")
  Fs.write_file("top/logo", [0x89, 0, 1])
  file_details.make_symlink("../outside", "top/out")
  file_details.make_pipe("top/pipe", 0o600)
  census = take_census("top", false)
  expect census.files.is_empty() and census.unreadable.is_empty()
  expect census.set_aside.map(item => "{item.path} {item.reason.name}")
    == [".git version_control", "logo binary", "out symbolic_link", "pipe special_file"]
}

test "a mount is entered unless the survey stays on one file system" {
  Fs.write_file("top/disk/a", "text\n")
  Fs.mount("top/disk")
  expect paths_of(take_census("top", false)) == ["disk/a"]
  census = take_census("top", true)
  expect census.folders.keys() == [""]
  expect census
    == Census { folders: census.folders, set_aside: [SetAside { path: "disk", reason: :mount }] }
}

test "what can't be read is named, and the rest is measured" {
  for path in ["top/closed/a", "top/open", "top/private"] { Fs.write_file(path, "text\n") }
  file_details.chmod("top/closed", 0)
  file_details.chmod("top/private", 0)
  census = take_census("top", false)
  expect paths_of(census) == ["open"]
  expect census.unreadable.map(item => "{item.path} {item.reason.name}")
    == ["closed denied", "private denied"]
}

test "a file that was replaced after the walk isn't measured" {
  Fs.write_file("top/a", "old\n")
  top = io.Folder.open_to_read("top")
  files = join_links(walk_once(top, none).names)
  io.save("top/a", "new\r\n")
  expect examine(top, files[0]) == :failed(:changed)
}

test "a file is read to its end, across pieces" {
  Fs.write_file("top/a", "{"a".repeat(piece_size - each(1, 2, 3, 4))}\r\nb\n")
  expect outline(take_census("top", false).files[0].profile.line_ending) == "crlf 1-1, lf 2-2"
}

test "whatever fails, each file is measured in full or named as unreadable" {
  for path in ["top/a/x", "top/b"] { Fs.write_file(path, "one\r\ntwo\n") }
  census = simulate(() => take_census("top", false)) catch _ { return }
  expect census.files.all(file => outline(file.profile.line_ending) == "crlf 1-1, lf 2-2")
  for path in ["a/x", "b"] {
    expect paths_of(census).has(path) or census.unreadable.any(item => path.starts_with(item.path))
  }
}

test "a file has another version once it's edited, even with its size and time kept" {
  Fs.write_file("top/a", "old\n")
  before = take_census("top", false).files[0].version else panic("the file is on a disk")
  expect take_census("top", false).files[0].version == before
  io.open_to_write("top/a").write_at(0, "new\n")
  file_details.set_times("top/a", modified: before.modified, accessed: before.modified)
  expect take_census("top", false).files[0].version != before
}

test "a file is still measured if the first of its names has gone" {
  Fs.write_file("top/a", "text\n")
  file_details.make_hard_link("top/a", "top/b")
  top = io.Folder.open_to_read("top")
  files = join_links(walk_once(top, none).names)
  io.remove("top/a")
  expect examine(top, files[0]) is :measured(:text(_), _)
}

test "names come in the order of their bytes, and a folder's come where it does" {
  paths = ["a/z", "a.b", "b/c/d", "b/e", system.decode_file_name([0xc0]), "é"]
  for path in paths { Fs.write_file("top/{path}", "text\n") }
  expect paths_of(take_census("top", false)) == paths
}

test "a folder that has moved is missing, and the two that it moved between have changed" {
  for path in ["top/a/x", "top/still/x", "top/z/sub/x"] { Fs.write_file(path, "text\n") }
  top = io.Folder.open_to_read("top")
  folders = walk_once(top, none).folders
  expect changed_folders(folders, top).is_empty()
  io.rename("top/z/sub", "top/a/sub")
  expect changed_folders(folders, top).map(item => "{item.path} {item.reason.name}")
    == ["a changed", "z changed", "z/sub missing"]
}
