import system { FakeDisk }

with Fs, Disk, FileInfo, FileControl = FakeDisk.new(), Process = unix.FakeProcess.new()

fn create(out: Path) -> Destination {
  Destination.create("tree", out, census.take_census("tree", false))
}

test "OUT is a new, private folder" {
  Fs.write_file("tree/sub/a", "text\n")
  out = each<Path>("out", "out/", "tree2", "tree/../out")
  _ = create(out)
  expect io.list_names(out).is_empty() and file_details.metadata(out, false)?.mode == 0o700
}

test "OUT can't be in the tree, by any path or link" {
  Fs.ignores_case = true
  Fs.write_file("tree/sub/deep/a", "text\n")
  Fs.write_file("tree/.git/objects/a", "text\n")
  file_details.make_symlink("tree/sub/deep", "link")
  out = each<Path>(
    "tree/out",
    "tree/out/",
    "tree/sub/../out",
    "tree/.git/objects/out",
    "link/out",
    "link/../out",
    "TREE/SUB/out",
  )

  expect create(out) fails InsideTree { .. }
  expect not io.exists(out)
}

test "OUT can't be anything that exists, even a link to nothing" {
  Fs.write_file("tree/a", "text\n")
  Fs.write_file("file", "text\n")
  io.make_folders("empty")
  file_details.make_symlink("tree/new", "link")
  expect create(each<Path>("tree", "file", "empty", "link")) fails io.Error { reason: :exists, .. }
  expect io.list_names("tree") == ["a"]
}

test "no folder is made above OUT" {
  Fs.write_file("tree/a", "text\n")
  expect create("new/out") fails io.Error { reason: :missing, .. }
  expect not io.exists("new")
}
