import system { FakeDisk }

with Fs, Disk, FileInfo, FileControl = FakeDisk.new(), Process = unix.FakeProcess.new()

fn mode_of(path: Path) -> Int? { file_details.metadata(path, false)?.mode }

test "copies and their folders take their originals' permissions, whatever the umask" {
  Fs.write_file("tree/a/b/c", "text\r\n")
  for name in ["1", "2", "3"] { Fs.write_file("tree/{name}", "") }
  file_details.chmod("tree/a/b/c", 0o4567)
  file_details.chmod("tree/a/b", 0o555)
  file_details.chmod("tree/a", 0o1777)
  file_details.chmod("tree", 0o550)
  expect convert().unfinished_folders.is_empty()
  expect mode_of("out/a/b/c") == 0o567 and mode_of("out/a/b") == 0o555
  expect mode_of("out/a") == 0o1777 and mode_of("out") == 0o550
}

test "a disk that ignores modes gets only the copies that it's safe to open up" {
  for name in ["open", "secret"] { Fs.write_file("tree/{name}", "text\r\n") }
  file_details.chmod("tree/open", 0o755)
  file_details.chmod("tree/secret", 0o700)
  expect convert_after(() => { Fs.fixed_mode = 0o755 }).refused == [("secret", :too_open)]
  expect names_in_out() == ["open"]
}

// user::rw-, user:1234:rw-, group::---, mask::rw-, other::---
const one_grant = codec.from_hex(
  "0200000001000600ffffffff02000600d204000004000000ffffffff10000600ffffffff20000000ffffffff"
) else panic("expected hex digits")

test "a disk with no ACLs gets no copy that needs one" {
  Fs.write_file("tree/secret", "text\r\n")
  file_details.chmod("tree/secret", 0o660)
  conversion = convert_after(() => FileInfo.get_attribute.answer_next(:ok(one_grant)))
  expect FileControl.set_attribute returned :failed(:unsupported)
  expect conversion == Conversion { refused: [("secret", :too_open)] } and names_in_out().is_empty()
}

test "a folder doesn't take the permissions of another that has its original's name" {
  Fs.write_file("tree/a/x", "text\r\n")
  job = prepare()
  io.rename("tree/a", "tree/b")
  io.make_folders("tree/a")
  job.destination.out.make_folders("a/kept", mode: private_folder)
  expect job.destination.finish_folder("a", job.census) fails FsError.changed
  expect mode_of("out/a") == 0o700
}
