import system { FakeDisk }
import ./regions

with Fs, Disk, FileInfo, FileControl = FakeDisk.new(), Process = unix.FakeProcess.new()

// A conversion of the folder `tree` into `out`, which has been made and has no copies yet.
data Job { census: Census, planned: List<Correction>, destination: Destination }

fn prepare(to_utf8: Bool = false) -> Job {
  taken = census.take_census("tree", false)
  Job {
    planned: corrections.plan(taken.files, regions.divide(taken.files, 3), to_utf8),
    destination: Destination.create("tree", "out", taken),
    census: taken,
  }
}

fn Job.run(self) -> Conversion { @destination.write_all(@planned, @census) }

// Three files make the tree UTF-8 with LF. `meddle` runs between the survey and the copying.
fn convert_after(meddle: fn() fails io.Error) -> Conversion {
  for name in ["1", "2", "3"] { Fs.write_file("tree/{name}", "café\n") }
  job = prepare()
  meddle()
  job.run()
}

fn convert() -> Conversion {
  convert_after(() => {})
}

fn names_in_out() -> List<Text> { io.walk("out", _ => true).map(entry => entry.name) }

test "a copy is written under its path, across pieces" {
  line = "a".repeat(piece_size - each(0..14))
  Fs.write_file("tree/a/b/c", "{line}\r\n😊é\r\n")
  expect convert().written == [("a/b/c", Target { encoding: :utf8, line_ending: :lf })]
  expect names_in_out() == ["a", "a/b", "a/b/c"] and io.read_text("out/a/b/c") == "{line}\n😊é\n"
}

test "each name of a hard-linked file gets a copy of its own" {
  Fs.write_file("tree/a", "text\r\n")
  file_details.make_hard_link("tree/a", "tree/b")
  expect convert().written.size == 2
  expect io.read_text("out/b") == "text\n" and not io.is_same_file("out/a", "out/b")
}

test "a file with a bad line leaves nothing behind, however late the line is" {
  Fs.write_file("tree/a/b/bad", "{"line\n".repeat(piece_size)}un\u{feff}deux\n")
  Fs.write_file("tree/good", "text\r\n")
  expect convert().refused
    == [("a/b/bad", :bad_line(BadLine { number: piece_size + 1, flaw: :mixture }))]
  expect names_in_out() == ["good"]
}

test "a file that changed after the survey gets no copy" {
  Fs.write_file("tree/a", "old\r\n")
  conversion = convert_after(() => match each(0..3) {
    0 => io.open_to_write("tree/a").write_at(0, "new")
    1 => io.open_to_write("tree/a").add([0xe9])
    else => io.save("tree/a", "old\r\n")
  })

  expect conversion == Conversion { refused: [("a", :changed)] } and names_in_out().is_empty()
}

test "a link that replaces a file after the survey isn't followed" {
  Fs.write_file("tree/a", "old\r\n")
  conversion = convert_after(() => {
    io.rename("tree/a", "moved")
    file_details.make_symlink("../moved", "tree/a")
  })

  expect conversion.refused == [("a", :unreadable(:link))] and names_in_out().is_empty()
}

test "a link that's planted in OUT isn't followed" {
  Fs.write_file("tree/sub/a", "old\r\n")
  conversion = convert_after(() => file_details.make_symlink("../tree/sub", "out/sub"))
  expect conversion.refused == [("sub/a", :unwritable(:link))]
  expect io.list_names("tree/sub") == ["a"] and io.read_text("tree/sub/a") == "old\r\n"
}

test "a copy that doesn't fit on the disk leaves room for the others" {
  Fs.write_file("tree/a/long", "text\r\n".repeat(50_000))
  Fs.write_file("tree/short", "text\r\n")
  conversion = convert_after(() => { Fs.free_bytes = 100_000 })
  expect conversion.refused == [("a/long", :unwritable(:full))] and names_in_out() == ["short"]
}

test "a copy never replaces a file that has its name" {
  Fs.write_file("tree/a", "text\r\n")
  expect convert_after(() => io.save("out/a", "other")).refused == [("a", :unwritable(:exists))]
  expect names_in_out() == ["a"] and io.read_text("out/a") == "other"
}

test "whatever fails, each file has a whole copy or is refused and has none" {
  paths: List<Text> = ["a/x", "a/y", "b"]
  for path in paths { Fs.write_file("tree/{path}", "un\r\ndeux\n") }
  job = prepare()
  conversion = simulate(() => job.run())
  expect conversion.written.size + conversion.refused.size == paths.size
  for (path, _) in conversion.written { expect job.destination.out.read_text(path) == "un\ndeux\n" }
  for (path, _) in conversion.refused { expect not job.destination.out.exists(path) }
}

test "a power cut at any moment leaves a whole copy or none" {
  Fs.write_file("tree/a", "text\r\n".repeat(20_000))
  changes = each(0..=12)
  conversion = convert_after(() => {
    io.sync_parent("out")
    Disk.power_loss_after = changes
  })

  if changes == 12 { expect conversion.written.size == 1 }  // So no moment was left out.
  Disk.restart(each(0..20))
  if io.exists("out/a") { expect io.read_text("out/a") == "text\n".repeat(20_000) }
}
