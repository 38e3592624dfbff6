import system { FakeDisk }
import ./corrections
import ./habits { Habit }
import ./regions
import ./samples { profile_of, raw }

with Fs, Disk, FileInfo, FileControl = FakeDisk.new(), Process = unix.FakeProcess.new()

fn create(out: Path) -> Destination {
  Destination.create("tree", out, census.take_census("tree", false))
}

test "OUT is a new, private folder" {
  Fs.write_file("tree/sub/a", "text\n")
  out = each<Path>("out", "out/", "tree2", "tree/../out")
  _ = create(out)
  expect io.list_names(out).is_empty() and file_details.metadata(out, false)?.mode == 0o700
}

test "OUT can't be in the tree, by any path or link" {
  Fs.ignores_case = true
  Fs.write_file("tree/sub/deep/a", "text\n")
  Fs.write_file("tree/.git/objects/a", "text\n")
  file_details.make_symlink("tree/sub/deep", "link")
  out = each<Path>(
    "tree/out",
    "tree/out/",
    "tree/sub/../out",
    "tree/.git/objects/out",
    "link/out",
    "link/../out",
    "TREE/SUB/out",
  )

  expect create(out) fails InsideTree { .. }
  expect not io.exists(out)
}

test "OUT can't be anything that exists, even a link to nothing" {
  Fs.write_file("tree/a", "text\n")
  Fs.write_file("file", "text\n")
  io.make_folders("empty")
  file_details.make_symlink("tree/new", "link")
  expect create(each<Path>("tree", "file", "empty", "link")) fails io.Error { reason: :exists, .. }
  expect io.list_names("tree") == ["a"]
}

test "no folder is made above OUT" {
  Fs.write_file("tree/a", "text\n")
  expect create("new/out") fails io.Error { reason: :missing, .. }
  expect not io.exists("new")
}

// Three files make the tree UTF-8 with LF. `meddle` runs between the survey and the copying.
fn convert_after(meddle: fn() fails io.Error) -> Conversion {
  for name in ["1", "2", "3"] { Fs.write_file("tree/{name}", "café\n") }
  taken = census.take_census("tree", false)
  planned = corrections.plan(taken.files, regions.divide(taken.files, 3), to_utf8: false)
  destination = Destination.create("tree", "out", taken)
  meddle()
  destination.write_all(planned, taken)
}

fn convert() -> Conversion {
  convert_after(() => {})
}

fn names_in_out() -> List<Text> { io.walk("out", _ => true).map(entry => entry.name) }

fn mode_of(path: Path) -> Int? { file_details.metadata(path, false)?.mode }

test "a copy is written under its path, across pieces" {
  line = "a".repeat(piece_size - each(0..14))
  Fs.write_file("tree/a/b/c", "{line}\r\n😊é\r\n")
  expect convert().written == [("a/b/c", Target { encoding: :utf8, line_ending: :lf })]
  expect names_in_out() == ["a", "a/b", "a/b/c"] and io.read_text("out/a/b/c") == "{line}\n😊é\n"
}

test "copies and their folders take their originals' permissions, whatever the umask" {
  Fs.write_file("tree/a/b/c", "text\r\n")
  for name in ["1", "2", "3"] { Fs.write_file("tree/{name}", "") }
  file_details.chmod("tree/a/b/c", 0o4567)
  file_details.chmod("tree/a/b", 0o555)
  file_details.chmod("tree/a", 0o1777)
  file_details.chmod("tree", 0o550)
  expect convert().unfinished_folders.is_empty()
  expect mode_of("out/a/b/c") == 0o567 and mode_of("out/a/b") == 0o555
  expect mode_of("out/a") == 0o1777 and mode_of("out") == 0o550
}

test "a disk that ignores modes gets only the copies that it's safe to open up" {
  for name in ["open", "secret"] { Fs.write_file("tree/{name}", "text\r\n") }
  file_details.chmod("tree/open", 0o755)
  file_details.chmod("tree/secret", 0o700)
  expect convert_after(() => { Fs.fixed_mode = 0o755 }).refused == [("secret", :too_open)]
  expect names_in_out() == ["open"]
}

// user::rw-, user:1234:rw-, group::---, mask::rw-, other::---
const one_grant = codec.from_hex(
  "0200000001000600ffffffff02000600d204000004000000ffffffff10000600ffffffff20000000ffffffff"
) else panic("expected hex digits")

test "a disk with no ACLs gets no copy that needs one" {
  Fs.write_file("tree/secret", "text\r\n")
  file_details.chmod("tree/secret", 0o660)
  conversion = convert_after(() => FileInfo.get_attribute.answer_next(:ok(one_grant)))
  expect FileControl.set_attribute returned :failed(:unsupported)
  expect conversion == Conversion { refused: [("secret", :too_open)] } and names_in_out().is_empty()
}

test "a folder doesn't take the permissions of another that has its original's name" {
  Fs.write_file("tree/a/x", "text\r\n")
  taken = census.take_census("tree", false)
  destination = Destination.create("tree", "out", taken)
  io.rename("tree/a", "tree/b")
  io.make_folders("tree/a")
  destination.out.make_folders("a/kept", mode: private_folder)
  expect destination.finish_folder("a", taken) fails FsError.changed
  expect mode_of("out/a") == 0o700
}

test "each name of a hard-linked file gets a copy of its own" {
  Fs.write_file("tree/a", "text\r\n")
  file_details.make_hard_link("tree/a", "tree/b")
  expect convert().written.size == 2
  expect io.read_text("out/b") == "text\n" and not io.is_same_file("out/a", "out/b")
}

test "a file with a bad line leaves nothing behind, however late the line is" {
  Fs.write_file("tree/a/b/bad", "{"line\n".repeat(piece_size)}un\u{feff}deux\n")
  Fs.write_file("tree/good", "text\r\n")
  expect convert().refused
    == [("a/b/bad", :bad_line(BadLine { number: piece_size + 1, flaw: :mixture }))]
  expect names_in_out() == ["good"]
}

test "a file that changed after the survey gets no copy" {
  Fs.write_file("tree/a", "old\r\n")
  conversion = convert_after(() => match each(0..3) {
    0 => io.open_to_write("tree/a").write_at(0, "new")
    1 => io.open_to_write("tree/a").add([0xe9])
    else => io.save("tree/a", "old\r\n")
  })

  expect conversion == Conversion { refused: [("a", :changed)] } and names_in_out().is_empty()
}

test "a link that replaces a file after the survey isn't followed" {
  Fs.write_file("tree/a", "old\r\n")
  conversion = convert_after(() => {
    io.rename("tree/a", "moved")
    file_details.make_symlink("../moved", "tree/a")
  })

  expect conversion.refused == [("a", :unreadable(:link))] and names_in_out().is_empty()
}

test "a link that's planted in OUT isn't followed" {
  Fs.write_file("tree/sub/a", "old\r\n")
  conversion = convert_after(() => file_details.make_symlink("../tree/sub", "out/sub"))
  expect conversion.refused == [("sub/a", :unwritable(:link))]
  expect io.list_names("tree/sub") == ["a"] and io.read_text("tree/sub/a") == "old\r\n"
}

test "a copy that doesn't fit on the disk leaves room for the others" {
  Fs.write_file("tree/a/long", "text\r\n".repeat(50_000))
  Fs.write_file("tree/short", "text\r\n")
  conversion = convert_after(() => { Fs.free_bytes = 100_000 })
  expect conversion.refused == [("a/long", :unwritable(:full))] and names_in_out() == ["short"]
}

test "a copy never replaces a file that has its name" {
  Fs.write_file("tree/a", "text\r\n")
  expect convert_after(() => io.save("out/a", "other")).refused == [("a", :unwritable(:exists))]
  expect names_in_out() == ["a"] and io.read_text("out/a") == "other"
}

test "whatever fails, each file has a whole copy or is refused and has none" {
  paths: List<Text> = ["a/x", "a/y", "b"]
  for path in paths { Fs.write_file("tree/{path}", "un\r\ndeux\n") }
  taken = census.take_census("tree", false)
  planned = corrections.plan(taken.files, regions.divide(taken.files, 3), to_utf8: false)
  destination = Destination.create("tree", "out", taken)
  conversion = simulate(() => destination.write_all(planned, taken))
  expect conversion.written.size + conversion.refused.size == paths.size
  for (path, _) in conversion.written { expect destination.out.read_text(path) == "un\ndeux\n" }
  for (path, _) in conversion.refused { expect not destination.out.exists(path) }
}

test "a power cut at any moment leaves a whole copy or none" {
  Fs.write_file("tree/a", "text\r\n".repeat(20_000))
  changes = each(0..=12)
  conversion = convert_after(() => {
    io.sync_parent("out")
    Disk.power_loss_after = changes
  })

  if changes == 12 { expect conversion.written.size == 1 }  // So no moment was left out.
  Disk.restart(each(0..20))
  if io.exists("out/a") { expect io.read_text("out/a") == "text\n".repeat(20_000) }
}

// Lines that make real pastes and false ones.
table Line   | bytes: Str {
  plain      | "plain\n"
  latin1     | "Le minist%E8re a %E9t%E9 cr%E9%E9\n"
  diaeresis  | "No%EBl\r\n"
  dos        | "Qu%82bec\r\n"
  dos_name   | "M%81ller\r"
  mac        | "Premi%8Fre r%8Evision\r"
  apostrophe | "l%92hiver\n"
  separator  | "Nom%A7Ville\n"
  bullets    | "%E9tudiant%95e%95s\n"
  stray      | "r%E9vision %81\n"
  utf8       | "été\n"
  arrow      | "a → b\n"
  marked     | "\u{feff}Noël\n"
  mixture    | "été, %E9t%E9\n"
}

fn text_in(encoding: Habit, bytes: [u8]) -> Text {
  var text = "", at = 0
  while at < bytes.size {
    (character, size) = characters.decode(encoding, bytes[at..]) else panic("a line fits its run")
    if character != characters.mark { text.push_char(character) }
    at += size
  }

  text
}

// The first line that should keep a file from having a copy in a Latin-1 region, by the README.
fn first_flawed(lines: [Line], to_utf8: Bool) -> Int? {
  trail = profile_of(lines.flat_map(line => raw(line.bytes))).encoding
  for run in trail.runs {
    encoding = run.fits.preferred() else return run.first_line
    texts = lines[run.first_line - 1..run.last_line].map(line => text_in(encoding, raw(line.bytes)))
    if trail.runs.size > 1
        and encoding is not (:ascii | :utf8 | :utf8_bom)
        and not run.fits.has(:latin1)
        and not texts.join("").chars.any(character => "éÉèàêç’".char_list().has(character)) {
      return run.first_line
    }

    for at, text in texts {
      if not to_utf8 and text.chars.any(character => Int(character) > 0xff) {
        return run.first_line + at
      }
    }
  }

  none
}

test "a pasted file is refused at its first flawed line, and leaves nothing" (
  lines: List<Line>,
  to_utf8: Bool,
) {
  for name in ["1", "2", "3"] { Fs.write_file("tree/{name}", raw(Line.latin1.bytes)) }
  Fs.write_file("tree/sub/x", lines.flat_map(line => raw(line.bytes)))
  taken = census.take_census("tree", false)
  planned = corrections.plan(taken.files, regions.divide(taken.files, 3), to_utf8)
  conversion = Destination.create("tree", "out", taken).write_all(planned, taken)
  if not taken.files[3].profile.encoding.is_mixed() { return }
  named = conversion.refused.map(((path, refusal)) => {
    ("{path}", if refusal is :bad_line(line) { line.number } else { 0 })
  })

  if first_flawed(lines, to_utf8) is some(number) {
    expect named == [("sub/x", number)] and names_in_out().all(name => name.size == 1)
  } else {
    expect named == [] and io.exists("out/sub/x")
  }
}

test "a doubtful paste is named before a CR CR LF inside it, unless a later line clears it" {
  (last, expected) = each(
    ("No%EBl\n", BadLine { number: 2, flaw: :doubtful_paste(:latin1) }),
    ("%E9t%E9\n", BadLine { number: 3, flaw: :doubled_cr }),
  )

  Fs.write_file("tree/x", raw("été\nNo%EBl\nplain\r\r\n{last}"))
  expect convert().refused == [("x", :bad_line(expected))]
}
