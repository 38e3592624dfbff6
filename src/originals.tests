import system { FakeDisk }
import ./habits { Habit }
import ./samples { profile_of, raw }

with Fs, Disk, FileInfo, FileControl = FakeDisk.new(), Process = unix.FakeProcess.new()

// Lines that make real pastes and false ones.
table Line   | bytes: Str {
  plain      | "plain\n"
  latin1     | "Le minist%E8re a %E9t%E9 cr%E9%E9\n"
  diaeresis  | "No%EBl\r\n"
  dos        | "Qu%82bec\r\n"
  dos_name   | "M%81ller\r"
  mac        | "Premi%8Fre r%8Evision\r"
  apostrophe | "l%92hiver\n"
  separator  | "Nom%A7Ville\n"
  bullets    | "%E9tudiant%95e%95s\n"
  stray      | "r%E9vision %81\n"
  utf8       | "été\n"
  arrow      | "a → b\n"
  marked     | "\u{feff}Noël\n"
  mixture    | "été, %E9t%E9\n"
}

fn text_in(encoding: Habit, bytes: [u8]) -> Text {
  var text = "", at = 0
  while at < bytes.size {
    (character, size) = characters.decode(encoding, bytes[at..]) else panic("a line fits its run")
    if character != characters.mark { text.push_char(character) }
    at += size
  }

  text
}

// The first line that should keep a file from having a copy in a Latin-1 region, by the README.
fn first_flawed(lines: [Line], to_utf8: Bool) -> Int? {
  trail = profile_of(lines.flat_map(line => raw(line.bytes))).encoding
  for run in trail.runs {
    encoding = run.fits.preferred() else return run.first_line
    texts = lines[run.first_line - 1..run.last_line].map(line => text_in(encoding, raw(line.bytes)))
    if trail.runs.size > 1
        and encoding is not (:ascii | :utf8 | :utf8_bom)
        and not run.fits.has(:latin1)
        and not texts.join("").chars.any(character => "éÉèàêç’".char_list().has(character)) {
      return run.first_line
    }

    for at, text in texts {
      if not to_utf8 and text.chars.any(character => Int(character) > 0xff) {
        return run.first_line + at
      }
    }
  }

  none
}

fn line_named_by(refusal: Refusal) -> Int? {
  match refusal {
    :bad_line(line) => line.number
    :doubtful_paste(paste) => paste.first_line
    else => none
  }
}

test "a pasted file is refused at its first flawed line, and leaves nothing" (
  lines: List<Line>,
  to_utf8: Bool,
) {
  for name in ["1", "2", "3"] { Fs.write_file("tree/{name}", raw(Line.latin1.bytes)) }
  Fs.write_file("tree/sub/x", lines.flat_map(line => raw(line.bytes)))
  job = prepare(to_utf8)
  conversion = job.run()
  if not job.census.files[3].profile.encoding.is_mixed() { return }
  named = conversion.refused.map(((path, refusal)) => ("{path}", line_named_by(refusal)))
  if first_flawed(lines, to_utf8) is some(number) {
    expect named == [("sub/x", number)] and names_in_out().all(name => name.size == 1)
  } else {
    expect named == [] and io.exists("out/sub/x")
  }
}

test "a doubtful paste is named before a CR CR LF inside it, unless a later line clears it" {
  (last, expected) = each(
    ("No%EBl\n", Refusal.doubtful_paste(DoubtfulPaste { first_line: 2, encoding: :latin1 })),
    ("%E9t%E9\n", Refusal.bad_line(BadLine { number: 3, flaw: :doubled_cr })),
  )

  Fs.write_file("tree/x", raw("été\nNo%EBl\nplain\r\r\n{last}"))
  expect convert().refused == [("x", expected)]
}
