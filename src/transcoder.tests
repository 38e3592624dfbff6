import ./samples { measure, profile_of, raw, utf16 }

const unix = Target { encoding: :utf8, line_ending: :lf }
const latin1 = Target { encoding: :latin1, line_ending: :crlf }

// Converts a file, `step` new bytes at a time.
fn copy_of(bytes: [u8], source: Source, target: Target, step: Int = 1000) -> List<u8> {
  var out = List<u8>(), at = 0
  var transcoder = Transcoder.start(source, target, edit out)
  loop {
    piece = bytes[at..].first_items(lookahead + step)
    is_last = piece.size < lookahead + step
    at += transcoder.convert(piece, is_last, edit out)
    if is_last { return out }
  }
}

fn copy_by_runs(bytes: [u8], target: Target) -> List<u8> {
  copy_of(bytes, :by_runs(profile_of(bytes).encoding), target)
}

test "every line break becomes the target's, and a last line without one stays so" {
  (line_ending, expected) = each(
    (Habit.lf, "a\n\tb\n\n  c\n\n\nd"),
    (Habit.crlf, "a\r\n\tb\r\n\r\n  c\r\n\r\n\r\nd"),
    (Habit.cr, "a\r\tb\r\r  c\r\r\rd"),
  )

  expect copy_by_runs("a\n\tb\r\n\r  c\r\n\n\rd", Target { ..unix, line_ending }) == expected.bytes
}

test "page breaks, Unicode's separators and DOS's end-of-file mark are text" {
  text = "a\u{c}b\u{85}c\u{2028}d\u{1a}"
  expect copy_of(text, :throughout(:utf8), unix) == text.bytes
}

test "a copy has a mark only at its start, and only if its target has one" {
  (encoding, expected) = each(
    (Habit.utf8, "a\nb"),
    (Habit.latin1, "a\nb"),
    (Habit.utf8_bom, "%EF%BB%BFa\nb"),
    (Habit.utf16_le, "%FF%FEa%00\n%00b%00"),
    (Habit.utf16_be, "%FE%FF%00a%00\n%00b"),
  )

  original = raw(each("a\nb", "\u{feff}a\n\u{feff}b", "a\n%FE%FF%00b"))
  expect copy_by_runs(original, Target { ..unix, encoding }) == raw(expected)
}

test "a file that's only a mark has no text" {
  expect copy_by_runs(raw(each("\u{feff}", "%FF%FE")), unix).is_empty()
}

test "plain lines between runs are read as bytes, even next to UTF-16" {
  original = concat([raw("%E9t%E9\nplain\n"), utf16(:utf16_le, "\u{feff}thé\n")])
  expect copy_by_runs(original, unix) == "été\nplain\nthé\n".bytes
}

test "the first bad line is the one that's named" {
  mixture = raw("été, %E9t%E9\n")
  expect copy_by_runs(concat(["é\r\n", mixture, "→\n"]), latin1) fails BadLine {
    number: 2,
    flaw: :mixture,
  }

  expect copy_by_runs(concat(["é\r→\n", mixture]), latin1) fails BadLine {
    number: 2,
    flaw: :missing_character('→', :latin1),
  }

  expect copy_of(raw("a\n\n%81\n%80"), :throughout(:windows_1252), latin1) fails BadLine {
    number: 3,
    flaw: :undefined_byte(:windows_1252),
  }

  expect copy_of(raw("a\n%C3"), :throughout(:utf8), unix) fails BadLine {
    number: 2,
    flaw: :undefined_byte(:utf8),
  }
}

test "text isn't written where it would pass for the copy's mark" {
  text = each("ï»¿", "ÿþ", "þÿ")
  expect copy_of("{text}a", :throughout(:utf8), latin1) fails BadLine {
    number: 1,
    flaw: :false_mark,
  }

  expect copy_of("\n{text}", :throughout(:utf8), latin1).size == 2 + text.char_count()
  expect copy_of(text, :throughout(:utf8), unix) == text.bytes
}

table Piece | encoding: Habit | text: Str {
  utf8      | :utf8           | "Le ministère a été créé à Montréal."
  marked    | :utf8_bom       | "\tPremière révision, déjà approuvée."
  windows   | :windows_1252   | "  L’été, le comité s’est réuni à Québec."
  dos       | :dos_850        | "PREMIÈRE: le comité a siégé à Québec cet été."
  mac       | :mac_roman      | "Le ministère a été créé à Québec cet été."
  wide      | :utf16_le       | "Merci, été comme hiver 😊 !"
  big       | :utf16_be       | "Déjà approuvée."
}

table Ending | habit: Habit | text: Str {
  lf         | :lf          | "\n"
  crlf       | :crlf        | "\r\n"
  cr         | :cr          | "\r"
}

// A file's bytes, made without the code under test.
fn stored(text: Str, encoding: Habit) -> List<u8>? {
  match encoding {
    :utf8_bom => copy "\u{feff}{text}".bytes
    :utf16_le => utf16(:utf16_le, "\u{feff}{text}")
    :utf16_be => utf16(:utf16_be, "\u{feff}{text}")
    :utf8 => copy text.bytes
    else => if text.contains("😊") { none } else { samples.encode(text, encoding) }
  }
}

test "pasted pieces give their text in any target that has it, wherever the file is cut" (
  pieces: List<(Piece, Ending)>,
  like: Piece,
  ending: Ending,
  step: u8,
) {
  var original = List<u8>(), text = ""
  for (piece, own) in pieces {
    lines = "{piece.text}{own.text}".repeat(2)
    original.append(stored(lines, piece.encoding) else panic("a piece fits its encoding"))
    text.add("{piece.text}{ending.text}".repeat(2))
  }

  source: Source = :by_runs(profile_of(original).encoding)
  target = Target { encoding: like.encoding, line_ending: ending.habit }
  if stored(text, like.encoding) is some(expected) {
    expect copy_of(original, source, target, Int(step) + 1) == expected
  } else {
    expect copy_of(original, source, target) fails BadLine { flaw: :missing_character(_, _), .. }
  }
}

table Fragment  | bytes: Str {
  word          | "word"
  lf            | "\n"
  cr            | "\r"
  utf8          | "é…"
  latin1        | "%E9"
  dos           | "%81"
  mark          | "%EF%BB%BF"
  little_mark   | "%FF%FE"
  big_mark      | "%FE%FF"
  little        | "a%00b%00\r%00\n%00"
  big           | "%00a%00b%00\n"
  breaks_within | "\n%0D%0D%4E"
}

test "whatever the survey takes for text has the same lines here" (fragments: List<Fragment>) {
  original = fragments.flat_map(fragment => raw(fragment.bytes))
  :text(profile) = measure(original) else return
  source: Source = :by_runs(profile.encoding)
  mixture = profile.encoding.runs.first_where(run => run.fits.is_empty())
  converted = copy_of(original, source, unix) catch bad {
    if bad.flaw is :doubled_cr {
      endings = profile.line_ending.runs
      expect endings.any(run => run.fits.has(:cr) and run.last_line == bad.number)
      expect endings.any(run => run.fits.has(:crlf) and run.first_line == bad.number + 1)
      expect mixture is none or (mixture is some(run) and run.first_line > bad.number)
    } else {
      expect bad.flaw is :mixture and bad.number == mixture?.first_line
    }

    return
  }

  break_count = profile.line_ending.runs.last()?.last_line else 0
  expect mixture is none and converted.count(byte => byte == '\n') == break_count
}

type Stroke = letter | cr | lf

test "just a CR CR LF is refused, at its first CR's line, wherever the file is cut" (
  strokes: List<Stroke>,
  step: u8,
) {
  text = strokes
    .map(stroke => match stroke {
      :letter => "é"
      :cr => "\r"
      :lf => "\n"
    })
    .join("")
  encoding = each(Habit.utf8, :dos_850, :utf16_le, :utf16_be)
  original = stored(text, encoding) else panic("each has an é")
  (before, rest) = text.cut_text("\r\r\n")
  lines = before.replace("\r\n", "\n").replace("\r", "\n")
  converted = copy_of(original, :throughout(encoding), unix, Int(step % 8) + 1) catch bad {
    expect rest is not none and bad.number == lines.count("\n") + 1
    return
  }

  expect rest is none and converted == lines.bytes
}
