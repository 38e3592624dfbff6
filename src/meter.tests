import sim
import ./encoding { Piece }
import ./samples { measure, outline, pasted, profile_of, utf16 }

fn endings(bytes: [u8]) -> Text { outline(profile_of(bytes).line_ending) }

test "line endings are found line by line" {
  expect endings("") == ""
  expect endings("no break") == ""
  expect endings("a\nb\nc") == "lf 1-2"
  expect endings("a\r\n\r\nb\nc\rd\r") == "crlf 1-2, lf 3-3, cr 4-5"
  expect endings("a\r\r\n\n\r") == "cr 1-1, crlf 2-2, lf 3-3, cr 4-4"
}

table Ending | text: Str {
  lf         | "\n"
  crlf       | "\r\n"
  cr         | "\r"
}

test "the runs of line endings are just those that were written" (
  lines: List<(u8, Ending)>,
  form: Form,
  size: u8,
) {
  text = lines.map(((width, ending)) => "é{"a".repeat(Int(width))}{ending.text}").join("")
  var expected = List<Text>(), done = 0
  for run in lines.chunks_by(line => line.1) {
    expected.push("{run[0].1.name} {done + 1}-{done + run.size}")
    done += run.size
  }

  bytes = if form is :bytes { copy text.bytes } else { utf16(form, "\u{feff}{text}") }
  var meter = Meter.new()
  for piece in bytes.chunks(Int(size) + 1) { meter.feed(piece) }
  :text(profile) = meter.finish() else panic("text was taken for a binary file")
  expect outline(profile.line_ending) == expected.join(", ")
}

test "a zero byte anywhere makes a file binary" {
  expect measure(concat(["text\n".repeat(each(0, 1, 5000)), [0]])) == :binary
}

test "a few control characters don't make a file binary, but many do" {
  expect endings("page\u{c}\u{1b}[1mbold\r\n\u{1a}") == "crlf 1-1"
  expect endings("a\u{1f}b\n") == "lf 1-1"
  expect endings("\u{1}\u{2}{"a".repeat(37)}\n") == "lf 1-1"
  expect measure("\u{1}\u{2}{"a".repeat(36)}\n") == :binary
}

test "a PDF is binary, and a text that mentions one isn't" {
  expect measure("%PDF-1.4\n1 0 obj\n") == :binary
  expect endings("see\n%PDF-1.4\n") == "lf 1-2"
}

table Fragment | bytes: [u8] {
  word         | "word"
  long         | "a line that is long enough for a few of them to pass the meter's lookahead, and so be cut"
  lf           | "\n"
  cr           | "\r"
  tab          | "\t"
  indent       | "    "
  utf8         | "é…"
  latin1       | [0xe9]
  dos          | [0x82]
  mark         | [0xef, 0xbb, 0xbf]
  wide         | [0xff, 0xfe, 0x61, 0, 0x0d, 0, 0x0a, 0]
  bell         | [7]
}

test "where the pieces are cut makes no difference" (fragments: List<Fragment>, size: u8) {
  var bytes = List<u8>()
  for _ in 0..4 {
    for fragment in fragments { bytes.extend(fragment.bytes) }
  }

  var meter = Meter.new()
  for piece in bytes.chunks(Int(size) + 1) { meter.feed(piece) }
  expect meter.finish() == measure(bytes)
}

test "any bytes can be measured, and their runs are in order" (bytes: List<u8>, mark: Form?) {
  :text(profile) = measure(concat([mark?.mark else [], bytes])) else return
  for trail in [profile.encoding, profile.line_ending, profile.indentation] {
    var line = 0
    for run in trail.runs {
      expect line < run.first_line <= run.last_line
      line = run.last_line
    }
  }
}

// Returns how many bytes the heap is asked for while a file goes on from `start` to `more`.
fn allocated_for(start: [u8], more: [u8]) -> Int {
  var meter = Meter.new()
  meter.feed(start)

  // The meter reads plain letters to their end, so with these it has no lookahead to keep.
  padded = concat([more, "x".repeat(forms.lookahead + 1)])
  sim.bytes_allocated(() => meter.feed(padded))
}

test "French in Latin-1 allocates no more than plain letters do" {
  lines = [
    "Le ministère a été créé à Montréal.\r\n",
    "Première révision, déjà approuvée.\r\n",
    "Où est le reçu de l'hôtel?\r\n",
    "See the annex for the details of the plan.\r\n",
  ]

  french = pasted([(lines.join("").repeat(350), :latin1)])
  expect allocated_for(french, french) == allocated_for(french, "x".repeat(french.size))
}

// Allocating for each line can be several times as slow on several cores as on one, so only a
// switch of habit may do it. The last piece here goes on as it began, whatever was pasted above it.
test "lines that keep to their habits allocate no more than plain letters do" (
  above: List<Piece>,
  last: Piece,
  ending: Ending,
) {
  margin = each("", "\t", "    ")
  pieces = (above + [last]).map(piece => {
    pasted([(piece.lines().map(line => "{line}\n{margin}x\n").join(""), piece.encoding)])
      .replace("\n", ending.text)
  })

  // This is longer than the meter's lookahead, so every switch has been read by the end of `start`.
  more = List.filled(20, pieces[above.size]).join("")
  start = pieces.join("") + more
  expect allocated_for(start, more) == allocated_for(start, "x".repeat(more.size))
}
