// Works out a file's encoding from the evidence on each of its lines. A line of ASCII has none.
import ./code_pages { Scores }
import ./habits { HabitSet }
import ./trails { Trail }

// What a line's bytes above 0x7f show.
data Evidence {
  has_mark: Bool = false,
  has_stray_byte: Bool = false,  // one that can't be UTF-8
  utf8: Utf8Evidence? = none,    // the strongest on the line
  scores: Scores = Scores.new(),
}

// How far a valid UTF-8 sequence can be trusted, from least to most.
// - `coincidental`: it's also ordinary French in a single-byte page.
// - `likely`: a single-byte page can give it by accident, though not for all of a line's accents.
// - `certain`: a Western letter or punctuation mark, which would be gibberish in any other reading.
type Utf8Evidence = coincidental | likely | certain

fn utf8_evidence(sequence: [u8]) -> Utf8Evidence {
  if sequence[0] is 0xc2 | 0xc3 | 0xc5 or sequence.starts_with([0xe2, 0x80]) { return :certain }

  // In Windows-1252 these are É, à, è or é, and then … ’ ” » or a no-break space.
  is_french = sequence[0] is 0xc9 | 0xe0 | 0xe8 | 0xe9
    and sequence[1..].all(byte => byte is 0x85 | 0x92 | 0x94 | 0xbb | 0xa0)
  if is_french { :coincidental } else { :likely }
}

pub type Tracker {
  trail: Trail = Trail {},
  line: Evidence? = none,
  run_scores: Scores = Scores.new(),
}

pub fn Tracker.new() -> Tracker { Tracker {} }

// Records that the current line begins with UTF-8's byte-order mark.
pub fn Tracker.add_mark(edit self) { @line = Evidence { has_mark: true, utf8: :certain } }

// Reads the byte above 0x7f that `bytes` starts with, along with the rest of its character if it's
// UTF-8. Returns how many bytes that took.
pub fn Tracker.read_non_ascii(edit self, before: u8, bytes: [u8]) -> Int {
  var line = @line else Evidence {}, size = 1
  if bytes.decode_char(0) is some((_, sequence_size)) {
    size = sequence_size
    evidence = utf8_evidence(bytes[..size])
    if line.utf8 is not some(known) or Int(known) < Int(evidence) { line.utf8 = evidence }
  } else {
    line.has_stray_byte = true
  }

  if line.utf8 != :certain {
    for at in 0..size {
      // The end of the file counts as a line break.
      line.scores.add_byte(bytes.get(at - 1) else before, bytes[at], bytes.get(at + 1) else '\n')
    }
  }

  @line = line
  size
}

pub fn Tracker.end_line(edit self, number: Int) {
  line = @line.take() else return
  fits = @fits_of(line)
  if line.has_mark or not @trail.continues_with(fits) {
    @settle_page()

    // A mark below the first line is where another file was pasted on, even after plain ASCII.
    if line.has_mark and number > 1 and @trail.runs.is_empty() {
      @trail.note(1, habits.ascii_compatible)
      @trail.note(number - 1, habits.ascii_compatible)
    }

    @trail.begin_run(number, fits)
  } else {
    @trail.note(number, fits)
  }

  @run_scores.add_penalties(line.scores)
}

pub fn Tracker.finish(take self) -> Trail {
  @settle_page()
  @trail
}

fn Tracker.fits_of(self, line: Evidence) -> HabitSet {
  if line.has_stray_byte {
    return if line.utf8 == :certain { HabitSet {} } else { line.scores.plausible() }
  }

  marked = HabitSet.of([:utf8_bom])
  utf8 = if line.has_mark or @trail.continues_with(marked) { marked } else { HabitSet.of([:utf8]) }
  if line.utf8 == :coincidental { utf8.union(line.scores.plausible()) } else { utf8 }
}

// Narrows the current run to the pages that read all of it best.
fn Tracker.settle_page(edit self) {
  run = @trail.runs.last() else return
  @trail.narrow_last_run(@run_scores.keep_likeliest(run.fits))
  @run_scores = Scores.new()
}
