// Steps through a file's characters and line breaks, with each line in the encoding that the survey
// gave it.
import ./characters
import ./habits { Habit }
import ./trails { Trail }

// How the survey reads a file.
pub type Source = throughout(Habit) | by_runs(Trail)

// The encoding that the survey gives a line, or none if it's a mixture.
pub spec fn Source.reading_of(self, line: Int) -> Habit? {
  match self {
    :throughout(encoding) => encoding
    :by_runs(trail) => {
      run = trail.runs.first_where(run => run.first_line <= line <= run.last_line)
        else return :ascii
      run.fits.preferred()
    }
  }
}

// Returns none for a line that's a mixture. Only a line of plain ASCII can be outside every run.
fn Source.encoding_of(self, line: Int) -> Habit? {
  claim result == @reading_of(line)

  match self {
    :throughout(encoding) => encoding
    :by_runs(trail) => {
      at = trail.runs.partition_point(run => run.last_line < line)
      if trail.runs.get(at) is some(run) and run.first_line <= line {
        run.fits.preferred()
      } else {
        :ascii
      }
    }
  }
}

// Enough to see a CR and the two characters after it.
pub const lookahead = 3 * characters.max_size

// No step may begin here or later. Unless the file ends with this piece, that leaves up to
// `lookahead` bytes, to begin the next piece with.
pub fn end_of_steps(piece: [u8], is_last: Bool) -> Int {
  if is_last { piece.size } else { piece.size - lookahead }
}

// A `doubled_cr` is the first CR of a CR CR LF. The survey counts it as a line break.
pub type Step = character(Char) | line_break | doubled_cr

pub type Decoder {
  pub readonly source: Source,
  pub readonly line_number: Int = 1,
  pub readonly encoding: Habit?,  // of the current line, or none if that's a mixture
}
  claim @encoding == @source.reading_of(@line_number)

pub fn Decoder.new(take source: Source) -> Decoder {
  Decoder { encoding: source.encoding_of(1), source }
}

// Returns the step that `bytes` starts with and its size. It's none if the line is a mixture, or
// its encoding doesn't define those bytes. This and `decode` are `inline`, as they run for each
// character.
pub inline fn Decoder.first_step(self, bytes: [u8]) -> (Step, Size)? {
  encoding = try @encoding
  (character, size) = try characters.decode(encoding, bytes)
  if character is not ('\r' | '\n') { return (:character(character), size) }
  if character == '\r' and characters.decode(encoding, bytes[size..]) is some((next, more)) {
    if next == '\n' { return (:line_break, size + more) }
    if next == '\r' and characters.decode(encoding, bytes[size + more..]) is some(('\n', _)) {
      return (:doubled_cr, size)
    }
  }

  (:line_break, size)
}

pub fn Decoder.begin_next_line(edit self) {
  @line_number += 1
  @encoding = @source.encoding_of(@line_number)
}
