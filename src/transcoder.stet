// Rewrites one file's text in another encoding, with other line breaks. The file comes in pieces,
// and nothing of it is held here.
import ./characters
import ./code_pages
import ./forms
import ./habits { Habit }
import ./trails { Trail }

// How the survey reads a file.
pub type Source = throughout(Habit) | by_runs(Trail)

// Returns none for a line that's a mixture. Only a line of plain ASCII can be outside every run.
fn Source.encoding_of(self, line: Int) -> Habit? {
  match self {
    :throughout(encoding) => encoding
    :by_runs(trail) => {
      at = trail.runs.partition_point(run => run.last_line < line)
      if trail.runs.get(at) is some(run) and run.first_line <= line {
        run.fits.preferred()
      } else {
        :ascii
      }
    }
  }
}

pub data Target { encoding: Habit, line_ending: Habit } where line_ending is :lf | :crlf | :cr

// Why a line can't be converted.
pub type Flaw =
  | mixture
  | undefined_byte(Habit)
  | missing_character(Char, Habit)
  | false_mark  // The copy would begin with text whose bytes are a byte-order mark's.

pub data BadLine { number: Int, flaw: Flaw }

// Enough to see a CR and the character after it.
pub const lookahead = 2 * characters.max_size

pub type Transcoder {
  source: Source,
  target: Target,
  line_number: Int = 1,
  encoding: Habit?,        // of the current line
  opening: List<u8> = [],  // the first bytes of a copy in a single-byte encoding
}

// Begins a copy in `out`, with a mark if its target has one.
pub fn Transcoder.start(take source: Source, target: Target, edit out: List<u8>) -> Transcoder {
  if target.encoding is :utf8_bom | :utf16_le | :utf16_be {
    _ = characters.encode(target.encoding, characters.mark, edit out)
  }

  Transcoder { encoding: source.encoding_of(1), source, target }
}

// Adds the next part of the copy to `out`, and returns how many bytes of the original that took.
// Unless the file ends here, it leaves up to `lookahead` of them, to begin the next piece with.
pub fn Transcoder.convert(edit self, piece: [u8], is_last: Bool, edit out: List<u8>) -> Size {
  end = if is_last { piece.size } else { piece.size - lookahead }
  var at = 0
  while at < end { at += @convert_next(piece[at..], edit out) }
  at
}

// Converts a character, a line break or a mark, and returns its size.
fn Transcoder.convert_next(edit self, bytes: [u8], edit out: List<u8>) -> Size {
  encoding = @encoding else fail @bad_line(:mixture)
  (character, size) =
    characters.decode(encoding, bytes) else fail @bad_line(:undefined_byte(encoding))
  if character == '\r' and characters.decode(encoding, bytes[size..]) is some(('\n', more)) {
    @end_line(edit out)
    return size + more
  }

  if character is '\r' | '\n' {
    @end_line(edit out)
  } else if character != characters.mark {
    @write(character, edit out)
  }

  size
}

fn Transcoder.end_line(edit self, edit out: List<u8>) {
  if @target.line_ending is :cr | :crlf { @write('\r', edit out) }
  if @target.line_ending is :lf | :crlf { @write('\n', edit out) }
  @line_number += 1
  @encoding = @source.encoding_of(@line_number)
}

fn Transcoder.write(edit self, character: Char, edit out: List<u8>) {
  start = out.size
  if not characters.encode(@target.encoding, character, edit out) {
    fail @bad_line(:missing_character(character, @target.encoding))
  }

  if @opening.size < forms.Form.bytes.mark.size and code_pages.all.has(@target.encoding) {
    @opening.extend(out[start..])
    if forms.marked(@opening, is_among_bytes: false) is not none { fail @bad_line(:false_mark) }
  }
}

fn Transcoder.bad_line(self, flaw: Flaw) -> BadLine { BadLine { number: @line_number, flaw } }
