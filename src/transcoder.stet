// Rewrites one file's text in another encoding, with other line breaks. The file comes in pieces,
// and nothing of it is held here.
part proofs/transcoder

import ./characters
import ./code_pages
import ./forms
import ./habits { Habit }
import ./trails { Trail }

// How the survey reads a file.
pub type Source = throughout(Habit) | by_runs(Trail)

// Returns none for a line that's a mixture. Only a line of plain ASCII can be outside every run.
pub fn Source.encoding_of(self, line: Int) -> Habit? {
  claim result == @reading_of(line)

  match self {
    :throughout(encoding) => encoding
    :by_runs(trail) => {
      at = trail.runs.partition_point(run => run.last_line < line)
      if trail.runs.get(at) is some(run) and run.first_line <= line {
        run.fits.preferred()
      } else {
        :ascii
      }
    }
  }
}

pub data Target { encoding: Habit, line_ending: Habit } where line_ending is :lf | :crlf | :cr

// Why a line can't be converted.
pub type Flaw =
  | mixture
  | undefined_byte(Habit)
  | missing_character(Char, Habit)
  | doubled_cr  // CR CR LF
  | false_mark  // The copy would begin with text whose bytes are a byte-order mark's.

pub data BadLine { number: Int, flaw: Flaw }

// Enough to see a CR and the two characters after it.
pub const lookahead = 3 * characters.max_size

pub type Transcoder {
  source: Source,
  pub readonly target: Target,
  line_number: Int = 1,
  encoding: Habit?,  // of the current line
  opening: List<u8> = [],  // the first bytes of a copy in a single-byte encoding
  pub readonly written: ProofOnly<List<u8>> = proof_only([]),  // the copy so far
  text: ProofOnly<List<Int>> = proof_only([]),
}
  claim @encoding == @source.reading_of(@line_number)
  claim characters.all_of(@target.encoding, @written) == @text

// Begins a copy in `out`, with a mark if its target has one.
pub fn Transcoder.start(take source: Source, target: Target, edit out: List<u8>) -> Transcoder {
  claim out == old out + result.written and result.target == target
  claim every original: List<u8> {
    result.final_text(original) == text_of_copy(original, old source, target)
  }

  var transcoder = Transcoder { encoding: source.encoding_of(1), source, target }
  if target.encoding is :utf8_bom | :utf16_le | :utf16_be {
    _ = transcoder.add(characters.mark, edit out)
  }

  transcoder
}

// Adds the next part of the copy to `out`, and returns how many bytes of the original that took.
// Unless the file ends here, it leaves up to `lookahead` of them, to begin the next piece with.
pub fn Transcoder.convert(edit self, piece: [u8], is_last: Bool, edit out: List<u8>) -> Size {
  claim @target == old @target
  claim if succeeds {
    result <= piece.size
      and (result == piece.size or not is_last)
      and @has_added(old self, old out, out)
  }

  // However the file goes on, the copy is still on its way to the same text.
  claim every later: List<u8> {
    if succeeds and (later.is_empty() or not is_last) {
      @final_text(piece[result..] + later) == (old self).final_text(piece + later)
    }
  }

  // It only fails for a reason that's there.
  claim every later: List<u8> {
    if fails BadLine { flaw, .. } and (later.is_empty() or not is_last) {
      flaw.spoils((old self).final_text(piece + later), @target)
    }
  }

  end = if is_last { piece.size } else { piece.size - lookahead }
  var at = 0
  while at < end {
    invariant every later: List<u8> {
      if later.is_empty() or not is_last {
        @final_text(piece[at..] + later) == (old self).final_text(piece + later)
      }
    }

    at += @convert_next(piece[at..], edit out)
  }

  at
}

// Converts a character, a line break or a mark, and returns its size.
fn Transcoder.convert_next(edit self, bytes: [u8], edit out: List<u8>) -> Size {
  proved require not bytes.is_empty()
  claim @target == old @target
  claim if succeeds {
    0 < result <= bytes.size and @has_added(old self, old out, out)
  }

  claim every later: List<u8> {
    if succeeds and sees_enough(bytes, later) {
      @final_text(bytes[result..] + later) == (old self).final_text(bytes + later)
    }
  }

  claim every later: List<u8> {
    if fails BadLine { flaw, .. } and sees_enough(bytes, later) {
      flaw.spoils((old self).final_text(bytes + later), @target)
    }
  }

  encoding = @encoding else fail @bad_line(:mixture)
  (character, size) =
    characters.decode(encoding, bytes) else fail @bad_line(:undefined_byte(encoding))
  if character == '\r' and characters.decode(encoding, bytes[size..]) is some((next, more)) {
    if next == '\r' and characters.decode(encoding, bytes[size + more..]) is some(('\n', _)) {
      fail @bad_line(:doubled_cr)
    }

    if next == '\n' {
      @end_line(edit out)
      return size + more
    }
  }

  if character is '\r' | '\n' {
    @end_line(edit out)
  } else if character != characters.mark {
    @write(character, edit out)
  }

  size
}

fn Transcoder.end_line(edit self, edit out: List<u8>) {
  claim @target == old @target and identical(@source, old @source)
  claim if succeeds {
    @text == old @text + @target.line_break()
      and @line_number == old @line_number + 1
      and @has_added(old self, old out, out)
  }

  claim if fails BadLine { flaw, .. } { flaw.spoils(@target.line_break(), @target) }

  if @target.line_ending is :cr | :crlf { @write('\r', edit out) }
  if @target.line_ending is :lf | :crlf { @write('\n', edit out) }
  @line_number += 1
  @encoding = @source.encoding_of(@line_number)
}

fn Transcoder.write(edit self, character: Char, edit out: List<u8>) {
  claim @target == old @target
    and identical(@source, old @source)
    and @line_number == old @line_number
  claim if succeeds {
    @text == old @text + [Int(character)] and @has_added(old self, old out, out)
  }

  claim if fails BadLine { flaw, .. } { flaw.spoils([Int(character)], @target) }

  start = out.size
  if not @add(character, edit out) {
    fail @bad_line(:missing_character(character, @target.encoding))
  }

  if @opening.size < forms.Form.bytes.mark.size and code_pages.all.has(@target.encoding) {
    @opening.extend(out[start..])
    if forms.marked(@opening, is_among_bytes: false) is not none { fail @bad_line(:false_mark) }
  }
}

// Returns false if the target lacks the character.
fn Transcoder.add(edit self, character: Char, edit out: List<u8>) -> Bool {
  start = out.size
  if not characters.encode(@target.encoding, character, edit out) { return false }
  proof characters.one_more(@target.encoding, @written, @text, out[start..], Int(character))
  @written = proof_only(@written + out[start..])
  @text = proof_only(@text + [Int(character)])
  true
}

fn Transcoder.bad_line(self, flaw: Flaw) -> BadLine { BadLine { number: @line_number, flaw } }
