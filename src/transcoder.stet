// Rewrites one file's text in another encoding, with other line breaks. The file comes in pieces,
// and nothing of it is held here.
part proofs/transcoder

import ./characters
import ./code_pages
import ./decoder { Decoder, Source, end_of_steps, lookahead }
import ./forms
import ./habits { Habit }

pub data Target { encoding: Habit, line_ending: Habit } where line_ending is :lf | :crlf | :cr

// Why a line can't be converted.
pub type Flaw =
  | mixture
  | undefined_byte(Habit)
  | missing_character(Char, Habit)
  | doubled_cr  // CR CR LF
  | false_mark  // The copy would begin with text whose bytes are a byte-order mark's.

pub data BadLine { number: Int, flaw: Flaw }

pub type Transcoder {
  decoder: Decoder,
  pub readonly target: Target,
  opening: List<u8> = [],  // the first bytes of a copy in a single-byte encoding
  pub readonly written: ProofOnly<List<u8>> = proof_only([]),  // the copy so far
  text: ProofOnly<List<Int>> = proof_only([]),
}
  claim characters.all_of(@target.encoding, @written) == @text

// Begins a copy in `out`, with a mark if its target has one.
pub fn Transcoder.start(take source: Source, target: Target, edit out: List<u8>) -> Transcoder {
  claim out == old out + result.written and result.target == target
  claim every original: List<u8> {
    result.final_text(original) == text_of_copy(original, old source, target)
  }

  var transcoder = Transcoder { decoder: Decoder.new(source), target }
  if target.encoding is :utf8_bom | :utf16_le | :utf16_be {
    _ = transcoder.add(characters.mark, edit out)
  }

  transcoder
}

// Adds the next part of the copy to `out`, and returns how many bytes of the original that took.
// The next piece has to begin with the rest.
pub fn Transcoder.convert(edit self, piece: [u8], is_last: Bool, edit out: List<u8>) -> Size {
  claim @target == old @target
  claim if succeeds {
    result <= piece.size
      and (result == piece.size or not is_last)
      and @has_added(old self, old out, out)
  }

  // However the file goes on, the copy is still on its way to the same text.
  claim every later: List<u8> {
    if succeeds and (later.is_empty() or not is_last) {
      @final_text(piece[result..] + later) == (old self).final_text(piece + later)
    }
  }

  // It only fails for a reason that's there.
  claim every later: List<u8> {
    if fails BadLine { flaw, .. } and (later.is_empty() or not is_last) {
      flaw.spoils((old self).final_text(piece + later), @target)
    }
  }

  end = end_of_steps(piece, is_last)
  var at = 0
  while at < end {
    invariant every later: List<u8> {
      if later.is_empty() or not is_last {
        @final_text(piece[at..] + later) == (old self).final_text(piece + later)
      }
    }

    at += @convert_next(piece[at..], edit out)
  }

  at
}

// Converts a character, a line break or a mark, and returns its size.
fn Transcoder.convert_next(edit self, bytes: [u8], edit out: List<u8>) -> Size {
  proved require not bytes.is_empty()
  claim @target == old @target
  claim if succeeds {
    0 < result <= bytes.size and @has_added(old self, old out, out)
  }

  claim every later: List<u8> {
    if succeeds and sees_enough(bytes, later) {
      @final_text(bytes[result..] + later) == (old self).final_text(bytes + later)
    }
  }

  claim every later: List<u8> {
    if fails BadLine { flaw, .. } and sees_enough(bytes, later) {
      flaw.spoils((old self).final_text(bytes + later), @target)
    }
  }

  (step, size) = @decoder.first_step(bytes) else {
    encoding = @decoder.encoding else fail @bad_line(:mixture)
    fail @bad_line(:undefined_byte(encoding))
  }

  match step {
    :character(character) => if character != characters.mark { @write(character, edit out) }
    :line_break => @end_line(edit out)
    :doubled_cr => fail @bad_line(:doubled_cr)
  }

  size
}

fn Transcoder.end_line(edit self, edit out: List<u8>) {
  claim @target == old @target and identical(@decoder.source, old @decoder.source)
  claim if succeeds {
    @text == old @text + @target.line_break()
      and @decoder.line_number == old @decoder.line_number + 1
      and @has_added(old self, old out, out)
  }

  claim if fails BadLine { flaw, .. } { flaw.spoils(@target.line_break(), @target) }

  if @target.line_ending is :cr | :crlf { @write('\r', edit out) }
  if @target.line_ending is :lf | :crlf { @write('\n', edit out) }
  @decoder.begin_next_line()
}

// Without `inline`, converting takes a fifth more work.
inline fn Transcoder.write(edit self, character: Char, edit out: List<u8>) {
  claim @target == old @target
    and identical(@decoder.source, old @decoder.source)
    and @decoder.line_number == old @decoder.line_number
  claim if succeeds {
    @text == old @text + [Int(character)] and @has_added(old self, old out, out)
  }

  claim if fails BadLine { flaw, .. } { flaw.spoils([Int(character)], @target) }

  start = out.size
  if not @add(character, edit out) {
    fail @bad_line(:missing_character(character, @target.encoding))
  }

  if @opening.size < forms.Form.bytes.mark.size and code_pages.all.has(@target.encoding) {
    @opening.extend(out[start..])
    if forms.marked(@opening, is_among_bytes: false) is not none { fail @bad_line(:false_mark) }
  }
}

// Returns false if the target lacks the character.
fn Transcoder.add(edit self, character: Char, edit out: List<u8>) -> Bool {
  start = out.size
  if not characters.encode(@target.encoding, character, edit out) { return false }
  proof characters.one_more(@target.encoding, @written, @text, out[start..], Int(character))
  @written = proof_only(@written + out[start..])
  @text = proof_only(@text + [Int(character)])
  true
}

fn Transcoder.bad_line(self, flaw: Flaw) -> BadLine {
  BadLine { number: @decoder.line_number, flaw }
}
