part of copies

// Reads an original again after the survey, to screen its pastes and to convert its text.

const piece_size = 1 << 16

// How far an original has been read. A loop adds to `at` what it took of the current piece, and the
// next piece begins with the rest.
type Pieces { buffer: List<u8> = [], at: Int = 0, size: Size = 0, is_last: Bool = false }

// Returns false if there's no piece left.
fn Pieces.read_next(edit self, original: io.File) -> Bool {
  if @is_last { return false }
  @buffer.grow_to(piece_size, 0)
  @size = original.read_at(@at, edit @buffer) catch e { fail Refusal.unreadable(e.reason) }
  @is_last = @size < piece_size
  true
}

fn Pieces.current(self) -> [u8] { @buffer[..@size] }

// This takes a reading of its own, since a run is judged by all of its lines, and `transcode` may
// stop in the middle of one. Most files have no run to judge.
fn doubtful_paste(original: io.File, item: Correction) -> DoubtfulPaste? {
  var screen = Screen.new(item.source, item.region_encoding), pieces = Pieces {}
  while screen.needs_more() and pieces.read_next(original) {
    pieces.at += screen.read(pieces.current(), pieces.is_last)
  }

  screen.finish()
}

// A new file, and for proofs, what's been put in it.
type Output { file: io.File, contents: ProofOnly<List<u8>> = proof_only([]) }

fn Output.add(edit self, bytes: [u8]) {
  claim io.File.add.calls.size <= 1
  claim if succeeds {
    @contents == old @contents + bytes and any io.File.add(_, added) returned _ { added == bytes }
  }

  @file.add(bytes)
  @contents = proof_only(@contents + bytes)
}

// Writes the original's text, and stops at the first line that can't be converted.
fn transcode(original: io.File, item: Correction, edit output: Output) -> BadLine? {
  proved require output.contents.is_empty()
  claim never uses files except [files.read, Output.add]

  // A copy reads as exactly its original's text, and a file is refused only for a flaw that it has.
  claim every contents: List<u8> {
    if succeeds and io.holds(original.name, contents) {
      text = text_of_copy(contents, item.source, item.target)
      match result {
        none =>
          text is not none and characters.all_of(item.target.encoding, output.contents) == text
        some(line) => line.flaw.spoils(text, item.target)
      }
    }
  }

  var pieces = Pieces {}, out = List<u8>()
  var converter = Transcoder.start(item.source, item.target, edit out)
  while pieces.read_next(original) {
    invariant pieces.buffer.size <= piece_size and pieces.at >= 0
    invariant converter.target == item.target and converter.written == output.contents + out
    invariant if pieces.is_last { out.is_empty() }
    invariant every contents: List<u8> {
      if io.holds(original.name, contents) {
        pieces.at <= contents.size
          and (pieces.at == contents.size or not pieces.is_last)
          and converter.final_text(contents[pieces.at..])
            == text_of_copy(contents, item.source, item.target)
      }
    }

    prove every contents: List<u8> {
      if io.holds(original.name, contents) {
        pieces.at + pieces.size <= contents.size
          and contents[pieces.at..] == pieces.current() + contents[pieces.at + pieces.size..]
      }
    }

    pieces.at += converter.convert(pieces.current(), pieces.is_last, edit out) catch line {
      return line
    }

    output.add(out)
    out.clear()
  }

  none
}
