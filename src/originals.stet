part of copies

// Reads an original again after the survey, to screen its pastes and to convert its text.

const piece_size = 1 << 16

// This takes a reading of its own, since a run is judged by all of its lines, and `transcode` may
// stop in the middle of one. Most files have no run to judge.
fn doubtful_paste(original: io.File, item: Correction) -> DoubtfulPaste? {
  var screen = Screen.new(item.source, item.region_encoding), piece = List<u8>(), at = 0
  while screen.needs_more() {
    piece.grow_to(piece_size, 0)
    size = original.read_at(at, edit piece) catch e { fail Refusal.unreadable(e.reason) }
    is_last = size < piece_size
    at += screen.read(piece[..size], is_last)
    if is_last { break }
  }

  screen.finish()
}

// A new file, and for proofs, what's been put in it.
type Output { file: io.File, contents: ProofOnly<List<u8>> = proof_only([]) }

fn Output.add(edit self, bytes: [u8]) {
  claim io.File.add.calls.size <= 1
  claim if succeeds {
    @contents == old @contents + bytes and any io.File.add(_, added) returned _ { added == bytes }
  }

  @file.add(bytes)
  @contents = proof_only(@contents + bytes)
}

// Writes the original's text, and stops at the first line that can't be converted.
fn transcode(original: io.File, item: Correction, edit output: Output) -> BadLine? {
  proved require output.contents.is_empty()
  claim never uses files except [files.read, Output.add]

  // A copy reads as exactly its original's text, and a file is refused only for a flaw that it has.
  claim every contents: List<u8> {
    if succeeds and io.holds(original.name, contents) {
      text = text_of_copy(contents, item.source, item.target)
      match result {
        none =>
          text is not none and characters.all_of(item.target.encoding, output.contents) == text
        some(line) => line.flaw.spoils(text, item.target)
      }
    }
  }

  var piece = List.filled(piece_size, u8(0)), at = 0, out = List<u8>()
  var converter = Transcoder.start(item.source, item.target, edit out)
  loop {
    invariant piece.size == piece_size and at >= 0
    invariant converter.target == item.target and converter.written == output.contents + out
    invariant every contents: List<u8> {
      if io.holds(original.name, contents) {
        at <= contents.size
          and converter.final_text(contents[at..])
            == text_of_copy(contents, item.source, item.target)
      }
    }

    size = original.read_at(at, edit piece) catch e { fail Refusal.unreadable(e.reason) }
    prove every contents: List<u8> {
      if io.holds(original.name, contents) {
        at + size <= contents.size and contents[at..] == piece[..size] + contents[at + size..]
      }
    }

    is_last = size < piece_size
    at += converter.convert(piece[..size], is_last, edit out) catch line { return line }
    output.add(out)
    if is_last { return none }
    out.clear()
  }
}
