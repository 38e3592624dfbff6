// Finds a paste that's too doubtful to convert. One odd byte can make the survey read a line in
// another page, which then makes gibberish of its accents.
import ./characters
import ./code_pages
import ./habits { Habit }
import ./trails { Run }
import ./transcoder { Source, lookahead }

// A run that the survey may well have misread, and the encoding that it was read in.
pub data DoubtfulPaste { first_line: Int, encoding: Habit }

// Reads a file in pieces, for as long as it takes to find a doubtful run or to clear them all.
pub type Screen {
  source: Source,
  suspects: List<Run>,  // those that haven't shown a common accent yet, the next one last
  line_number: Int = 1,
  encoding: Habit?,  // of the current line, or none once there's no point in going on
}

pub fn Screen.new(take source: Source, region_encoding: Habit) -> Screen {
  suspects = match source {
    :throughout(_) => List<Run>()
    :by_runs(trail) => trail.runs.filter(run => is_suspect(run, region_encoding)).reversed()
  }

  Screen { encoding: source.encoding_of(1), source, suspects }
}

fn is_suspect(run: Run, region_encoding: Habit) -> Bool {
  run.fits.preferred() is some(encoding)
    and code_pages.all.has(encoding)
    and not run.fits.has(region_encoding)
}

fn is_common_accent(character: Char) -> Bool {
  character is 'é' | 'É' | 'è' | 'à' | 'ê' | 'ç' | '’'
}

pub fn Screen.needs_more(self) -> Bool { @encoding is not none and not @suspects.is_empty() }

// Returns how many bytes it took, and leaves some for the next piece as a Transcoder does.
pub fn Screen.read(edit self, piece: [u8], is_last: Bool) -> Size {
  end = if is_last { piece.size } else { piece.size - lookahead }
  var at = 0
  while at < end and @encoding is some(encoding) and @suspects.last() is some(run) {
    (character, size) = characters.decode(encoding, piece[at..]) else {
      @encoding = none
      break
    }

    at += size
    if character == '\r' and characters.decode(encoding, piece[at..]) is some(('\n', more)) {
      at += more
    }

    if character is '\r' | '\n' {
      @line_number += 1
      @encoding = if @line_number > run.last_line {
        none
      } else {
        @source.encoding_of(@line_number)
      }
    } else if @line_number >= run.first_line and is_common_accent(character) {
      _ = @suspects.pop()
    }
  }

  at
}

// Returns the first run that wasn't cleared. If a line before it couldn't be read, the transcoder
// names that one.
pub fn Screen.finish(self) -> DoubtfulPaste? {
  run = try @suspects.last()
  DoubtfulPaste { first_line: run.first_line, encoding: try run.fits.preferred() }
}
