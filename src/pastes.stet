// Finds a paste that's too doubtful to convert. One odd byte can make the survey read a line in
// another page, which then makes gibberish of its accents.
import ./code_pages
import ./decoder { Decoder, Source, end_of_steps }
import ./habits { Habit }
import ./trails { Run }

// A run that the survey may well have misread, and the encoding that it was read in.
pub data DoubtfulPaste { first_line: Int, encoding: Habit }

// Reads a file in pieces, for as long as it takes to find a doubtful run or to clear them all.
pub type Screen {
  decoder: Decoder,
  suspects: List<Run>,         // those that haven't shown a common accent yet, the next one last
  has_given_up: Bool = false,  // The next suspect has ended, or a line couldn't be read.
}

pub fn Screen.new(take source: Source, region_encoding: Habit) -> Screen {
  suspects = match source {
    :throughout(_) => List<Run>()
    :by_runs(trail) => trail.runs.filter(run => is_suspect(run, region_encoding)).reversed()
  }

  Screen { decoder: Decoder.new(source), suspects }
}

fn is_suspect(run: Run, region_encoding: Habit) -> Bool {
  run.fits.preferred() is some(encoding)
    and code_pages.all.has(encoding)
    and not run.fits.has(region_encoding)
}

fn is_common_accent(character: Char) -> Bool {
  character is 'é' | 'É' | 'è' | 'à' | 'ê' | 'ç' | '’'
}

pub fn Screen.needs_more(self) -> Bool { not @has_given_up and not @suspects.is_empty() }

// Returns how many bytes it took. The next piece has to begin with the rest.
pub fn Screen.read(edit self, piece: [u8], is_last: Bool) -> Size {
  end = end_of_steps(piece, is_last)
  var at = 0
  while at < end and not @has_given_up and @suspects.last() is some(run) {
    (step, size) = @decoder.first_step(piece[at..]) else {
      @has_given_up = true
      break
    }

    at += size
    match step {
      :character(character) => if @decoder.line_number >= run.first_line
          and is_common_accent(character) {
        _ = @suspects.pop()
      }
      :line_break | :doubled_cr => {
        @decoder.begin_next_line()
        @has_given_up = @decoder.line_number > run.last_line
      }
    }
  }

  at
}

// Returns the first run that wasn't cleared. If a line before it couldn't be read, the transcoder
// names that one.
pub fn Screen.finish(self) -> DoubtfulPaste? {
  run = try @suspects.last()
  DoubtfulPaste { first_line: run.first_line, encoding: try run.fits.preferred() }
}
