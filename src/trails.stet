// A trail records what a file's lines show on one axis, as runs of lines that agree.
import ./habits { HabitSet }

// Lines count from 1. The first and the last both show the habit, and some between may show none.
// If `fits` is empty, the habit changes inside each of these lines.
pub data Run { first_line: Int, last_line: Int, fits: HabitSet }

// A line that has evidence, and the habits that it could have.
pub data Clue { line: Int, fits: HabitSet }

// Whether a line is in this run, and fits every habit that the run does. A run fits nothing only if
// its lines do.
pub spec fn Run.holds(self, clue: Clue) -> Bool {
  @first_line <= clue.line <= @last_line
    and @fits.is_within(clue.fits)
    and @fits.is_empty() == clue.fits.is_empty()
}

// Whether each run ends before the next one begins.
pub spec fn are_in_order(runs: [Run]) -> Bool {
  (every run in runs { 1 <= run.first_line <= run.last_line }) and every j in 0..runs.size {
    every i in 0..j { runs[i].last_line < runs[j].first_line }
  }
}

pub spec fn has_line(clues: [Clue], line: Int) -> Bool {
  any clue in clues { clue.line == line }
}

// Whether the runs are in order, hold every line that has evidence, and begin and end at such
// lines.
pub spec fn accounts_for(runs: [Run], clues: [Clue]) -> Bool {
  are_in_order(runs)
    and (every clue in clues {
      any run in runs { run.holds(clue) }
    })
    and every run in runs {
      has_line(clues, run.first_line) and has_line(clues, run.last_line)
    }
}

pub data Trail { runs: List<Run> = [] }

// Whether a line with this evidence would belong to the last run.
fn Trail.continues_with(self, fits: HabitSet) -> Bool {
  run = @runs.last() else return false
  run.fits == fits or not run.fits.intersection(fits).is_empty()
}

// Adds a line's evidence. A run lasts for as long as some habit fits all of its lines.
pub fn Trail.note(edit self, line: Int, fits: HabitSet) {
  if not @continues_with(fits) { return @begin_run(line, fits) }
  edit run = @runs[@runs.size - 1]
  run.last_line = line
  run.fits = run.fits.intersection(fits)
}

pub fn Trail.begin_run(edit self, line: Int, fits: HabitSet) {
  @runs.push(Run { first_line: line, last_line: line, fits })
}

// Whether no one habit accounts for the whole file.
pub fn Trail.is_mixed(self) -> Bool { @runs.size > 1 or @runs.any(run => run.fits.is_empty()) }
