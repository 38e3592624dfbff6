// A trail records what a file's lines show on one axis, as runs of lines that agree.
import ./habits { HabitSet }

// Lines count from 1. The first and the last both show the habit, and some between may show none.
// If `fits` is empty, the habit changes inside each of these lines.
pub data Run { first_line: Int, last_line: Int, fits: HabitSet }

pub data Trail { runs: List<Run> = [] }

// Whether a line with this evidence would belong to the last run.
fn Trail.continues_with(self, fits: HabitSet) -> Bool {
  run = @runs.last() else return false
  run.fits == fits or not run.fits.intersection(fits).is_empty()
}

// Adds a line's evidence. A run lasts for as long as some habit fits all of its lines.
pub fn Trail.note(edit self, line: Int, fits: HabitSet) {
  if not @continues_with(fits) { return @begin_run(line, fits) }
  edit run = @runs[@runs.size - 1]
  run.last_line = line
  run.fits = run.fits.intersection(fits)
}

pub fn Trail.begin_run(edit self, line: Int, fits: HabitSet) {
  @runs.push(Run { first_line: line, last_line: line, fits })
}

// Whether no one habit accounts for the whole file.
pub fn Trail.is_mixed(self) -> Bool { @runs.size > 1 or @runs.any(run => run.fits.is_empty()) }
