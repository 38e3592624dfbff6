// A trail records what a file's lines show on one axis, as runs of lines that agree.
import ./habits { Axis, Habit, HabitSet }

// Lines count from 1. The first and the last both show the habit, and some between may show none.
// If `fits` is empty, the habit changes inside each of these lines.
pub data Run { first_line: Int, last_line: Int, fits: HabitSet }

// A line that has evidence, and the habits that it could have.
pub data Clue { line: Int, fits: HabitSet }

// Whether a line is in this run, and fits every habit that the run does. A run fits nothing only if
// its lines do.
pub spec fn Run.holds(self, clue: Clue) -> Bool {
  @first_line <= clue.line <= @last_line
    and @fits.is_within(clue.fits)
    and @fits.is_empty() == clue.fits.is_empty()
}

// Whether each run ends before the next one begins.
pub spec fn are_in_order(runs: [Run]) -> Bool {
  (every run in runs { 1 <= run.first_line <= run.last_line }) and every j in 0..runs.size {
    every i in 0..j { runs[i].last_line < runs[j].first_line }
  }
}

pub spec fn has_line(clues: [Clue], line: Int) -> Bool {
  any clue in clues { clue.line == line }
}

// Whether the runs are in order, hold every line that has evidence, and begin and end at such
// lines.
pub spec fn accounts_for(runs: [Run], clues: [Clue]) -> Bool {
  are_in_order(runs)
    and (every clue in clues {
      any run in runs { run.holds(clue) }
    })
    and every run in runs {
      has_line(clues, run.first_line) and has_line(clues, run.last_line)
    }
}

pub spec fn are_on(runs: [Run], axis: Axis) -> Bool {
  every run in runs { run.fits.is_on(axis) }
}

pub spec fn has_no_switch(runs: [Run]) -> Bool {
  runs.size <= 1 and every run in runs { not run.fits.is_empty() }
}

pub type Trail { pub readonly runs: List<Run> }
  claim are_in_order(@runs)

// Whether no one habit accounts for the whole file.
pub fn Trail.is_mixed(self) -> Bool {
  claim result == not has_no_switch(@runs)

  @runs.size > 1 or @runs.any(run => run.fits.is_empty())
}

// A trail that lines are still being added to.
pub type Builder {
  pub readonly runs: List<Run> = [],
  pub readonly clues: ProofOnly<List<Clue>> = proof_only([]),  // every line that was added
}
  claim accounts_for(@runs, @clues)

pub fn Builder.new() -> Builder { Builder {} }

pub spec fn Builder.ends_before(self, line: Int) -> Bool {
  line >= 1 and every run in @runs { run.last_line < line }
}

// Whether a line with this evidence would belong to the last run.
fn Builder.continues_with(self, fits: HabitSet) -> Bool {
  run = @runs.last() else return false
  run.fits == fits or not run.fits.intersection(fits).is_empty()
}

// Adds a line's evidence. A run lasts for as long as some habit fits all of its lines.
pub fn Builder.note(edit self, line: Int, fits: HabitSet) {
  proved require @ends_before(line)
  claim @clues == old @clues + [Clue { line, fits }]
  claim every run in @runs { run.last_line <= line }
  claim every axis: Axis {
    if are_on(old @runs, axis) and fits.is_on(axis) { are_on(@runs, axis) }
  }

  // There's no switch where a habit fits both sides.
  claim if (old @runs).last() is some(last)
      and any habit: Habit { last.fits.has(habit) and fits.has(habit) } {
    @runs.size == old @runs.size
  }

  if not @continues_with(fits) { return @begin_run(line, fits) }
  spec before = @runs
  edit run = @runs[@runs.size - 1]
  run.last_line = line
  run.fits = run.fits.intersection(fits)
  prove run.holds(Clue { line, fits })
  prove every clue in @clues {
    every at in 0..before.size {
      if before[at].holds(clue) { @runs[at].holds(clue) }
    }
  }

  @clues = proof_only(@clues + [Clue { line, fits }])
}

pub fn Builder.begin_run(edit self, line: Int, fits: HabitSet) {
  proved require @ends_before(line)
  claim @clues == old @clues + [Clue { line, fits }]
  claim @runs == old @runs + [Run { first_line: line, last_line: line, fits }]

  @clues = proof_only(@clues + [Clue { line, fits }])
  @runs.push(Run { first_line: line, last_line: line, fits })
}

// Adds later lines that have already been divided into runs.
pub fn Builder.append(edit self, take runs: List<Run>, clues: ProofOnly<List<Clue>>) {
  proved require accounts_for(runs, clues) and every run in runs { @ends_before(run.first_line) }
  claim @clues == old @clues + clues and @runs == old @runs + old runs

  @clues = proof_only(@clues + clues)
  @runs.append(runs)
}

pub fn Builder.finish(take self) -> Trail {
  claim result.runs == old @runs

  Trail { runs: @runs }
}
