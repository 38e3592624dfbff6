// Works out a file's indentation from the margins of its lines.
//
// Every indented line shows tabs or spaces. The width of a level shows only in the *steps* by which
// the margin grows from one line to the next. Alignment makes odd steps, so one step decides
// little.
part proofs/indentation

import ./habits { Habit, HabitSet }
import ./trails { Builder, Clue, Run, Trail, accounts_for, are_on, has_line }

// The blanks at the start of a line.
pub data Margin { spaces: Int = 0, has_tab: Bool = false }

// The habit for each step from 2 to 8.
const widths: List<Habit> = [
  :spaces_2,
  :spaces_3,
  :spaces_4,
  :spaces_5,
  :spaces_6,
  :spaces_7,
  :spaces_8,
]

const any_spaces = HabitSet.of(widths).plus(:spaces)
const only_tabs = HabitSet.of([:tabs])

// This many equal steps in a row establish a width. The first has to be from the left edge,
// where a pasted file would begin, or every list inside a comment would count.
const steps_to_establish = 3

// A line that ends in one of these is continued by the next, whose margin is only alignment.
const continuing = ascii_set(",(\\+-*/|&=")

// Equal steps in a row. `line_before` is the last line with spaces that came before them, and
// `odd_before` counts the stretch's odd steps up to there.
data Streak { width: Habit, size: Int, first_line: Int, line_before: Int, odd_before: Int }

// Lines with spaces, and how many steps they take of each width. An odd step has none of those.
data Stretch {
  first_line: Int,
  last_line: Int,
  counts: Map<Habit, Int> = Map(),
  odd_steps: Int = 0,
}

// The lines with spaces since the last tab, cut wherever another width was established.
data Passage { stretches: List<Stretch> = [], streak: Streak? = none, established: Habit? = none }

pub type Tracker {
  trail: Builder = Builder.new(),
  passage: Passage = Passage {},
  depth: Int? = 0,  // The last line's margin, if a step can be measured from it.
  passage_clues: ProofOnly<List<Clue>> = proof_only([]),
}
  claim are_on(@trail.runs, :indentation) and @passage.accounts_for(@passage_clues)
  claim every clue in @passage_clues { @trail.ends_before(clue.line) }

pub fn Tracker.new() -> Tracker {
  claim result.clues().is_empty() and result.ends_before(1)

  Tracker {}
}

// The lines so far that are indented.
pub spec fn Tracker.clues(self) -> [Clue] { @trail.clues + @passage_clues }

pub spec fn Tracker.ends_before(self, line: Int) -> Bool {
  @trail.ends_before(line) and every clue in @passage_clues { clue.line < line }
}

// Adds a line that isn't blank. `last` is its last character other than a blank.
pub fn Tracker.add_line(edit self, line: Int, margin: Margin, last: u8) {
  proved require @ends_before(line)
  claim @ends_before(line + 1)
  claim @clues()
    == (old self).clues()
      + if margin.has_tab {
        [Clue { line, fits: only_tabs }]
      } else if margin.spaces >= 2 {
        [Clue { line, fits: any_spaces }]
      } else {
        []
      }

  if margin.has_tab {
    @end_passage()
    @trail.note(line, only_tabs)
  } else if margin.spaces >= 2 {
    // A single space shows nothing, as comments and prose have one in files of every kind.
    step = if @depth is some(depth) { margin.spaces - depth } else { 0 }
    @passage.add_line(line, step, is_from_edge: @depth == 0, clues: @passage_clues)
    @passage_clues = proof_only(@passage_clues + [Clue { line, fits: any_spaces }])
  }

  is_level = not margin.has_tab and margin.spaces != 1 and not continuing.has(last)
  @depth = if is_level { margin.spaces } else { none }
}

pub fn Tracker.finish(take self) -> Trail {
  claim accounts_for(result.runs, (old self).clues()) and are_on(result.runs, :indentation)

  @end_passage()
  @trail.finish()
}

fn Tracker.end_passage(edit self) {
  claim @clues() == (old self).clues() and @passage_clues.is_empty()
  claim every line: Int {
    if (old self).ends_before(line) { @ends_before(line) }
  }

  if @passage.stretches.is_empty() { return }
  stretches = replace(edit @passage, Passage {}).stretches
  @trail.append(runs_of(stretches, @passage_clues), @passage_clues)
  @passage_clues = proof_only([])
}

fn Passage.add_line(
  edit self,
  line: Int,
  step: Int,
  is_from_edge: Bool,
  clues: ProofOnly<List<Clue>>,
) {
  proved require @accounts_for(clues) and line >= 1 and every clue in clues { clue.line < line }
  claim @accounts_for(clues + [Clue { line, fits: any_spaces }])

  if @stretches.is_empty() {
    @stretches.push(Stretch { first_line: line, last_line: line })
  }

  if widths.get(step - 2) is some(width) {
    @add_step(line, width, is_from_edge)
  } else if step > 0 {
    @stretches[@stretches.size - 1].odd_steps += 1
  }

  @stretches[@stretches.size - 1].last_line = line
}

fn Passage.add_step(edit self, line: Int, width: Habit, is_from_edge: Bool) {
  edit stretch = @stretches[@stretches.size - 1]
  stretch.counts.increment(width)
  streak = if @streak.take() is some(last) and last.width == width {
    Streak { ..last, size: last.size + 1 }
  } else if is_from_edge {
    Streak {
      width,
      size: 1,
      first_line: line,
      line_before: stretch.last_line,
      odd_before: stretch.odd_steps,
    }
  } else {
    return
  }

  @streak = streak
  if streak.size != steps_to_establish { return }
  if replace(edit @established, width) is some(before) and before != width {
    stretch.counts[width] -= streak.size
    stretch.last_line = streak.line_before
    odd_steps = replace(edit stretch.odd_steps, streak.odd_before) - streak.odd_before
    counts = Map.of_pairs([(width, streak.size)])
    @stretches.push(Stretch { first_line: streak.first_line, last_line: line, counts, odd_steps })
  }
}

// The widths that make up at least this many quarters of the steps.
fn Stretch.widths_with(self, quarters: Int) -> HabitSet {
  claim every width: Habit {
    if result.has(width) { @counts.has(width) }
  }

  total = @counts.values().sum() + @odd_steps
  var found = HabitSet {}
  for width, count in @counts {
    if 4 * count >= quarters * total { found.add(width) }
  }

  found
}

// Laid-out prose has streaks of many widths by chance. So the stretches stand as separate runs only
// if each clearly has a width of its own.
fn runs_of(stretches: [Stretch], clues: ProofOnly<List<Clue>>) -> List<Run> {
  proved require not stretches.is_empty() and cover(stretches, clues)
  claim accounts_for(result, clues) and are_on(result, :indentation)

  runs = stretches.map(stretch => Run {
    first_line: stretch.first_line,
    last_line: stretch.last_line,
    fits: stretch.widths_with(quarters: 3),
  })

  is_clear = runs.all(run => not run.fits.is_empty())
  if is_clear and runs.chunks_by(run => run.fits.bits).size == runs.size { return runs }

  var whole = Stretch { first_line: runs[0].first_line, last_line: runs[runs.size - 1].last_line }
  for stretch in stretches {
    invariant whole.counts_only_widths()

    whole.odd_steps += stretch.odd_steps
    for width, count in stretch.counts {
      invariant whole.counts_only_widths()

      whole.counts.get_or_insert(width, 0) += count
    }
  }

  common = whole.widths_with(quarters: 2)
  fits = if common.is_empty() { any_spaces } else { common }
  [Run { first_line: whole.first_line, last_line: whole.last_line, fits }]
}
