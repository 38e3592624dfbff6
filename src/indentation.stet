// Works out a file's indentation from the margins of its lines.
//
// Every indented line shows tabs or spaces. The width of a level shows only in the *steps* by which
// the margin grows from one line to the next. Alignment makes odd steps, so one step decides
// little.
import ./habits { Habit, HabitSet }
import ./trails { Run, Trail }

// The blanks at the start of a line.
pub data Margin { spaces: Int = 0, has_tab: Bool = false }

// The habit for each step from 2 to 8.
const widths: List<Habit> = [
  :spaces_2,
  :spaces_3,
  :spaces_4,
  :spaces_5,
  :spaces_6,
  :spaces_7,
  :spaces_8,
]

const any_spaces = HabitSet.of(widths).plus(:spaces)

// This many equal steps in a row establish a width. The first has to be from the left edge,
// where a pasted file would begin, or every list inside a comment would count.
const steps_to_establish = 3

// A line that ends in one of these is continued by the next, whose margin is only alignment.
const continuing = ascii_set(",(\\+-*/|&=")

// Equal steps in a row. `line_before` is the last line with spaces that came before them.
data Streak { width: Habit, size: Int, first_line: Int, line_before: Int }

// Lines with spaces, and how many steps they take of each width.
data Stretch { first_line: Int, last_line: Int, counts: Map<Habit, Int> = Map() }

// The lines with spaces since the last tab, cut wherever another width was established.
data Passage { stretches: List<Stretch> = [], streak: Streak? = none, established: Habit? = none }

pub type Tracker {
  trail: Trail = Trail {},
  passage: Passage = Passage {},
  depth: Int? = 0,  // The last line's margin, if a step can be measured from it.
}

pub fn Tracker.new() -> Tracker { Tracker {} }

// Adds a line that isn't blank. `last` is its last character.
pub fn Tracker.add_line(edit self, line: Int, margin: Margin, last: u8) {
  if margin.has_tab {
    @end_passage()
    @trail.note(line, HabitSet.of([:tabs]))
  } else if margin.spaces >= 2 {
    // A single space shows nothing, as comments and prose have one in files of every kind.
    step = if @depth is some(depth) { widths.get(margin.spaces - depth - 2) } else { none }
    @passage.add_line(line, step, is_from_edge: @depth == 0)
  }

  is_level = not margin.has_tab and margin.spaces != 1 and not continuing.has(last)
  @depth = if is_level { margin.spaces } else { none }
}

pub fn Tracker.finish(take self) -> Trail {
  @end_passage()
  @trail
}

fn Tracker.end_passage(edit self) {
  if @passage.stretches.is_empty() { return }
  @trail.runs.append(runs_of(replace(edit @passage, Passage {}).stretches))
}

fn Passage.add_line(edit self, line: Int, step: Habit?, is_from_edge: Bool) {
  if @stretches.is_empty() {
    @stretches.push(Stretch { first_line: line, last_line: line })
  }

  if step is some(width) { @add_step(line, width, is_from_edge) }
  @stretches[@stretches.size - 1].last_line = line
}

fn Passage.add_step(edit self, line: Int, width: Habit, is_from_edge: Bool) {
  edit stretch = @stretches[@stretches.size - 1]
  stretch.counts.increment(width)
  streak = if @streak.take() is some(last) and last.width == width {
    Streak { ..last, size: last.size + 1 }
  } else if is_from_edge {
    Streak { width, size: 1, first_line: line, line_before: stretch.last_line }
  } else {
    return
  }

  @streak = streak
  if streak.size != steps_to_establish { return }
  if replace(edit @established, width) is some(before) and before != width {
    stretch.counts[width] -= streak.size
    stretch.last_line = streak.line_before
    counts = Map.of_pairs([(width, streak.size)])
    @stretches.push(Stretch { first_line: streak.first_line, last_line: line, counts })
  }
}

// The widths that make up at least this many quarters of the steps.
fn Stretch.widths_with(self, quarters: Int) -> HabitSet {
  total = @counts.values().sum()
  var found = HabitSet {}
  for width, count in @counts {
    if 4 * count >= quarters * total { found.add(width) }
  }

  found
}

// Laid-out prose has streaks of many widths by chance. So the stretches stand as separate runs only
// if each clearly has a width of its own.
fn runs_of(stretches: [Stretch]) -> List<Run> {
  runs = stretches.map(stretch => Run {
    first_line: stretch.first_line,
    last_line: stretch.last_line,
    fits: stretch.widths_with(quarters: 3),
  })

  is_clear = runs.all(run => not run.fits.is_empty())
  if is_clear and runs.chunks_by(run => run.fits.bits).size == runs.size { return runs }

  var whole = Stretch { first_line: runs[0].first_line, last_line: runs[runs.size - 1].last_line }
  for stretch in stretches {
    for width, count in stretch.counts { whole.counts.get_or_insert(width, 0) += count }
  }

  common = whole.widths_with(quarters: 2)
  fits = if common.is_empty() { any_spaces } else { common }
  [Run { first_line: whole.first_line, last_line: whole.last_line, fits }]
}
