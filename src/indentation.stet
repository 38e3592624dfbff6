// Works out a file's indentation from the margins of its lines.
//
// Every indented line shows tabs or spaces. The width of a level shows only in the *steps* by which
// the margin grows from one line to the next. Alignment makes odd steps, so one step decides
// little.
import ./habits { Habit, HabitSet }
import ./trails { Trail }

// The blanks at the start of a line.
pub data Margin { spaces: Int = 0, has_tab: Bool = false }

// The habit for each step from 2 to 8.
const widths: List<Habit> = [
  :spaces_2,
  :spaces_3,
  :spaces_4,
  :spaces_5,
  :spaces_6,
  :spaces_7,
  :spaces_8,
]

const any_spaces = HabitSet.of(widths).union(HabitSet.of([:spaces]))

// This many equal steps in a row establish a width.
const steps_to_establish = 3

// A line that ends in one of these is continued by the next, whose margin is only alignment.
const continuing = ascii_set(",(\\+-*/|&=")

// Equal steps in a row. `line_before` is the last line with spaces that came before them.
data Streak { width: Habit, size: Int, first_line: Int, line_before: Int }

// The steps in the current run of lines with spaces.
data Steps { counts: Map<Habit, Int> = Map(), streak: Streak? = none, established: Habit? = none }

pub type Tracker {
  trail: Trail = Trail {},
  steps: Steps = Steps {},
  depth: Int? = 0,  // The last line's margin, if a step can be measured from it.
}

pub fn Tracker.new() -> Tracker { Tracker {} }

// Adds a line that isn't blank. `last` is its last character.
pub fn Tracker.add_line(edit self, line: Int, margin: Margin, last: u8) {
  if margin.has_tab {
    @settle_width()
    @trail.note(line, HabitSet.of([:tabs]))
  } else if margin.spaces >= 2 {
    // A single space shows nothing, as comments and prose have one in files of every kind.
    if @depth is some(depth) and widths.get(margin.spaces - depth - 2) is some(width) {
      @add_step(line, width)
    }

    @trail.note(line, any_spaces)
  }

  is_level = not margin.has_tab and margin.spaces != 1 and not continuing.has(last)
  @depth = if is_level { margin.spaces } else { none }
}

pub fn Tracker.finish(take self) -> Trail {
  @settle_width()
  @trail
}

fn Tracker.add_step(edit self, line: Int, width: Habit) {
  streak = if @steps.streak is some(last) and last.width == width {
    Streak { ..last, size: last.size + 1 }
  } else {
    Streak { width, size: 1, first_line: line, line_before: @trail.runs.last()?.last_line else 0 }
  }

  @steps.counts.increment(width)
  if streak.size == steps_to_establish {
    if @steps.established is some(before) and before != width { @split_before(streak) }
    @steps.established = width
  }

  @steps.streak = streak
}

// Ends the current run where a streak of another width began, and starts a new one there.
fn Tracker.split_before(edit self, streak: Streak) {
  @steps.counts[streak.width] -= streak.size
  @settle_width()
  @trail.runs[@trail.runs.size - 1].last_line = streak.line_before
  @trail.begin_run(streak.first_line, any_spaces)
  @steps.counts[streak.width] = streak.size
}

// Narrows the current run to its commonest steps, if it has any.
fn Tracker.settle_width(edit self) {
  if @steps.counts.is_empty() { return }
  counts = replace(edit @steps, Steps {}).counts
  most = counts.values().max()
  @trail.narrow_last_run(HabitSet.of(widths.filter(width => counts.get(width) == most)))
}
