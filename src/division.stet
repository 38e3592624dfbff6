// Divides a stretch of lines among encodings, in the way that costs least as a whole. A line can't
// be placed until the later ones are known, so this keeps the best reading so far that ends in each
// encoding, as Viterbi's algorithm does.
import ./habits { Habit, HabitSet }
import ./trails { Run }

// What a reading has against it. Each field matters more than those after it. There's a point for
// each garbled accent and each switch, so a switch has to spare more than one such accent.
pub data Cost { points: Int = 0, switches: Int = 0, penalty: Int = 0, rarity: Int = 0 }

Cost is Ordered

fn Cost.plus(self, other: Cost) -> Cost {
  Cost {
    points: @points + other.points,
    switches: @switches + other.switches,
    penalty: @penalty + other.penalty,
    rarity: @rarity + other.rarity,
  }
}

// Rarity only places a join. It's too slight a reason to say that a run doesn't fit an encoding.
fn Cost.is_level_with(self, other: Cost) -> Bool { Cost { ..self, rarity: other.rarity } == other }

const switch_cost = Cost { points: 1, switches: 1 }

// Runs that have ended, latest first. Readings share them, so that memory doesn't grow with lines.
data History { run: Run, earlier: Frozen<History>? }

// A way to read every line so far. Its last run begins at `first_line`.
data Reading { cost: Cost = Cost {}, first_line: Int = 0, earlier: Frozen<History>? = none }

const encodings = Habit.all.filter(habit => habit.axis is :encoding)

pub type Division {
  pub readonly fits: HabitSet = HabitSet {},  // what the last line may be in
  last_line: Int = 0,
  readings: List<Reading> = List.filled(encodings.size, Reading {}),  // Only those in `fits` count.
}

pub fn Division.new() -> Division { Division {} }

// Adds a line that may be in any of `fits`. If it reads equally well in the runs on both sides of a
// join, it goes to the earlier.
pub fn Division.add_line(edit self, number: Int, fits: HabitSet, cost_in: fn(Habit) -> Cost) {
  require not fits.is_empty()

  // With one encoding for both lines, as all through most UTF-8, there's nothing to weigh.
  if fits == @fits and fits.is_single() {
    @last_line = number
    return
  }

  var switched = Reading { first_line: number }
  if @best() is some(best) {
    switched.cost = best.cost.plus(switch_cost)
    switched.earlier = Frozen.of(@history_of(best))
  }

  for index, encoding in encodings {
    if not fits.has(encoding) { continue }
    edit reading = @readings[index]
    if not @fits.has(encoding) or switched.cost <= reading.cost { reading = copy switched }
    reading.cost = reading.cost.plus(cost_in(encoding))
  }

  @fits = fits
  @last_line = number
}

pub fn Division.finish(take self) -> List<Run> {
  best = @best() else return []
  var history = @history_of(best), runs: List<Run> = [history.run]
  while history.earlier is some(earlier) {
    history = earlier.value
    runs.push(history.run)
  }

  runs.reverse()
  runs
}

fn Division.best(self) -> read Reading? {
  var best: Int? = none
  for index, encoding in encodings {
    if not @fits.has(encoding) { continue }
    if @readings[index].cost <= @readings[best else index].cost { best = index }
  }

  @readings[try best]
}

// Ends a reading's last run, which fits every encoding that reads the same lines as well.
fn Division.history_of(self, best: Reading) -> History {
  var run = Run { first_line: best.first_line, last_line: @last_line, fits: HabitSet {} }
  for index, encoding in encodings {
    reading = @readings[index]
    if @fits.has(encoding)
        and reading.first_line == best.first_line
        and reading.cost.is_level_with(best.cost) {
      run.fits.add(encoding)
    }
  }

  History { run, earlier: best.earlier }
}
