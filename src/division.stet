// Divides a stretch of lines among encodings, in the way that costs least as a whole. A line can't
// be placed until the later ones are known, so this keeps the best reading so far that ends in each
// encoding, as Viterbi's algorithm does.
part proofs/division

import ./habits { Habit, HabitSet }
import ./trails { Clue, Run, accounts_for, are_in_order, are_on, has_line }

// What a reading has against it. Each field matters more than those after it. There's a point for
// each garbled accent and each switch, so a switch has to spare more than one such accent.
pub data Cost {
  points: Size = 0,
  switches: Int = 0,
  penalty: Int = 0,
  tie_breaker: Int = 0,  // However large it grows, it never outweighs a penalty.
  rarity: Int = 0,
}

Cost is Ordered

fn Cost.plus(self, other: Cost) -> Cost {
  Cost {
    points: @points + other.points,
    switches: @switches + other.switches,
    penalty: @penalty + other.penalty,
    tie_breaker: @tie_breaker + other.tie_breaker,
    rarity: @rarity + other.rarity,
  }
}

// Rarity only places a join. It's too slight a reason to say that a run doesn't fit an encoding.
fn Cost.is_level_with(self, other: Cost) -> Bool { Cost { ..self, rarity: other.rarity } == other }

const switch_cost = Cost { points: 1, switches: 1 }

// Runs that have ended, latest first. Readings share them, so that memory doesn't grow with lines.
data History { run: Run, earlier: Frozen<History>? }

// A way to read every line so far. Its last run begins at `first_line`.
//
// On most lines some reading tries a switch that comes to nothing, and allocating for each would be
// slow, above all on several cores. So the run that a switch ends waits in `previous`, and only
// joins those in `earlier` if this reading becomes the best.
data Reading {
  cost: Cost = Cost {},
  first_line: Int = 0,
  previous: Run? = none,
  earlier: Frozen<History>? = none,
}

fn Reading.share_previous(edit self) {
  if @previous.take() is some(run) { @earlier = Frozen.of(History { run, earlier: @earlier }) }
}

const encodings = Habit.all.filter(habit => habit.axis is :encoding)

pub type Division {
  pub readonly fits: HabitSet = HabitSet {},  // what the last line may be in
  pub readonly last_line: Int = 0,
  readings: List<Reading> = List.filled(encodings.size, Reading {}),  // Only those in `fits` count.
  pub readonly clues: ProofOnly<List<Clue>> = proof_only([]),         // every line that was added
}
  claim @readings.size == encodings.size and @last_line >= 0
  claim @fits.is_empty() == @clues.is_empty()
  claim @clues.is_empty() or (has_line(@clues, @last_line) and has_encoding(@fits))
  claim every clue in @clues { 1 <= clue.line <= @last_line and not clue.fits.is_empty() }
  claim every index, encoding in encodings {
    if @fits.has(encoding) { @readings[index].accounts_for(@clues, encoding) }
  }
  claim every reading in @readings { reading.has_paid_for_switches() }

// Whether an encoding fits every line so far, with no garbled accent.
pub spec fn Division.is_natural_in(self, encoding: Habit) -> Bool {
  @clues.is_empty() or any index, other in encodings {
    other == encoding and @fits.has(encoding) and @readings[index].cost.points == 0
  }
}

pub spec fn has_encoding(fits: HabitSet) -> Bool {
  any habit: Habit { habit.axis is :encoding and fits.has(habit) }
}

pub fn Division.new() -> Division { Division {} }

// Adds a line that may be in any of `fits`. If it reads equally well in the runs on both sides of a
// join, it goes to the earlier.
pub fn Division.add_line(edit self, number: Int, fits: HabitSet, cost_in: fn(Habit) -> Cost) {
  proved require number > @last_line and has_encoding(fits)
  claim @clues == old @clues + [Clue { line: number, fits }]
  claim @last_line == number and @fits == fits
  claim every encoding: Habit {
    if encoding.axis is :encoding
        and (old self).is_natural_in(encoding)
        and fits.has(encoding)
        and cost_in(encoding).points == 0 {
      @is_natural_in(encoding)
    }
  }

  // With one encoding for both lines, as all through most UTF-8, there's nothing to weigh.
  if fits == @fits and fits.is_single() {
    @last_line = number
    @clues = proof_only(@clues + [Clue { line: number, fits }])
    return
  }

  var switched = Reading { first_line: number }
  if @position_of_best() is some(at) {
    @readings[at].share_previous()
    best = @readings[at]
    switched.cost = best.cost.plus(switch_cost)
    switched.previous = @last_run_of(best)
    switched.earlier = best.earlier
  }

  // Whether a reading switches here or goes on, it accounts for the new line too.
  spec clues = @clues + [Clue { line: number, fits }]
  prove every index, encoding in encodings {
    if fits.has(encoding) {
      switched.accounts_for(clues, encoding)
        and if @fits.has(encoding) { @readings[index].accounts_for(clues, encoding) }
    }
  }

  for index, encoding in encodings {
    invariant @readings.size == encodings.size
    invariant every at in index..encodings.size { @readings[at].cost == (old @readings)[at].cost }
    invariant every at in 0..index {
      if fits.has(encodings[at])
          and (@clues.is_empty()
            or (@fits.has(encodings[at]) and (old @readings)[at].cost.points == 0))
          and cost_in(encodings[at]).points == 0 {
        @readings[at].cost.points == 0
      }
    }

    invariant every at in 0..encodings.size {
      if fits.has(encodings[at]) and (at < index or @fits.has(encodings[at])) {
        @readings[at].accounts_for(clues, encodings[at])
      }
    }

    if not fits.has(encoding) { continue }
    edit reading = @readings[index]
    if not @fits.has(encoding) or switched.cost <= reading.cost { reading = copy switched }
    reading.cost = reading.cost.plus(cost_in(encoding))
  }

  @fits = fits
  @last_line = number
  @clues = proof_only(clues)
}

pub fn Division.finish(take self) -> List<Run> {
  claim accounts_for(result, old @clues) and are_on(result, :encoding)

  // Lines that one encoding reads naturally have no switch.
  claim every encoding: Habit {
    if (old self).is_natural_in(encoding) { trails.has_no_switch(result) }
  }

  at = @position_of_best() else return []
  @readings[at].share_previous()
  best = @readings[at]
  var history = History { run: @last_run_of(best), earlier: best.earlier }
  var runs: List<Run> = [history.run]
  spec all = runs_in(history.earlier) + [history.run]
  while history.earlier is some(earlier) {
    invariant runs_in(history.earlier) + runs.reversed() == all

    history = earlier.value
    runs.push(history.run)
  }

  runs.reverse()
  runs
}

fn Division.position_of_best(self) -> Int? {
  claim (result is none) == @clues.is_empty()
  claim if result is some(at) { 0 <= at < encodings.size and @fits.has(encodings[at]) }
  claim every index, encoding in encodings {
    if result is some(at) and @fits.has(encoding) {
      @readings[at].cost.points <= @readings[index].cost.points
    }
  }

  var best: Int? = none
  for index, encoding in encodings {
    invariant every other in 0..index {
      if @fits.has(encodings[other]) {
        best is some(at) and @readings[at].cost.points <= @readings[other].cost.points
      }
    }

    if not @fits.has(encoding) { continue }
    if @readings[index].cost <= @readings[best else index].cost { best = index }
  }

  best
}

// Ends a reading's last run, which fits every encoding that reads the same lines as well.
fn Division.last_run_of(self, best: Reading) -> Run {
  proved require @has_reading(best)
  claim accounts_for(best.ended_runs() + [result], @clues)
  claim are_on(best.ended_runs() + [result], :encoding) and not result.fits.is_empty()

  var run = Run { first_line: best.first_line, last_line: @last_line, fits: HabitSet {} }
  for index, encoding in encodings {
    invariant every clue in @clues {
      if clue.line >= best.first_line { run.fits.is_within(clue.fits) }
    }

    invariant every at in 0..index {
      if @fits.has(encodings[at]) and identical(@readings[at], best) { run.fits.has(encodings[at]) }
    }

    reading = @readings[index]
    if @fits.has(encoding)
        and reading.first_line == best.first_line
        and reading.cost.is_level_with(best.cost) {
      run.fits.add(encoding)
    }
  }

  run
}
