type Small = Int where 0 <= it <= 3

// How one encoding reads a line.
data Score { garbled: Small, penalty: Small, rarity: Small }

// A line's score in each of `choices`, or none where it can't be in that one.
data Line { scores: [Score?; 3] } where scores.any(score => score is not none)
type Lines = List<Line> where it.size <= 6

const choices: List<Habit> = [:latin1, :dos_850, :mac_roman]

fn Line.cost_in(self, encoding: Habit) -> Cost? {
  score = try @scores[try choices.find(encoding)]
  Cost { points: score.garbled, penalty: score.penalty, rarity: score.rarity }
}

fn runs_of(lines: [Line]) -> List<Run> {
  var division = Division.new()
  for index, line in lines {
    fits = HabitSet.of(choices.filter(encoding => line.cost_in(encoding) is not none))
    division.add_line(index + 1, fits, encoding => line.cost_in(encoding) else panic("no fit"))
  }

  division.finish()
}

// Returns what it costs to read each line in the encoding picked for it, if that's allowed.
fn cost_of(lines: [Line], picks: [Habit]) -> Cost? {
  var total = Cost {}
  for index, line in lines {
    cost = try line.cost_in(picks[index])
    switches = Int(index > 0 and picks[index] != picks[index - 1])
    total.points += cost.points + switches
    total.switches += switches
    total.penalty += cost.penalty
    total.rarity += cost.rarity
  }

  total
}

fn every_way_to_pick(count: Int) -> List<List<Habit>> {
  List.filled_by(3.pow(count), way => List.filled_by(count, line => choices[way / 3.pow(line) % 3]))
}

test "no other division of the lines costs less" (lines: Lines) {
  var picks = List<Habit>()
  for run in runs_of(lines) {
    part = lines[run.first_line - 1..run.last_line]
    cheapest = choices
      .filter(encoding => run.fits.has(encoding))
      .min_by(encoding => cost_of(part, List.filled(part.size, encoding)) else panic("no fit"))
    expect run.first_line == picks.size + 1
    picks.grow_by(part.size, cheapest else panic("a run fits nothing"))
  }

  expect picks.size == lines.size
  expect cost_of(lines, picks)
    == every_way_to_pick(lines.size).filter_map(way => cost_of(lines, way)).min()
}

test "a lone run fits every encoding that's as good, rarity aside" (lines: Lines) {
  [run] = runs_of(lines) else return
  costs = choices.map(encoding => {
    cost_of(lines, List.filled(lines.size, encoding)).map(cost => Cost { ..cost, rarity: 0 })
  })

  least = costs.filter_map(cost => cost).min()
  for index, encoding in choices { expect run.fits.has(encoding) == (costs[index] == least) }
}
