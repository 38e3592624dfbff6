const endings = HabitSet.of([:lf, :crlf, :cr])

fn seats_under(parents: [Size]) -> List<Seat> {
  parents.map(parent => Seat { parent, candidates: endings })
}

fn votes_for(groups: [(Size, Habit, Size)]) -> List<Vote> {
  groups.flat_map(((folder, habit, count)) => {
    List.filled(count, Vote { folder, fits: HabitSet.of([habit]) })
  })
}

test "a folder breaks away only when that more than pays its price" {
  seats = seats_under([0, 0])
  expect elect(seats, votes_for([(0, :lf, 9), (1, :crlf, 2)]), 2) == [:lf, :lf]
  expect elect(seats, votes_for([(0, :lf, 9), (1, :crlf, 3)]), 2) == [:lf, :crlf]
}

test "small folders that agree share one region" {
  votes = votes_for([(0, :lf, 9), (2, :cr, 2), (3, :cr, 2)])
  expect elect(seats_under([0, 0, 1, 1]), votes, 2) == [:lf, :cr, :cr, :cr]
}

test "a region begins at the deepest folder that holds its votes" {
  votes = votes_for([(0, :lf, 9), (2, :cr, 5)])
  expect elect(seats_under([0, 0, 1]), votes, 2) == [:lf, :lf, :cr]
}

test "at equal cost, the top takes the commoner habit" {
  votes = votes_for([(1, :lf, 5), (2, :crlf, 50)])
  expect elect(seats_under([0, 0, 0]), votes, 2) == [:crlf, :lf, :crlf]
}

fn cost_of(choice: [Habit], seats: [Seat], votes: [Vote], price: Int) -> Int {
  var cost = votes.count(vote => not vote.fits.has(choice[vote.folder]))
  for folder, seat in seats {
    if choice[folder] != choice[seat.parent] { cost += price }
  }

  cost
}

fn all_choices(seats: [Seat]) -> List<List<Habit>> {
  var choices: List<List<Habit>> = [[]]
  for seat in seats {
    allowed = Habit.all.filter(habit => seat.candidates.has(habit))
    choices = choices.flat_map(choice => allowed.map(habit => choice + [habit]))
  }

  choices
}

// Returns one of the seven sets of line endings that aren't empty.
fn some_endings(seed: u8) -> HabitSet { HabitSet { bits: u32(7 - seed % 7) << Int(Habit.lf) } }

test "no choice is cheaper than the elected one" (
  shape: [(u8, u8); 5],
  ballots: List<(u8, u8)>,
  price_seed: u8,
) {
  seats = List.filled_by(5, folder => Seat {
    parent: Int(shape[folder].0) % max(folder, 1),
    candidates: some_endings(shape[folder].1),
  })

  votes = ballots.map(((at, seed)) => Vote { folder: Int(at) % 5, fits: some_endings(seed) })
  price = price_seed % 4

  elected = elect(seats, votes, price)
  choices = all_choices(seats)
  expect choices.has(elected)
  expect cost_of(elected, seats, votes, price)
    == choices.map(choice => cost_of(choice, seats, votes, price)).min()
}
