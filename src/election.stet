// Chooses a habit for every folder of a tree, on one axis.
//
// A choice costs 1 for each vote that its folder's habit doesn't fit, and a price for each folder
// whose habit isn't its parent's. The cheapest is found exactly, in one pass up the tree and one
// down.
import ./habits { Habit, HabitSet }

// Folders are numbered so that each comes after its parent. Folder 0 is the top, and its own
// parent.
pub data Seat { parent: Size, candidates: HabitSet }

// A vote counts against every habit that it doesn't fit.
pub data Vote { folder: Size, fits: HabitSet }

// For a folder and all that's below it, given the folder's habit: the least cost, and how many
// votes that habit would fail to fit if it held throughout.
data Tally { cost: Int = 0, misfits: Int = 0 }

// Every seat has to have a candidate.
pub fn elect(seats: [Seat], votes: [Vote], price: u32) -> List<Habit> {
  claim result.size == seats.size
  claim every folder, seat in seats { seat.candidates.has(result[folder]) }

  var running = HabitSet {}
  for seat in seats { running = running.union(seat.candidates) }
  field = Habit.all.filter(habit => running.has(habit))

  // Each folder has a tally for each habit in `field`.
  var tallies = List.filled(seats.size, List.filled(field.size, Tally {}))
  for vote in votes {
    for index, habit in field {
      if vote.fits.has(habit) { continue }
      tallies[vote.folder][index].cost += 1
      tallies[vote.folder][index].misfits += 1
    }
  }

  for folder in reverse 1..seats.size {
    seat = seats[folder]
    own = tallies[folder]
    best = favorite(field, seat, own)
    for index, habit in field {
      keeps = inherits(seat.candidates.has(habit), own[index], own[best], price)
      edit above = tallies[seat.parent][index]
      above.cost += if keeps { own[index].cost } else { own[best].cost + price }
      above.misfits += own[index].misfits
    }
  }

  var winners = List<Size>()
  for folder, seat in seats {
    invariant winners.size == folder
    invariant every at, winner in winners {
      winner < field.size and seats[at].candidates.has(field[winner])
    }

    own = tallies[folder]
    best = favorite(field, seat, own)
    inherited = if folder == 0 { best } else { winners[seat.parent] }
    keeps = inherits(seat.candidates.has(field[inherited]), own[inherited], own[best], price)
    winners.push(if keeps { inherited } else { best })
  }

  winners.map(index => field[index])
}

// Returns the position of the cheapest candidate. A tie goes to the one that fits more votes, and
// then to the earlier.
fn favorite(field: [Habit], seat: Seat, tallies: [Tally]) -> Size {
  positions = List.filled_by(field.size, index => index)
  standing = positions.filter(index => seat.candidates.has(field[index]))
  standing.min_by(index => (tallies[index].cost, tallies[index].misfits))
    else panic("every seat has a candidate")
}

// A folder keeps its parent's habit unless a change more than pays for itself.
fn inherits(is_candidate: Bool, inherited: Tally, best: Tally, price: u32) -> Bool {
  is_candidate and inherited.cost <= best.cost + price
}
