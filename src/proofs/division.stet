part of division

// The runs that have ended, earliest first.
spec fn runs_in(history: Frozen<History>?) -> [Run] {
  latest = history else return []
  runs_in(latest.earlier) + [latest.run]
}

spec fn Reading.ended_runs(self) -> [Run] {
  if @previous is some(run) { runs_in(@earlier) + [run] } else { runs_in(@earlier) }
}

// A reading pays a point for a switch.
spec fn Reading.has_paid_for_switches(self) -> Bool {
  (@previous is none and @earlier is none) or @cost.points >= 1
}

// Whether the runs that have ended hold the lines before the last one, and `encoding` fits the
// rest.
spec fn Reading.accounts_for(self, clues: [Clue], encoding: Habit) -> Bool {
  ended = @ended_runs()
  are_in_order(ended)
    and are_on(ended, :encoding)
    and has_line(clues, @first_line)
    and (every run in ended {
      run.last_line < @first_line
        and has_line(clues, run.first_line)
        and has_line(clues, run.last_line)
    })
    and every clue in clues {
      if clue.line >= @first_line {
        clue.fits.has(encoding)
      } else {
        any run in ended { run.holds(clue) }
      }
    }
}

spec fn Division.has_reading(self, reading: Reading) -> Bool {
  any index, encoding in encodings { @fits.has(encoding) and identical(@readings[index], reading) }
}
