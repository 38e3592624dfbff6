part of indentation

spec fn Stretch.counts_only_widths(self) -> Bool {
  every width, _ in @counts { any_spaces.has(width) }
}

// Whether the stretches are in order, have all of these lines, and begin and end at them.
spec fn cover(stretches: [Stretch], clues: [Clue]) -> Bool {
  (every stretch in stretches {
    1 <= stretch.first_line <= stretch.last_line
      and has_line(clues, stretch.first_line)
      and has_line(clues, stretch.last_line)
      and stretch.counts_only_widths()
  })
    and (every j in 0..stretches.size {
      every i in 0..j { stretches[i].last_line < stretches[j].first_line }
    })
    and every clue in clues {
      clue.fits == any_spaces
        and any stretch in stretches { stretch.first_line <= clue.line <= stretch.last_line }
    }
}

// Whether a stretch could be cut in two where the streak begins, and lose no line.
spec fn Streak.can_cut(self, stretch: Stretch, clues: [Clue]) -> Bool {
  stretch.first_line <= @line_before < @first_line <= stretch.last_line
    and has_line(clues, @line_before)
    and has_line(clues, @first_line)
    and every clue in clues { clue.line <= @line_before or clue.line >= @first_line }
}

spec fn Passage.accounts_for(self, clues: [Clue]) -> Bool {
  last = @stretches.last() else return clues.is_empty() and @streak is none and @established is none
  cover(@stretches, clues)
    and if @established is not none
        and @streak is some(streak)
        and streak.size < steps_to_establish {
          streak.can_cut(last, clues)
        }
}
