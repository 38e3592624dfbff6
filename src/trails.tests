fn trail_of(lines: [List<Habit>]) -> Trail {
  var trail = Builder.new()
  for index, fits in lines { trail.note(index + 1, HabitSet.of(fits)) }
  trail.finish()
}

test "a run narrows to the habits that fit all of its lines" {
  trail = trail_of([[:latin1, :windows_1252], [:windows_1252, :dos_850], [:dos_850]])
  expect trail.runs == [
    Run { first_line: 1, last_line: 2, fits: HabitSet.of([:windows_1252]) },
    Run { first_line: 3, last_line: 3, fits: HabitSet.of([:dos_850]) },
  ]
}

test "lines that are mixed in themselves share a run" {
  trail = trail_of([[], []])
  expect trail.runs == [Run { first_line: 1, last_line: 2, fits: HabitSet {} }]
  expect trail.is_mixed()
}

test "a trail is mixed just when no habit fits every line" (lines: List<List<Habit>>) {
  has_one_habit = Habit.all.any(habit => lines.all(fits => fits.has(habit)))
  expect trail_of(lines).is_mixed() == not has_one_habit
}
