import ./sample_trees { Sample, file, files_of, survey_of }

fn exceptions_in(files: [TextFile]) -> List<Text> {
  survey_of(files).found.map(item => match item.finding {
    :differs(habit) => "{item.path} is {habit.title}, not {item.setting.title}"
    :switches(runs) => "{item.path} has {runs.size} runs of {item.axis.title}"
  })
}

test "files that agree with their regions aren't exceptions" {
  expect exceptions_in(files_of([(:top, :unix, 4), (:a, :windows, 3), (:a, :ascii, 1)])) == []
}

test "a file is an exception only on the axes where it differs" {
  expect exceptions_in(files_of([(:top, :windows, 2), (:top, :dos, 1)]))
    == ["2 is cp850, not latin1"]
}

test "a pasted file is an exception in any region" {
  expect exceptions_in(files_of([(:top, :pasted, 1), (:top, each(Sample.unix, :windows), 3)]))
    == ["0 has 2 runs of encoding", "0 has 2 runs of line endings", "0 has 2 runs of indentation"]
}

test "ASCII is an exception among marked files, and an empty file isn't" {
  expect exceptions_in(files_of([(:top, :ascii, 1), (:top, :empty, 1), (:top, :marked, 3)]))
    == ["0 is ascii, not utf-8-bom"]
}

test "each name of a file is compared with its own region" {
  files = files_of([(:top, :windows, 4), (:a, :dos, 3)]) + [file(["a/x", "x"], :dos)]
  expect exceptions_in(files) == ["x is cp850, not latin1"]
}
