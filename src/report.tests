import ./sample_trees {
  Group, Place, Sample, Survey, file, file_with, files_of, linked_files, survey_of,
}

fn Survey.report(self) -> Text { text(@census, @regions, @found, lists_all: true) }

// Returns the lines under a title, without their margin.
fn lines_under(report: Str, title: Str) -> List<Text> {
  (_, some(rest)) = report.cut_text("\n{title}\n") else return []
  rest.cut_text("\n\n").0.lines().map(line => "{line[2..]}")
}

const differing = "Files that differ from their region"
const pasted = "Files that switch habit partway, as if pasted together"

test "a tree with no text file has no regions" {
  expect survey_of([]).report() == "Examined 0 text files.\n"
}

test "hard links are counted once, in the region of their first name" {
  files = files_of([(:top, :unix, 4), (:a, :dos, 3)]) + [file(["a/x", "x", "y"], :dos)]
  report = survey_of(files).report()
  expect report.starts_with("Examined 8 text files, under 10 names.\n")
  expect lines_under(report, "Regions")[1..].map(row => row.words().list()[..2].join(" "))
    == ["./ 4", "a/ 4"]
  expect lines_under(report, "Hard links") == ["a/x = x = y"]
}

test "a file whose only run is a mixture is listed as pasted" {
  report = survey_of([file_with(["a"], "été, %E9t%E9\n")]).report()
  expect lines_under(report, pasted) == ["a", "  encoding: a mixture in line 1"]
}

test "the report has each exception once, and nothing else" (groups: List<Group>, place: Place) {
  survey = survey_of(linked_files(groups, place))
  var differences = List<Text>(), switches = List<Text>()
  for item in survey.found {
    match item.finding {
      :differs(habit) => differences.push("{item.path}: {habit.title}, not {item.setting.title}")
      :switches(runs) => switches.push("{item.path}: {item.axis.title}: {wording.runs(runs, true)}")
    }
  }

  report = survey.report()
  expect differences == lines_under(report, differing).flat_map(line => {
    (path, phrases) = line.cut_text(": ")
    (phrases else "").split_text("; ").map(phrase => "{path}: {phrase}")
  })

  var path = "", listed = List<Text>()
  for line in lines_under(report, pasted) {
    if line.strip_prefix("  ") is some(detail) {
      listed.push("{path}: {detail}")
    } else {
      path = line
    }
  }

  expect listed == switches
}

test "a region shows no habit only if no file there switches, and is undecided only if one does" (
  samples: List<(Place, Sample)>,
  linked: Place,
) {
  var files = files_of(samples.map(((place, sample)) => (place, sample, 1)))
  files.push(file(["pasted", "{linked.prefix}link"], :pasted))
  survey = survey_of(files, min_files: 1)
  for row in lines_under(survey.report(), "Regions")[1..] {
    cells = row.split_text("  ").map(cell => cell.trim()).filter(cell => not cell.is_empty())
    folder = cells[0].trim_suffix("/").trim_prefix(".")
    inside = files.filter(file => file.paths.any(path => survey.regions.around(path) == folder))
    for at, axis in Axis.all {
      setting = survey.regions.settings_around("{cells[0].trim_prefix("./")}name").on(axis).title
      is_false = setting is "ascii" | "no line breaks" | "no indentation"
        and inside.any(file => file.profile.trail(axis).is_mixed())
      expect cells[2 + at] == if is_false { "undecided" } else { setting }
    }
  }
}

test "standard error has the files, then the folders that failed, then those kept private" {
  conversion = Conversion {
    refused: [("a/x", :too_open)],
    unfinished_folders: [("b", :too_open), ("a", :failed(:denied)), ("", :too_open)],
  }

  why = "it can't have the original's owner, group and ACL, and so would let in others"
  expect problems_of(conversion) == [
    "no copy of a/x: {why}",
    "couldn't finish the copy of the folder a/: access is denied",
    "couldn't open up the copy of the folder b/: {why}",
    "couldn't open up the copy of the folder ./: {why}",
  ]
}
