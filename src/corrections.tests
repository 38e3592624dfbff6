import ./sample_trees { Group, file, file_with, files_of, generated_files, survey_of }

// Returns a line for each correction, such as "a: latin1 to utf-8, lf".
fn outline(files: [TextFile], to_utf8: Bool = false) -> List<Text> {
  plan(files, regions.divide(files, 3), to_utf8).map(item => {
    source = if item.source is :throughout(encoding) { encoding.title } else { "runs" }
    "{item.path}: {source} to {item.target.encoding.title}, {item.target.line_ending.title}"
  })
}

test "a file is corrected if it differs or switches, but not for its indentation" {
  others = [
    file(["dos"], :dos),
    file(["pasted"], :pasted),
    file(["ascii"], :ascii),
    file(["empty"], :empty),
    file_with(["ragged"], "\té\n  b\n"),
  ]

  expect outline(files_of([(:top, :unix, 4)]) + others)
    == ["dos: cp850 to utf-8, lf", "pasted: runs to utf-8, lf"]
}

test "a region that shows no habit stands for UTF-8 and LF" {
  expect outline([file(["a"], :ascii), file(["b"], :pasted)]) == ["b: runs to utf-8, lf"]
}

test "ASCII gets a copy where its region has a mark, and an empty file never does" {
  files = files_of([(:top, :wide, 3)]) + [file(["ascii"], :ascii), file(["empty"], :empty)]
  expect outline(files) == ["ascii: ascii to utf-16le, lf"]
  expect outline(files, to_utf8: true) == [0, 1, 2].map(name => "{name}: utf-16le to utf-8, lf")
}

test "each name of a file is judged by its own region" {
  files = files_of([(:top, :unix, 5), (:a, :windows, 4)]) + [file(["a/x", "x", "y"], :windows)]
  expect outline(files) == ["x: latin1 to utf-8, lf", "y: latin1 to utf-8, lf"]
}

test "a file that fits its region is read in the region's encoding" {
  files = [file_with(["a"], "au c%BDur du Qu%E9bec\n"), file_with(["b"], "Qu%E9bec\n")]
  expect files[1].profile.fits(:encoding).preferred() == :latin1
  expect outline(files, to_utf8: true)
    == ["a: iso-8859-15 to utf-8, lf", "b: iso-8859-15 to utf-8, lf"]
}

test "a file that passes for UTF-8 is converted just if its region reads it otherwise" {
  ambiguous = file_with(["x"], each("Rapport d%D5%8Etat\n", "10 MΩ\n"))
  expect ambiguous.profile.fits(:encoding).has(:utf8)

  among_mac = [file_with(["a"], "Le minist%8Fre a %8Et%8E cr%8E%8E %88 Montr%8Eal.\n"), ambiguous]
  expect outline(among_mac) == []
  expect outline(among_mac, to_utf8: true)
    == ["a: macintosh to utf-8, lf", "x: macintosh to utf-8, lf"]

  expect outline([file_with(["a"], "été\n"), ambiguous], to_utf8: true) == []

  among_marked = files_of([(:top, :marked, 2)]) + [ambiguous]
  expect outline(among_marked, to_utf8: true)
    == [0, 1].map(name => "{name}: utf-8-bom to utf-8, lf")
}

test "the corrections are the exceptions other than indentation, in order" (groups: List<Group>) {
  files = generated_files(groups)
  survey = survey_of(files)
  var paths = survey.found.filter_map(item => {
    // A region that shows no habit has a target that a file may fit all the same.
    is_at_target = item.setting is :ascii | :unbroken and item.finding is :differs(:utf8 | :lf)
    if item.axis is :indentation or is_at_target { none } else { "{item.path}" }
  })

  paths.dedup()
  expect plan(files, survey.regions, to_utf8: false).map(item => item.path) == paths
}
