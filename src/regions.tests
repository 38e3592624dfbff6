import ./sample_trees { Count, Group, Place, file, files_of, generated_files }

fn encodings(files: [TextFile]) -> Text {
  regions = divide(files, 3)
  inner = regions.inner.map((folder, settings) => " {folder}={settings.encoding.title}")
  regions.top.encoding.title + inner.join("")
}

test "a tree without evidence has no settings" {
  expect divide(files_of([(:a, :ascii, each(0, 5))]), 3) == Regions {
    top: Settings { encoding: :ascii, line_ending: :unbroken, indentation: :unindented },
  }
}

test "regions nest, and a path belongs to the innermost" {
  regions = divide(files_of([(:top, :unix, 9), (:a, :windows, 5), (:a_b_c, :unix, 3)]), 3)
  expect regions.inner.keys() == ["a", "a/b/c"]
  expect regions.settings_around("a/b/x")
    == Settings { encoding: :latin1, line_ending: :crlf, indentation: :spaces_4 }
  expect ["x", "ab/x", "a/x", "a/b/c", "a/b/c/d/x"].map(path => regions.around(path))
    == ["", "", "a", "a", "a/b/c"]
}

test "Latin-1 files go along with a Windows-1252 one" {
  expect encodings(files_of([(:top, :windows, 9), (:a, :curly, 1)])) == "windows-1252"
}

test "one accented file outweighs any number of ASCII ones" {
  expect encodings(files_of([(:top, :ascii, 50), (:a, :dos, 1)])) == "cp850"
}

test "ASCII files do count against a mark and against UTF-16" {
  expect encodings(files_of([(:top, :ascii, 5), (:top, each(:marked, :wide), 2)])) == "ascii"
  expect encodings(files_of([(:top, :wide, 9), (:top, :unix, 1), (:a, :ascii, 3)]))
    == "utf-16le a=utf-8"
}

test "empty and pasted files sway nothing" {
  expect encodings(files_of([(:top, :wide, 1), (:top, each(:empty, :pasted), 9)])) == "utf-16le"
}

test "a file with many names has one vote" {
  expect encodings(files_of([(:top, :unix, 2)]) + [file(["x", "y", "z", "a/x"], :dos)]) == "utf-8"
}

test "more names for a file change no region" (groups: List<Group>, place: Place) {
  files = generated_files(groups)
  var linked = copy files
  for index, edit item in linked { item.paths.push("{place.prefix}link{index}") }
  expect divide(linked, 3) == divide(files, 3)
}

test "ASCII files never move a folder between compatible encodings" (
  groups: List<Group>,
  added: List<(Place, Count)>,
  min_files: Count,
) {
  ascii = added.map(((place, count)) => Group { place, sample: :ascii, count })
  before = divide(generated_files(groups), u32(min_files))
  after = divide(generated_files(ascii + groups), u32(min_files))
  for place in Place.all {
    was = before.settings_around("{place.prefix}x").encoding
    now = after.settings_around("{place.prefix}x").encoding
    expect was == now
      or not habits.ascii_compatible.has(was)
      or not habits.ascii_compatible.has(now)
  }
}
