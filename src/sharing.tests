import ./census { TextFile }
import ./editorconfig
import ./exceptions
import ./regions { Regions }
import ./sample_trees { file_with, survey_in }
import ./samples { profile_of, raw }

fn alike(paths: [Str], text: Str) -> List<TextFile> { paths.map(path => file_with([path], text)) }

// Returns a single region, whose habits are those of `usual`.
fn region_like(usual: Str) -> Regions { regions.divide(alike(["usual"], usual), 3) }

fn document_for(files: [TextFile], usual: Str) -> editorconfig.Document {
  editorconfig.document_of(survey_in(region_like(usual), files))
}

// Returns the exceptions' headings, without their brackets and first slashes.
fn headings(files: [TextFile], usual: Str = "été\n  x\n") -> Text {
  lines = document_for(files, usual).text.lines().map(line => "{line}")
  lines.filter(line => line.starts_with("[/")).map(line => "{line[2..line.size - 1]}").join(" ")
}

fn batch_files() -> List<TextFile> { alike(["b.bat", "c.bat", "d.bat"], "x\r\n") }

test "a file that needs its region's setting keeps the others from sharing" {
  other = alike([each("a.bat", "z.bat", ".bat", "a.b.bat")], "x\n")
  expect headings(each(other + batch_files(), batch_files() + other)) == "b.bat c.bat d.bat"
}

test "a file that the shared settings suit doesn't" {
  expect headings(alike(["a.bat"], each("", "no break")) + batch_files()) == "*.bat"
}

test "nor does one that the heading doesn't match" {
  other = alike([each("a.BAT", "abat", "a.bat~", "a.bat.old", "sub/a.bat", "a.bat/x")], "x\n")
  expect headings(other + batch_files()) == "*.bat"
}

test "a section that would be overridden prevents sharing, and one further down doesn't" {
  text = each("x\r", "x\ny\r\n")
  expect headings(alike(["a.bat"], text) + batch_files()) == "a.bat b.bat c.bat d.bat"
  expect headings(batch_files() + alike(["z.bat"], text)) == "*.bat z.bat"
}

test "a section further down only helps with what it sets" {
  expect headings(batch_files() + alike(["z.bat"], "\tx\n")) == "b.bat c.bat d.bat z.bat"
}

test "an earlier section may be overridden with what it has already" {
  expect headings(alike(["a.bat"], "\tx\r\n") + batch_files()) == "a.bat *.bat"
}

test "a name that's only a dot and an extension never shares" {
  dot = alike([".bat"], "x\r\n")
  expect headings(dot + batch_files()) == ".bat *.bat"
  expect headings(dot + batch_files()[1..]) == ".bat c.bat d.bat"
}

test "a second group shares only if its settings suit the first" {
  later = ["x.bat", "y.bat", "z.bat"]
  expect headings(batch_files() + alike(later, "x\r")) == "*.bat x.bat y.bat z.bat"
  expect headings(batch_files() + alike(later, "\tx\r\n")) == "*.bat *.bat"
}

test "of two groups that can't both share, the one that begins first does" {
  files = alike(["a.bat"], "x\r\n") + alike(["b.bat", "c.bat", "d.bat"], "x\r")
  expect headings(files + alike(["y.bat", "z.bat"], "x\r\n")) == "*.bat b.bat c.bat d.bat"
}

test "each name of a hard-linked file counts" {
  expect headings([file_with(["a.bat", "b.bat", "c.bat"], "x\r\n")]) == "*.bat"
}

test "a file isn't given an encoding that it fits, but that would change its text" {
  (usual, odd, encoding, other) = each(
    ("Le minist%8Fre a %8Et%8E cr%8E%8E.\n", "été\n", Habit.utf8, "Rapport d%D5%8Etat\n"),
    ("au c%BDur du Qu%E9bec\n", "l%92%E9t%E9\n", Habit.windows_1252, "Qu%E9bec\n"),
  )

  three = alike(["a.txt", "b.txt", "c.txt"], odd)
  expect profile_of(raw(other)).fits(:encoding).has(encoding)
  expect headings(three + alike(["x.txt"], other), usual) == "a.txt b.txt c.txt"
  expect headings(three + alike(["x.txt"], "plain\n"), usual) == "*.txt"
}

test "Latin-1 text may be given Windows-1252, but ASCII may not be given a mark" {
  three = ["b.txt", "c.txt", "d.txt"]
  expect headings(alike(["a.txt"], "Qu%E9bec\n") + alike(three, "l%92%E9t%E9\n")) == "a.txt *.txt"
  expect headings(alike(["a.txt"], "x\n") + alike(three, "%EF%BB%BFx\n")) == "b.txt c.txt d.txt"
}

test "names that no pattern can single out may join a section, but never add one" {
  twins = alike(["\u{1}.bat", "\u{2}.bat", "\u{3}.bat"], "x\r\n")
  expect headings(twins) == "" and document_for(twins, "x\n").left_out.size == 3

  joined = twins[1..] + batch_files()[..1]
  expect headings(joined) == "*.bat" and document_for(joined, "x\n").left_out == []
}

test "a folder's wildcard is kept, and a folder that has none shares nothing" {
  files = alike(["\u{1}/a.bat", "\u{1}/b.bat", "\u{1}/c.bat"], "x\r\n")
  expect headings(files + alike(["e/a.bat"], "x\n")) == "[!e]/*.bat"
  expect document_for(files + alike(["\u{2}/a.bat"], "x\n"), "x\n").left_out
    == files.map(file => file.paths[0])
}

// The rest is a slow model of the rules for sharing in README.md and NOTES.md. It begins with a
// section for each exception, and tries each merger by reading the whole list back for every file.
data Part { heading: Text, habits: List<Habit>, switches: Bool }

fn applies(heading: Str, path: Str) -> Bool {
  (before, some(after)) = heading.cut('*') else return heading == path
  path.strip_prefix(before) is some(name) and not name.has('/') and name.ends_with(after)
}

fn wildcard_for(path: Str) -> Text? {
  name = path.split('/').last() else ""
  (stem, extension) = name.cut_last('.')
  if stem.is_empty() { return none }
  "{path.trim_suffix(name)}*.{try extension}"
}

fn habit_from(parts: [Part], path: Str, axis: Axis, divided: Regions) -> Habit {
  var habit = divided.settings_around(path).on(axis)
  for item in parts {
    if applies(item.heading, path) {
      habit = item.habits.first_where(own => own.axis == axis) else habit
    }
  }

  habit
}

// No sample has accents that two encodings read differently, so it's enough that a file fits.
fn does_no_harm(before: [Part], after: [Part], files: [TextFile], divided: Regions) -> Bool {
  files.all(file => Axis.all.all(axis => {
    habit = habit_from(after, file.paths[0], axis, divided)
    habit == habit_from(before, file.paths[0], axis, divided) or file.profile.fits(axis).has(habit)
  }))
}

fn unshared(files: [TextFile], divided: Regions) -> List<Part> {
  var parts = List<Part>()
  for path, items in exceptions.find(files, divided).group_by(item => item.path) {
    parts.push(Part {
      heading: path,
      habits: items.map(item => if item.finding is :differs(habit) {
        habit
      } else {
        item.axis.no_habit()
      }),
      switches: items.any(item => item.finding is :switches(_)),
    })
  }

  parts
}

fn model(files: [TextFile], divided: Regions) -> List<Part> {
  own = unshared(files, divided)
  var parts = copy own
  for first in own {
    heading = wildcard_for(first.heading) else continue
    group = own.filter(item => {
      wildcard_for(item.heading) == heading and item.habits == first.habits and not item.switches
    })

    if group.size < 3 or group[0] != first { continue }
    merged = parts
      .map(item => if item == first { Part { ..item, heading } } else { item })
      .filter(item => not group.has(item))
    if does_no_harm(own, merged, files, divided) { parts = merged }
  }

  parts
}

table Spot | path: Str {
  top      | "N.bat"
  top_too  | "N.x.bat"
  capitals | "N.BAT"
  dot      | ".bat"
  inner    | "a/N.bat"
  bare     | "a/N"
}

table Content | text: Str {
  empty       | ""
  unbroken    | "x"
  lf          | "x\n"
  crlf        | "x\r\n"
  cr          | "x\r"
  tabs        | "\tx\r\n"
  spaces      | "x\n  x\r\n"
  utf8        | "été\r\n"
  latin1      | "Qu%E9bec\r\n"
  curly       | "l%92%E9t%E9\r\n"
  marked      | "%EF%BB%BFx\r\n"
}

type Few = Int where 1 <= it <= 4
data Batch { spot: Spot, content: Content, count: Few }
type Batches = List<Batch> where it.size <= 8

test "the sections are those of a slow model, and never more than without sharing" (
  batches: Batches,
  is_interleaved: Bool,
) {
  var files = List<TextFile>()
  for index, item in batches {
    for number in 0..item.count {
      path = item.spot.path.replace(
        "N",
        if is_interleaved { "{number}{index}" } else { "{index}{number}" },
      )
      if not files.any(file => file.paths[0] == path) {
        files.append(alike([path], item.content.text))
      }
    }
  }

  files.sort_by(file => file.paths[0][..])
  usual = "été\n  x\n"
  divided = region_like(usual)
  expected = model(files, divided)
  expect headings(files, usual) == expected.map(item => item.heading).join(" ")
  expect expected.size <= unshared(files, divided).size
}
