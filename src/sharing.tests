import ./census { Census, TextFile }
import ./editorconfig
import ./exceptions
import ./regions
import ./samples { profile_of, raw }

fn alike(paths: [Str], text: Str) -> List<TextFile> {
  paths.map(path => TextFile { paths: [path], profile: profile_of(raw(text)) })
}

// Returns the .editorconfig of a tree with one region, whose habits are those of `usual`.
fn document_for(files: [TextFile], usual: Str) -> editorconfig.Document {
  divided = regions.divide(alike(["usual"], usual), 3)
  editorconfig.write(Census { files }, divided, exceptions.find(files, divided), lists_all: true)
}

// Returns the exceptions' headings, without their brackets and first slashes.
fn headings(files: [TextFile], usual: Str = "été\n  x\n") -> Text {
  lines = document_for(files, usual).text.lines().map(line => "{line}")
  lines.filter(line => line.starts_with("[/")).map(line => "{line[2..line.size - 1]}").join(" ")
}

fn batch_files() -> List<TextFile> { alike(["b.bat", "c.bat", "d.bat"], "x\r\n") }

test "a file that needs its region's setting keeps the others from sharing" {
  other = alike([each("a.bat", "z.bat", ".bat", "a.b.bat")], "x\n")
  expect headings(each(other + batch_files(), batch_files() + other)) == "b.bat c.bat d.bat"
}

test "a file that the shared settings suit doesn't" {
  expect headings(alike(["a.bat"], each("", "no break")) + batch_files()) == "*.bat"
}

test "nor does one that the heading doesn't match" {
  other = alike([each("a.BAT", "abat", "a.bat~", "a.bat.old", "sub/a.bat", "a.bat/x")], "x\n")
  expect headings(other + batch_files()) == "*.bat"
}

test "a section that would be overridden prevents sharing, and one further down doesn't" {
  text = each("x\r", "x\ny\r\n")
  expect headings(alike(["a.bat"], text) + batch_files()) == "a.bat b.bat c.bat d.bat"
  expect headings(batch_files() + alike(["z.bat"], text)) == "*.bat z.bat"
}

test "a section further down only helps with what it sets" {
  expect headings(batch_files() + alike(["z.bat"], "\tx\n")) == "b.bat c.bat d.bat z.bat"
}

test "an earlier section may be overridden with what it has already" {
  expect headings(alike(["a.bat"], "\tx\r\n") + batch_files()) == "a.bat *.bat"
}

test "a name that's only a dot and an extension never shares" {
  dot = alike([".bat"], "x\r\n")
  expect headings(dot + batch_files()) == ".bat *.bat"
  expect headings(dot + batch_files()[1..]) == ".bat c.bat d.bat"
}

test "a second group shares only if its settings suit the first" {
  later = ["x.bat", "y.bat", "z.bat"]
  expect headings(batch_files() + alike(later, "x\r")) == "*.bat x.bat y.bat z.bat"
  expect headings(batch_files() + alike(later, "\tx\r\n")) == "*.bat *.bat"
}

test "of two groups that can't both share, the one that begins first does" {
  files = alike(["a.bat"], "x\r\n") + alike(["b.bat", "c.bat", "d.bat"], "x\r")
  expect headings(files + alike(["y.bat", "z.bat"], "x\r\n")) == "*.bat b.bat c.bat d.bat"
}

test "each name of a hard-linked file counts" {
  expect headings([TextFile { paths: ["a.bat", "b.bat", "c.bat"], profile: profile_of("x\r\n") }])
    == "*.bat"
}

test "a file isn't given an encoding that it fits, but that would change its text" {
  (usual, odd, encoding, other) = each(
    ("Le minist%8Fre a %8Et%8E cr%8E%8E.\n", "été\n", Habit.utf8, "Rapport d%D5%8Etat\n"),
    ("au c%BDur du Qu%E9bec\n", "l%92%E9t%E9\n", Habit.windows_1252, "Qu%E9bec\n"),
  )

  three = alike(["a.txt", "b.txt", "c.txt"], odd)
  expect profile_of(raw(other)).fits(:encoding).has(encoding)
  expect headings(three + alike(["x.txt"], other), usual) == "a.txt b.txt c.txt"
  expect headings(three + alike(["x.txt"], "plain\n"), usual) == "*.txt"
}

test "Latin-1 text may be given Windows-1252, but ASCII may not be given a mark" {
  three = ["b.txt", "c.txt", "d.txt"]
  expect headings(alike(["a.txt"], "Qu%E9bec\n") + alike(three, "l%92%E9t%E9\n")) == "a.txt *.txt"
  expect headings(alike(["a.txt"], "x\n") + alike(three, "%EF%BB%BFx\n")) == "b.txt c.txt d.txt"
}

test "names that no pattern can single out may join a section, but never add one" {
  twins = alike(["\u{1}.bat", "\u{2}.bat", "\u{3}.bat"], "x\r\n")
  expect headings(twins) == "" and document_for(twins, "x\n").left_out.size == 3

  joined = twins[1..] + batch_files()[..1]
  expect headings(joined) == "*.bat" and document_for(joined, "x\n").left_out == []
}

test "a folder's wildcard is kept, and a folder that has none shares nothing" {
  files = alike(["\u{1}/a.bat", "\u{1}/b.bat", "\u{1}/c.bat"], "x\r\n")
  expect headings(files + alike(["e/a.bat"], "x\n")) == "[!e]/*.bat"
  expect document_for(files + alike(["\u{2}/a.bat"], "x\n"), "x\n").left_out
    == files.map(file => file.paths[0])
}
