import ./decoder { lookahead }
import ./samples { pasted, profile_of, utf16 }

// Screens a file, `step` new bytes at a time, and returns the line that's named.
fn doubtful_line(bytes: [u8], region_encoding: Habit, step: Int = 1000) -> Int? {
  var screen = Screen.new(:by_runs(profile_of(bytes).encoding), region_encoding), at = 0
  while screen.needs_more() {
    piece = bytes[at..].first_items(lookahead + step)
    is_last = piece.size < lookahead + step
    at += screen.read(piece, is_last)
    if is_last { break }
  }

  screen.finish()?.first_line
}

test "just the common accents clear a run, on any of its lines" {
  for word in ["été", "École", "mère", "voilà", "forêt", "Français", "l’an"] {
    bytes = pasted([("été\n", :utf8), ("Noël\nplain\n{word}", :windows_1252)])
    expect doubtful_line(bytes, :utf8) is none
  }

  for word in ["âge", "île", "hôtel", "où", "À Hull", "Ève", "« oui »"] {
    expect doubtful_line(pasted([("été\n", :utf8), ("Noël\n{word}", :latin1)]), :utf8) == 2
  }
}

test "a run that fits its region needs no accent, and nor does plain ASCII" {
  bytes = pasted([("Noël\n", :latin1), ("été\n", :utf8)])
  expect doubtful_line(bytes, each(Habit.latin1, :windows_1252)) is none
  expect doubtful_line(bytes, each(Habit.ascii, :utf8, :dos_850)) == 1
  expect doubtful_line("plain\n\u{feff}été\n", :utf8_bom) is none
}

test "lines are counted through UTF-16, wherever the file is cut" {
  start = utf16(:utf16_le, "\u{feff}été\r\nthé\rété\n") + pasted([("\u{feff}été\r\n", :utf8)])
  step = each(1..=20)
  expect doubtful_line(start + pasted([("Noël\r\nété\r\n", :latin1)]), :utf8, step) is none
  expect doubtful_line(start + pasted([("Noël\r\n", :latin1), ("été", :utf8)]), :utf8, step) == 5
}
