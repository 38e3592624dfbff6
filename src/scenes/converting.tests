// Scenes of the copies that --convert writes.
import server/scenarios { CommandResult, run_command, write_file }
import ../samples { pasted, utf16 }
import ./helpers { expect_files, two_sentences, with_department, with_empty_disk, write_each }

const converted_report = """
  Examined 6 text files.

  Regions
    folder  files  encoding  line endings  indentation
    ./          6  utf-8     lf            tabs

  Files that differ from their region
    d.txt: crlf, not lf; 4 spaces, not tabs
    e.txt: 2 spaces, not tabs

  Files that switch habit partway, as if pasted together
    sub/p.txt
      encoding: utf-8 in lines 1-2, utf-8-bom in lines 3-4
      line endings: lf in lines 1-2, crlf in lines 3-4

  Converted copies
    d.txt: utf-8, lf
    sub/p.txt: utf-8, lf

  """

const copies_report = """
  Examined 2 text files.

  Regions
    folder  files  encoding  line endings  indentation
    ./          2  utf-8     lf            4 spaces

  """

test "--convert copies the files that differ or were pasted together" with scenarios {
  with_empty_disk(() => {
    write_each("t", ["a.txt", "b.txt", "c.txt"], "café\n\tmenu\n")
    write_file("t/d.txt", "été\r\n    fin")
    write_file("t/e.txt", "thé\n  menu\n")
    write_file("t/sub/p.txt", "café\nthé\n\u{feff}Québec\r\nMontréal\r\n")
    expect run_command("--convert out t") == CommandResult { stdout: converted_report }
    expect_files("out", [("d.txt", "été\n    fin"), ("sub/p.txt", "café\nthé\nQuébec\nMontréal\n")])
    expect run_command("out") == CommandResult { stdout: copies_report }
    expect run_command("--convert t/sub/../fixed t") == CommandResult {
      exit_code: 2,
      stderr: "habits: \"t/sub/../fixed\" would lie inside the tree\n",
    }
  })
}

const marked_report = """
  Examined 5 text files.

  Regions
    folder  files  encoding   line endings  indentation
    ./          5  utf-8-bom  crlf          no indentation

  Files that differ from their region
    new.txt: utf-8, not utf-8-bom; lf, not crlf
    plain.txt: ascii, not utf-8-bom

  Converted copies

  """

test "copies take their region's mark, unless --to-utf8 takes it away" with scenarios {
  with_empty_disk(() => {
    write_each("t", ["a.txt", "b.txt", "c.txt"], "\u{feff}café\r\n")
    write_file("t/new.txt", "Noël\n")
    write_file("t/plain.txt", "plain\r\n")
    listed = "  new.txt: utf-8-bom, crlf\n  plain.txt: utf-8-bom, crlf\n"
    expect run_command("--convert out t") == CommandResult { stdout: marked_report + listed }
    expect_files("out", [("new.txt", "\u{feff}Noël\r\n"), ("plain.txt", "\u{feff}plain\r\n")])

    all = ["a", "b", "c", "new"].map(name => "  {name}.txt: utf-8, crlf\n").join("")
    expect run_command("--convert out2 --to-utf8 t")
      == CommandResult { stdout: marked_report + all }
    expect_files("out2", [
      ("a.txt", "café\r\n"),
      ("b.txt", "café\r\n"),
      ("c.txt", "café\r\n"),
      ("new.txt", "Noël\r\n"),
    ])
  })
}

test "--to-utf8 doesn't leave behind a Mac file whose bytes pass for UTF-8" with scenarios {
  line = "Rapport d’état\n"
  with_empty_disk(() => {
    write_each("t", ["a.txt", "b.txt", "c.txt"], pasted([(two_sentences, :mac_roman)]))
    write_file("t/x.txt", pasted([(line, :mac_roman)]))
    write_file("t/y.txt", "plain\n")

    survey = run_command("t").stdout
    all = ["a", "b", "c", "x"].map(name => "  {name}.txt: utf-8, lf\n").join("")
    expect run_command("--convert out --to-utf8 t")
      == CommandResult { stdout: "{survey}\nConverted copies\n{all}" }
    expect_files("out", [
      ("a.txt", two_sentences),
      ("b.txt", two_sentences),
      ("c.txt", two_sentences),
      ("x.txt", line),
    ])

    expect run_command("--convert out2 t") == CommandResult { stdout: survey }
    expect_files("out2", [])
  })
}

const wide_report = """
  Examined 4 text files.

  Regions
    folder  files  encoding  line endings  indentation
    ./          4  utf-8     lf            no indentation

  Files that differ from their region
    wide.txt: utf-16le, not utf-8; crlf, not lf

  Converted copies
    wide.txt: utf-8, lf

  """

test "UTF-16 with no mark is converted, and a second run leaves OUT alone" with scenarios {
  with_empty_disk(() => {
    write_each("t", ["a.txt", "b.txt", "c.txt"], "café\n")
    write_file("t/wide.txt", utf16(:utf16_le, "un\r\n"))
    expect run_command("--convert out t") == CommandResult { stdout: wide_report }
    expect_files("out", [("wide.txt", "un\n")])
    expect run_command("--convert out t")
      == CommandResult { exit_code: 2, stderr: "habits: \"out\": it already exists\n" }
    expect_files("out", [("wide.txt", "un\n")])
  })
}

test "with nothing to correct, OUT is empty and the report is as before" with scenarios {
  with_empty_disk(() => {
    write_file("t/a.txt", two_sentences)
    expect run_command("--convert out t") == run_command("t")
    expect_files("out", [])
  })
}

test "the copies are listed last, even with --all" with scenarios {
  listed = "\nConverted copies\n  fr/new.txt: latin1, crlf\n  fr/pasted.txt: latin1, crlf\n"
  with_department(() => {
    expect run_command("--all --convert out tree")
      == CommandResult { stdout: run_command("--all tree").stdout + listed }
  })
}
