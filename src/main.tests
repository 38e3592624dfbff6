// These tests run the real main on a simulated machine.
import io
import system
import server/scenarios {
  CommandResult, main_host, read_file, run_command, start_command, write_file,
}
import ./habits { Habit }
import ./samples { pasted, raw, utf16 }
import ./scenes/helpers {
  among_latin1, expect_files, in_latin1, memo, numbered, run_interrupted, sentence, two_sentences,
  utf8_settings, with_department, with_empty_disk, write_each,
}

const department_report = """
  Examined 12 text files.
  Set aside 1 binary file.

  Regions
    folder  files  encoding  line endings  indentation
    ./          5  utf-8     lf            tabs
    fr/         7  latin1    crlf          tabs

  Files that differ from their region
    fr/new.txt: utf-8, not latin1; lf, not crlf

  Files that switch habit partway, as if pasted together
    fr/pasted.txt
      encoding: latin1 in line 1, utf-8 in lines 4-5
      line endings: crlf in lines 1-2, lf in lines 3-5

  """

test "the report has the regions and the exceptions" with scenarios {
  with_department(() => {
    expect run_command("tree") == CommandResult { stdout: department_report }
  })
}

const department_settings = """
  root = true

  [*]
  charset = utf-8
  end_of_line = lf
  indent_style = tab
  indent_size = tab

  [/fr/**]
  charset = latin1
  end_of_line = crlf

  # Exceptions

  [/fr/new.txt]
  charset = utf-8
  end_of_line = lf

  [/fr/pasted.txt]
  # encoding: latin1 in line 1, utf-8 in lines 4-5
  charset = unset
  # line endings: crlf in lines 1-2, lf in lines 3-5
  end_of_line = unset

  """

test "--editorconfig prints the same survey as settings" with scenarios {
  with_department(() => {
    expect run_command("--editorconfig tree") == CommandResult { stdout: department_settings }
  })
}

const batch = "@echo off\r\n"

fn crlf_sections(patterns: [Str]) -> Text {
  patterns.map(pattern => "\n[/{pattern}]\nend_of_line = crlf\n").join("")
}

const batch_report = """
  Examined 7 text files.

  Regions
    folder  files  encoding  line endings  indentation
    ./          7  utf-8     lf            no indentation

  Files that differ from their region
    build.bat: crlf, not lf
    clean.bat: crlf, not lf
    run.bat: crlf, not lf

  """

test "three exceptions of one type share a section, and the report names each" with scenarios {
  with_empty_disk(() => {
    write_each("t", numbered(4), "café\n")
    write_each("t", ["build.bat", "clean.bat", "run.bat"], batch)
    expect run_command("-e t")
      == CommandResult { stdout: "{utf8_settings}\n# Exceptions\n\n[/*.bat]\nend_of_line = crlf\n" }
    expect run_command("t") == CommandResult { stdout: batch_report }
  })
}

test "another case, another folder or no extension doesn't make a third" with scenarios {
  names = ["C.BAT", "NEWS", "README", "TODO", "a.bat", "b.bat", "sub/d.bat"]
  with_empty_disk(() => {
    write_each("t", numbered(8), "café\n")
    write_each("t", names, batch)
    expect run_command("-e t")
      == CommandResult { stdout: "{utf8_settings}\n# Exceptions\n{crlf_sections(names)}" }
  })
}

const shared_settings = """
  root = true

  [*]
  charset = utf-8
  end_of_line = lf
  indent_style = space
  indent_size = 2

  # Exceptions

  [/\\[été\\]/*.cmd]
  end_of_line = crlf
  indent_style = tab
  indent_size = tab

  [/\\[été\\]/b.ini]
  end_of_line = crlf

  [/\\[été\\]/*.m4]
  indent_style = tab
  indent_size = tab

  """

test "a shared section spells its folder, and stands where its first file's did" with scenarios {
  with_empty_disk(() => {
    write_each("t/[été]", numbered(8), "café\n  menu\n")
    write_each("t/[été]", ["a.cmd", "d.old.cmd", "g.cmd"], "@echo off\r\n\techo\r\n")
    write_each("t/[été]", ["b.ini"], "x\r\n")
    write_each("t/[été]", ["c.m4", "e.m4", "f.m4"], "all:\n\tcc\n")
    expect run_command("-e t") == CommandResult { stdout: shared_settings }
  })
}

test "files that switch keep their own sections, however alike" with scenarios {
  names = ["a.log", "b.log", "c.log"]
  body = "# line endings: lf in line 1, crlf in line 2\nend_of_line = unset\n"
  own = names.map(name => "\n[/{name}]\n{body}").join("")
  with_empty_disk(() => {
    write_each("t", numbered(3), "café\n")
    write_each("t", names, "un\ndeux\r\n")
    expect run_command("-e t") == CommandResult { stdout: "{utf8_settings}\n# Exceptions\n{own}" }
  })
}

test "each folder shares by itself, whatever --min-files is" with scenarios {
  both = crlf_sections(["tools/*.bat", "tools/old/*.bat"])
  with_empty_disk(() => {
    write_each("t", numbered(8), "café\n")
    for folder in ["t/tools", "t/tools/old"] {
      write_each(folder, ["a.bat", "b.bat", "c.bat"], batch)
    }

    expect run_command("-e --min-files 9 t")
      == CommandResult { stdout: "{utf8_settings}\n# Exceptions\n{both}" }
  })
}

// Surveys a tree of one file, and returns what the report says of that file's switches.
fn switches_in(contents: [u8]) -> Text {
  write_file("tree/a.txt", contents)
  result = run_command("tree")
  expect result.exit_code == 0
  (_, switches) = result.stdout.cut_text("as if pasted together\n  a.txt\n")
  (switches else "").trim()
}

test "a paste between single-byte encodings is reported where it is" with scenarios {
  with_empty_disk(() => {
    expect switches_in(pasted([(two_sentences, :latin1), (memo, :dos_850)]))
      == "encoding: latin1 in lines 1-2, cp850 in lines 3-6"
    expect switches_in(pasted([(two_sentences, :dos_850), (memo, :latin1)]))
      == "encoding: cp850 in lines 1-2, latin1 in lines 3-6"
    expect switches_in(pasted([(two_sentences, :latin1), (memo, :dos_850), (memo, :latin1)]))
      == "encoding: latin1 in lines 1-2, cp850 in lines 3-6, latin1 in lines 7-10"
  })
}

test "a paste is found though none of its lines rules out the other encoding" with scenarios {
  piece = memo.trim_suffix("Bureau de Québec\n").repeat(20)
  runs = "encoding: latin1 in lines 1-2, cp850 in lines 3-62"
  with_empty_disk(() => {
    expect switches_in(pasted([(two_sentences, :latin1), (piece, :dos_850)])) == runs
    expect run_command("--editorconfig tree").stdout
      .ends_with("[/a.txt]\n# {runs}\ncharset = unset\n")
  })
}

test "a paste of English from Windows into a Mac file is found" with scenarios {
  english = "We don’t think it’s the “Minister’s” job.\n".repeat(30)
  with_empty_disk(() => {
    expect switches_in(pasted([(two_sentences, :mac_roman), (english, :windows_1252)]))
      == "encoding: macintosh in lines 1-2, windows-1252 in lines 3-32"
  })
}

test "unusual text in UTF-8 isn't a paste" with scenarios {
  middle = each(
    "40 €\nOttawa → Gatineau\nᓄᓇᕗᑦ\nᐃᖃᓗᐃᑦ\n",
    "Voir InfoÉtat\nRÉSUMÉ DES DÉPENSES\ndateÉchéance\n",
  )

  with_empty_disk(() => {
    write_file("t/a.txt", "{two_sentences}{middle}{memo}")
    expect run_command("--editorconfig t") == CommandResult { stdout: utf8_settings }
  })
}

test "a paste in UTF-8 shows by its mark or its line endings" with scenarios {
  (rest, section) = each(
    (
      "See the annex.\n\u{feff}{memo}",
      "# encoding: utf-8 in lines 1-2, utf-8-bom in lines 4-7\ncharset = unset\n",
    ),
    (
      memo.replace("\n", "\r\n"),
      "# line endings: lf in lines 1-2, crlf in lines 3-6\nend_of_line = unset\n",
    ),
  )

  with_empty_disk(() => {
    write_file("t/a.txt", two_sentences)
    write_file("t/b.txt", "{two_sentences}{rest}")
    expect run_command("--editorconfig t")
      == CommandResult { stdout: "{utf8_settings}\n# Exceptions\n\n[/b.txt]\n{section}" }
  })
}

test "indentation that keeps changing is listed apart from pasted files" with scenarios {
  with_department(() => {
    write_file("tree/en/ragged", "\ta\n  b\n\tc\n  d\n")
    expect run_command("tree").stdout.ends_with("""
      Files whose indentation keeps changing
        en/ragged
          indentation: tabs in line 1, spaces in line 2, tabs in line 3, spaces in line 4

      """)
  })
}

test "--min-files says how much a region has to spare" with scenarios {
  with_department(() => {
    expect run_command("tree --min-files 2").stdout.contains("  fr/  ")
    expect not run_command("tree --min-files 9").stdout.contains("  fr/  ")
    expect run_command("tree --min-files 0").exit_code == 2
  })
}

test "--all lists what's otherwise counted" with scenarios {
  with_department(() => {
    write_file("tree/stripes", "a\nb\r\n".repeat(4))
    expect run_command("tree").stdout.contains("crlf in line 6, and 2 more switches (see --all)\n")
    expect run_command("tree --all").stdout
      .ends_with("lf in line 7, crlf in line 8\n\nSet aside\n  logo.gif: binary file\n")
  })
}

test "a file that can't be read is named, and the exit code is 1" with scenarios {
  with_department(() => {
    main_host().edit_disk(disk => disk.denied = ["tree/en/a.txt"])
    result = run_command("tree")
    expect result.exit_code == 1 and result.stdout.contains("Couldn't read 1 name.\n")
    expect result.stderr == "habits: couldn't read en/a.txt: access is denied\n"
  })
}

test "a tree that can't be opened is exit code 2" with scenarios {
  with_department(() => {
    expect run_command("x")
      == CommandResult { exit_code: 2, stderr: "habits: \"x\": no such file or folder\n" }
    expect run_command("tree/logo.gif").exit_code == 2
    expect run_command("--help").stdout.contains("usage")
  })
}

test "a reader that goes away ends the tool with 141" with scenarios {
  with_department(() => {
    process = start_command("tree")
    process.close_output()
    expect process.wait_for_exit(1m) == 141
  })
}

const converted_report = """
  Examined 6 text files.

  Regions
    folder  files  encoding  line endings  indentation
    ./          6  utf-8     lf            tabs

  Files that differ from their region
    d.txt: crlf, not lf; 4 spaces, not tabs
    e.txt: 2 spaces, not tabs

  Files that switch habit partway, as if pasted together
    sub/p.txt
      encoding: utf-8 in lines 1-2, utf-8-bom in lines 3-4
      line endings: lf in lines 1-2, crlf in lines 3-4

  Converted copies
    d.txt: utf-8, lf
    sub/p.txt: utf-8, lf

  """

const copies_report = """
  Examined 2 text files.

  Regions
    folder  files  encoding  line endings  indentation
    ./          2  utf-8     lf            4 spaces

  """

test "--convert copies the files that differ or were pasted together" with scenarios {
  with_empty_disk(() => {
    write_each("t", ["a.txt", "b.txt", "c.txt"], "café\n\tmenu\n")
    write_file("t/d.txt", "été\r\n    fin")
    write_file("t/e.txt", "thé\n  menu\n")
    write_file("t/sub/p.txt", "café\nthé\n\u{feff}Québec\r\nMontréal\r\n")
    expect run_command("--convert out t") == CommandResult { stdout: converted_report }
    expect_files("out", [("d.txt", "été\n    fin"), ("sub/p.txt", "café\nthé\nQuébec\nMontréal\n")])
    expect run_command("out") == CommandResult { stdout: copies_report }
    expect run_command("--convert t/sub/../fixed t") == CommandResult {
      exit_code: 2,
      stderr: "habits: \"t/sub/../fixed\" would lie inside the tree\n",
    }
  })
}

const marked_report = """
  Examined 5 text files.

  Regions
    folder  files  encoding   line endings  indentation
    ./          5  utf-8-bom  crlf          no indentation

  Files that differ from their region
    new.txt: utf-8, not utf-8-bom; lf, not crlf
    plain.txt: ascii, not utf-8-bom

  Converted copies

  """

test "copies take their region's mark, unless --to-utf8 takes it away" with scenarios {
  with_empty_disk(() => {
    write_each("t", ["a.txt", "b.txt", "c.txt"], "\u{feff}café\r\n")
    write_file("t/new.txt", "Noël\n")
    write_file("t/plain.txt", "plain\r\n")
    listed = "  new.txt: utf-8-bom, crlf\n  plain.txt: utf-8-bom, crlf\n"
    expect run_command("--convert out t") == CommandResult { stdout: marked_report + listed }
    expect_files("out", [("new.txt", "\u{feff}Noël\r\n"), ("plain.txt", "\u{feff}plain\r\n")])

    all = ["a", "b", "c", "new"].map(name => "  {name}.txt: utf-8, crlf\n").join("")
    expect run_command("--convert out2 --to-utf8 t")
      == CommandResult { stdout: marked_report + all }
    expect_files("out2", [
      ("a.txt", "café\r\n"),
      ("b.txt", "café\r\n"),
      ("c.txt", "café\r\n"),
      ("new.txt", "Noël\r\n"),
    ])
  })
}

const mixture_report = """
  Examined 5 text files.

  Regions
    folder  files  encoding  line endings  indentation
    ./          5  utf-8     lf            no indentation

  Files that differ from their region
    z.txt: cr, not lf

  Files that switch habit partway, as if pasted together
    joined.txt
      encoding: utf-8 in line 1, a mixture in line 2, utf-8 in line 3

  Converted copies
    z.txt: utf-8, lf

  """

test "a file with a mixture is named, and the others are still converted" with scenarios {
  with_empty_disk(() => {
    write_each("t", ["a.txt", "b.txt", "c.txt"], "café\n")
    write_file("t/joined.txt", "café\nfin\u{feff}thé\nété\n")
    write_file("t/z.txt", "été\r")
    expect run_command("--convert out t") == CommandResult {
      exit_code: 1,
      stdout: mixture_report,
      stderr: "habits: no copy of joined.txt: line 2 is a mixture of encodings\n",
    }

    expect_files("out", [("z.txt", "été\n")])
  })
}

test "a character that the region's encoding lacks needs --to-utf8" with scenarios {
  lines = two_sentences.replace("\n", "\r\n")
  arrow = "{sentence}Ottawa → Gatineau\n"
  with_empty_disk(() => {
    write_each("t", ["a.txt", "b.txt", "c.txt"], in_latin1(lines))
    write_file("t/arrow.txt", arrow)
    write_file(
      "t/pasted.txt",
      pasted([(two_sentences, :dos_850), (two_sentences, :utf8)])
        + utf16(:utf16_le, "\u{feff}{two_sentences}"),
    )

    survey = run_command("t").stdout
    expect run_command("--convert out t") == CommandResult {
      exit_code: 1,
      stdout: "{survey}\nConverted copies\n  pasted.txt: latin1, crlf\n",
      stderr: "habits: no copy of arrow.txt: line 2 has → (U+2192), which latin1 lacks\n",
    }

    expect_files("out", [("pasted.txt", in_latin1(lines.repeat(3)))])

    all = ["a", "arrow", "b", "c", "pasted"].map(name => "  {name}.txt: utf-8, crlf\n").join("")
    expect run_command("--convert out2 --to-utf8 t")
      == CommandResult { stdout: "{survey}\nConverted copies\n{all}" }
    expect_files("out2", [
      ("a.txt", lines),
      ("arrow.txt", arrow.replace("\n", "\r\n")),
      ("b.txt", lines),
      ("c.txt", lines),
      ("pasted.txt", lines.repeat(3)),
    ])
  })
}

test "--to-utf8 doesn't leave behind a Mac file whose bytes pass for UTF-8" with scenarios {
  line = "Rapport d’état\n"
  with_empty_disk(() => {
    write_each("t", ["a.txt", "b.txt", "c.txt"], pasted([(two_sentences, :mac_roman)]))
    write_file("t/x.txt", pasted([(line, :mac_roman)]))
    write_file("t/y.txt", "plain\n")

    survey = run_command("t").stdout
    all = ["a", "b", "c", "x"].map(name => "  {name}.txt: utf-8, lf\n").join("")
    expect run_command("--convert out --to-utf8 t")
      == CommandResult { stdout: "{survey}\nConverted copies\n{all}" }
    expect_files("out", [
      ("a.txt", two_sentences),
      ("b.txt", two_sentences),
      ("c.txt", two_sentences),
      ("x.txt", line),
    ])

    expect run_command("--convert out2 t") == CommandResult { stdout: survey }
    expect_files("out2", [])
  })
}

test "with nothing to correct, OUT is empty and the report is as before" with scenarios {
  with_empty_disk(() => {
    write_file("t/a.txt", two_sentences)
    expect run_command("--convert out t") == run_command("t")
    expect_files("out", [])
  })
}

test "the copies are listed last, even with --all" with scenarios {
  listed = "\nConverted copies\n  fr/new.txt: latin1, crlf\n  fr/pasted.txt: latin1, crlf\n"
  with_department(() => {
    expect run_command("--all --convert out tree")
      == CommandResult { stdout: run_command("--all tree").stdout + listed }
  })
}

test "a conversion that can't start writes nothing, and has no report" with scenarios {
  (arguments, message) = each(
    ("--convert out --editorconfig tree", "--convert can't be used with --editorconfig"),
    ("--to-utf8 tree", "--to-utf8 needs --convert"),
    ("--convert out missing", "\"missing\": no such file or folder"),
    ("--convert out/below tree", "\"out/below\": no such file or folder"),
    ("--convert tree/fr tree/en", "\"tree/fr\": it already exists"),
  )

  with_department(() => {
    result = run_command(arguments)
    expect result.exit_code == 2 and result.stdout == "" and result.stderr.contains(message)
    expect read_file("tree/fr/new.txt") == "été\n"
    main_host().edit_disk(disk => { expect not disk.is_folder("out") })
  })
}

test "a file that's rewritten at any moment gets a true copy or none" with scenarios {
  // The new text is UTF-8, whose bytes Latin-1 would garble and not refuse.
  (old_text, new_text) = ("Le ministère a été créé.\n".repeat(3000), memo.repeat(1000))
  with_empty_disk(() => {
    write_each("t", ["a", "b"], two_sentences)
    write_file("t/long", in_latin1(old_text))
    result = run_interrupted("--convert out t", limit: 90, () => {
      main_host().edit_disk(disk => disk.write_file("t/long", new_text.replace("\n", "\r\n")))
    })

    if read_file("out/long") is some(text) {
      expect result.exit_code == 0 and result.stdout.ends_with("  long: utf-8, lf\n")
      expect text == old_text or text == new_text
    } else {
      expect result.exit_code == 1 and result.stderr.contains(" long: ")
      expect not result.stdout.contains("Converted copies")
      expect_files("out", [])
    }
  })
}

const fractions_report = """
  Examined 5 text files.

  Regions
    folder  files  encoding  line endings  indentation
    ./          5  latin1    lf            no indentation

  """

const paper = "{sentence}Papier 8½x11.\n"
const duration = "{sentence}Durée : 2½ heures, ¼ de page.\n"

test "fractions leave a tree Latin-1, and are copied as fractions" with scenarios {
  among_latin1(() => {
    write_file("t/x", in_latin1(paper))
    write_file("t/y", in_latin1(duration))
    expect run_command("t") == CommandResult { stdout: fractions_report }
    expect run_command("--convert out --to-utf8 t").exit_code == 0
    expect_files("out", [
      ("a", sentence),
      ("b", sentence),
      ("c", sentence),
      ("x", paper),
      ("y", duration),
    ])
  })
}

test "a neighbor's ligatures don't make ligatures of fractions" with scenarios {
  heart = "{sentence}Le cœur de l'œuvre.\n"
  among_latin1(() => {
    write_file("t/x", pasted([(heart, :latin9)]))
    write_file("t/y", in_latin1(duration))
    expect run_command("--convert out --to-utf8 t").exit_code == 0
    expect read_file("out/x") == heart and read_file("out/y") == duration
  })
}

// Expects a command to give the file x no copy, for just this reason, and to copy `others`.
fn expect_refusal(command: Str, reason: Str, others: [(Str, [u8])]) {
  result = run_command(command)
  expect result.exit_code == 1 and result.stderr == "habits: no copy of x: {reason}\n"
  expect_files("out", others)
}

test "a doubtful paste gets no copy, and its first line is named" with scenarios {
  usual = in_latin1(sentence)
  (contents, line, encoding) = each<(List<u8>, Int, Str)>(
    (raw("Nom%A7Ville\nC%F4t%E9%A7Qu%E9bec\nRoy%A7Hull\n"), 1, "cp850"),
    (usual + raw("Les %E9tudiant%95e%95s\n") + usual, 2, "macintosh"),
    (
      in_latin1(sentence.repeat(20))
        + raw("Premi%E8re r%E9vision, d%E9j%E0 approuv%E9e %81\n")
        + in_latin1(sentence.repeat(20)),
      21,
      "cp863",
    ),
  )

  reason =
    "line {line} begins a doubtful paste, with no common French accent as {encoding} reads it"
  among_latin1(() => {
    write_file("t/x", contents)
    if each(true, false) {
      others: List<(Str, [u8])> = [("a", sentence), ("b", sentence), ("c", sentence)]
      expect_refusal("--convert out --to-utf8 t", reason, others)
    } else {
      expect_refusal("--convert out t", reason, [])
    }
  })
}

test "a paste is copied if it has a common accent, or fits its region" with scenarios {
  pieces = each<List<(Str, Habit)>>(
    [(sentence, :latin1), ("Le rapport a été publié.\n", :dos_850)],
    [("Noël\n", :latin1), (sentence, :utf8)],
  )

  among_latin1(() => {
    write_file("t/x", pasted(pieces))
    result = run_command("--convert out --to-utf8 t")
    expect result.exit_code == 0 and result.stdout.contains("as if pasted together\n  x\n")
    expect read_file("out/x") == pieces.map(piece => piece.0).join("")
  })
}

// Converts a tree with the ASCII files a/1 and y and with z/1 and z/2 in Latin-1, and runs `change`
// just before one of the file operations.
fn while_changing(change: concurrent fn() fails io.Error, check: fn(CommandResult)) {
  with_empty_disk(() => {
    write_each("t", ["a/1", "y"], "plain\n")
    write_each("t", ["z/1", "z/2"], in_latin1(sentence))
    check(run_interrupted("--convert out --to-utf8 t", limit: 200, change))
  })
}

fn has_copies_in(folder: Str) -> Bool {
  ["1", "2"].all(name => read_file("out/{folder}/{name}") == sentence)
}

test "a folder that's renamed at any moment is copied or named" with scenarios {
  while_changing(
    () => io.rename("t/z", "t/zz"),
    result => {
      names_it =
        ["read z: ", "read .: ", "no copy of z/"].any(words => result.stderr.contains(words))
      expect result.stdout.starts_with("Examined ")
      expect has_copies_in("z") or has_copies_in("zz") or (result.exit_code == 1 and names_it)
    },
  )
}

test "a file that's removed or renamed at any moment doesn't stop the rest" with scenarios {
  is_removed = each(true, false)
  while_changing(
    () => if is_removed { io.remove("t/y") } else { io.rename("t/y", "t/yy") },
    result => {
      expect result.stdout.starts_with("Examined ") and has_copies_in("z")
      expect (result.exit_code, result.stderr) is (0, "")
        | (1, "habits: couldn't read y: no such file or folder\n")
    },
  )
}

const busy_files = ["a/1", "m/deep/sub/1", "m/deep/sub/2", "y", "z/1"]

test "whatever moves wherever and whenever, each file is examined or accounted for" with scenarios {
  from = each("a", "a/1", "m/deep", "m/deep/sub", "m/deep/sub/1", "y", "z")
  to = each("0", "zz", "a/new", "m/deep/new", "z/new")
  if to.starts_with("{from}/") { return }
  with_empty_disk(() => {
    // These switch, so that the report names each one that's examined.
    write_each("t", busy_files, "un\ndeux\r\n")
    result = run_interrupted("t", limit: 120, () => {
      io.rename(system.any_path("t/{from}"), system.any_path("t/{to}"))
    })

    expect result.exit_code == Int(not result.stderr.is_empty())
    for path in busy_files {
      is_examined = result.stdout.contains("\n  {path}\n")
      rest = "{path}/".strip_prefix("{from}/") else {
        expect is_examined
        continue
      }

      expect is_examined
        or result.stdout.contains("\n  {"{to}/{rest}".trim_suffix("/")}\n")
        or result.stderr.contains("couldn't read {from}: ")
    }
  })
}

test "a file that's added at any moment leaves the survey complete" with scenarios {
  while_changing(
    () => io.save("t/a/new", "plain\n"),
    result => { expect result.exit_code == 0 and has_copies_in("z") },
  )
}

const twice_report = """
  Examined 5 text files.

  Regions
    folder  files  encoding  line endings  indentation
    ./          5  utf-8     lf            no indentation

  Files that differ from their region
    z.txt: crlf, not lf

  Files that switch habit partway, as if pasted together
    twice.txt
      line endings: lf in line 1, cr in line 2, crlf in line 3, cr in line 4, crlf in line 5

  Converted copies
    z.txt: utf-8, lf

  """

test "a file with CR CR LF gets no copy, and is surveyed as before" with scenarios {
  with_empty_disk(() => {
    write_each("t", ["a.txt", "b.txt", "c.txt"], "café\n")
    write_file("t/twice.txt", "un\ndeux\r\r\ntrois\r\r\n")
    write_file("t/z.txt", "été\r\n")
    expect run_command("--convert out t") == CommandResult {
      exit_code: 1,
      stdout: twice_report,
      stderr: "habits: no copy of twice.txt: line 2 ends in CR CR LF, which could be one line break or two\n",
    }

    expect_files("out", [("z.txt", "été\n")])
  })
}

const blank_lines_report = """
  Examined 6 text files.

  Regions
    folder  files  encoding  line endings  indentation
    ./          6  utf-8     lf            no indentation

  Files that differ from their region
    dos.txt: crlf, not lf
    mac.txt: cr, not lf

  Files that switch habit partway, as if pasted together
    joined.txt
      line endings: cr in line 1, crlf in line 2

  Converted copies
    dos.txt: utf-8, lf
    joined.txt: utf-8, lf
    mac.txt: utf-8, lf

  """

test "blank lines, and a CR with text before the next CR LF, are still copied" with scenarios {
  with_empty_disk(() => {
    write_each("t", ["a.txt", "b.txt", "c.txt"], "café\n")
    write_file("t/dos.txt", "un\r\n\r\ndeux\r\n")
    write_file("t/joined.txt", "un\rdeux\r\n")
    write_file("t/mac.txt", "un\r\rdeux\r")
    expect run_command("--convert out t") == CommandResult { stdout: blank_lines_report }
    expect_files("out", [
      ("dos.txt", "un\n\ndeux\n"),
      ("joined.txt", "un\ndeux\n"),
      ("mac.txt", "un\n\ndeux\n"),
    ])
  })
}

const undecided_report = """
  Examined 1 text file.

  Regions
    folder  files  encoding   line endings  indentation
    ./          1  undecided  undecided     undecided

  Files that switch habit partway, as if pasted together
    x.txt
      encoding: utf-8 in line 1, utf-8-bom in line 3
      line endings: lf in lines 1-2, crlf in lines 3-4
      indentation: tabs in line 2, 2 spaces in line 4

  Converted copies
    x.txt: utf-8, lf

  """

test "a region whose only file switches on every count is undecided" with scenarios {
  with_empty_disk(() => {
    write_file("t/x.txt", "café\n\tmenu\n\u{feff}thé\r\n  menu\r\n")
    expect run_command("--convert out t") == CommandResult { stdout: undecided_report }
    expect_files("out", [("x.txt", "café\n\tmenu\nthé\n  menu\n")])
  })
}

const undecided_endings_report = """
  Examined 1 text file.

  Regions
    folder  files  encoding  line endings  indentation
    ./          1  ascii     undecided     no indentation

  Files that switch habit partway, as if pasted together
    x.txt
      line endings: lf in line 1, crlf in line 2

  """

const undecided_settings = """
  root = true

  [*]

  # Exceptions

  [/x.txt]
  # line endings: lf in line 1, crlf in line 2
  end_of_line = unset

  """

test "only the count that switches is undecided, and the settings don't say so" with scenarios {
  with_empty_disk(() => {
    write_file("t/x.txt", "un\ndeux\r\n")
    expect run_command("t") == CommandResult { stdout: undecided_endings_report }
    expect run_command("-e t") == CommandResult { stdout: undecided_settings }
  })
}

const undecided_encoding_report = """
  Examined 2 text files.

  Regions
    folder  files  encoding   line endings  indentation
    ./          2  undecided  lf            no indentation

  Files that switch habit partway, as if pasted together
    x.txt
      encoding: utf-8 in line 1, utf-8-bom in line 2
      line endings: lf in line 1, crlf in line 2

  """

test "a plain file decides the line endings, but not the encoding" with scenarios {
  with_empty_disk(() => {
    write_file("t/plain.txt", "plain\n")
    write_file("t/x.txt", "café\n\u{feff}thé\r\n")
    expect run_command("t") == CommandResult { stdout: undecided_encoding_report }
  })
}
