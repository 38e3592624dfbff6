// These tests run the real main on a simulated machine.
import server/scenarios { CommandResult, main_host, run_command, start_command, write_file }
import ./samples { pasted, raw }

fn with_department(scene: fn()) {
  scenarios.run(main, autostart: false, () => {
    for name in ["a", "b", "c", "d", "e"] { write_file("tree/en/{name}.txt", "café\n\tmenu\n") }
    for name in ["a", "b", "c", "d"] { write_file("tree/fr/{name}.txt", raw("%E9t%E9\r\n")) }
    write_file("tree/fr/plain.txt", "plain\r\n")
    write_file("tree/fr/new.txt", "été\n")
    write_file("tree/fr/pasted.txt", raw("%E9t%E9\r\nx\r\ny\nété\nété\n"))
    write_file("tree/logo.gif", raw("GIF89a%00"))
    scene()
  })
}

const department_report = """
  Examined 12 text files.
  Set aside 1 binary file.

  Regions
    folder  files  encoding  line endings  indentation
    ./          5  utf-8     lf            tabs
    fr/         7  latin1    crlf          tabs

  Files that differ from their region
    fr/new.txt: utf-8, not latin1; lf, not crlf

  Files that switch habit partway, as if pasted together
    fr/pasted.txt
      encoding: latin1 in line 1, utf-8 in lines 4-5
      line endings: crlf in lines 1-2, lf in lines 3-5

  """

test "the report has the regions and the exceptions" with scenarios {
  with_department(() => {
    expect run_command("tree") == CommandResult { stdout: department_report }
  })
}

const department_settings = """
  root = true

  [*]
  charset = utf-8
  end_of_line = lf
  indent_style = tab
  indent_size = tab

  [/fr/**]
  charset = latin1
  end_of_line = crlf

  # Exceptions

  [/fr/new.txt]
  charset = utf-8
  end_of_line = lf

  [/fr/pasted.txt]
  # encoding: latin1 in line 1, utf-8 in lines 4-5
  charset = unset
  # line endings: crlf in lines 1-2, lf in lines 3-5
  end_of_line = unset

  """

test "--editorconfig prints the same survey as settings" with scenarios {
  with_department(() => {
    expect run_command("--editorconfig tree") == CommandResult { stdout: department_settings }
  })
}

// Surveys a tree of one file, and returns what the report says of that file's switches.
fn switches_in(contents: [u8]) -> Text {
  write_file("tree/a.txt", contents)
  result = run_command("tree")
  expect result.exit_code == 0
  (_, switches) = result.stdout.cut_text("as if pasted together\n  a.txt\n")
  (switches else "").trim()
}

const text_a = "Le ministère a été créé à Montréal.\nPremière révision, déjà approuvée.\n"

const text_b = """
  Le rapport a été publié.
  Il a été approuvé par le comité.
  Copie à la direction.
  Bureau de Québec

  """

test "a paste between single-byte encodings is reported where it is" with scenarios {
  scenarios.run(main, autostart: false, () => {
    expect switches_in(pasted([(text_a, :latin1), (text_b, :dos_850)]))
      == "encoding: latin1 in lines 1-2, cp850 in lines 3-6"
    expect switches_in(pasted([(text_a, :dos_850), (text_b, :latin1)]))
      == "encoding: cp850 in lines 1-2, latin1 in lines 3-6"
    expect switches_in(pasted([(text_a, :latin1), (text_b, :dos_850), (text_b, :latin1)]))
      == "encoding: latin1 in lines 1-2, cp850 in lines 3-6, latin1 in lines 7-10"
  })
}

test "a paste is found though none of its lines rules out the other encoding" with scenarios {
  piece = text_b.trim_suffix("Bureau de Québec\n").repeat(20)
  runs = "encoding: latin1 in lines 1-2, cp850 in lines 3-62"
  scenarios.run(main, autostart: false, () => {
    expect switches_in(pasted([(text_a, :latin1), (piece, :dos_850)])) == runs
    expect run_command("--editorconfig tree").stdout
      .ends_with("[/a.txt]\n# {runs}\ncharset = unset\n")
  })
}

test "a paste of English from Windows into a Mac file is found" with scenarios {
  english = "We don’t think it’s the “Minister’s” job.\n".repeat(30)
  scenarios.run(main, autostart: false, () => {
    expect switches_in(pasted([(text_a, :mac_roman), (english, :windows_1252)]))
      == "encoding: macintosh in lines 1-2, windows-1252 in lines 3-32"
  })
}

const utf8_settings = "root = true\n\n[*]\ncharset = utf-8\nend_of_line = lf\n"

test "unusual text in UTF-8 isn't a paste" with scenarios {
  middle = each(
    "40 €\nOttawa → Gatineau\nᓄᓇᕗᑦ\nᐃᖃᓗᐃᑦ\n",
    "Voir InfoÉtat\nRÉSUMÉ DES DÉPENSES\ndateÉchéance\n",
  )

  scenarios.run(main, autostart: false, () => {
    write_file("t/a.txt", "{text_a}{middle}{text_b}")
    expect run_command("--editorconfig t") == CommandResult { stdout: utf8_settings }
  })
}

test "a paste in UTF-8 shows by its mark or its line endings" with scenarios {
  (rest, section) = each(
    (
      "See the annex.\n\u{feff}{text_b}",
      "# encoding: utf-8 in lines 1-2, utf-8-bom in lines 4-7\ncharset = unset\n",
    ),
    (
      text_b.replace("\n", "\r\n"),
      "# line endings: lf in lines 1-2, crlf in lines 3-6\nend_of_line = unset\n",
    ),
  )

  scenarios.run(main, autostart: false, () => {
    write_file("t/a.txt", text_a)
    write_file("t/b.txt", "{text_a}{rest}")
    expect run_command("--editorconfig t")
      == CommandResult { stdout: "{utf8_settings}\n# Exceptions\n\n[/b.txt]\n{section}" }
  })
}

test "indentation that keeps changing is listed apart from pasted files" with scenarios {
  with_department(() => {
    write_file("tree/en/ragged", "\ta\n  b\n\tc\n  d\n")
    expect run_command("tree").stdout.ends_with("""
      Files whose indentation keeps changing
        en/ragged
          indentation: tabs in line 1, spaces in line 2, tabs in line 3, spaces in line 4

      """)
  })
}

test "--min-files says how much a region has to spare" with scenarios {
  with_department(() => {
    expect run_command("tree --min-files 2").stdout.contains("  fr/  ")
    expect not run_command("tree --min-files 9").stdout.contains("  fr/  ")
    expect run_command("tree --min-files 0").exit_code == 2
  })
}

test "--all lists what's otherwise counted" with scenarios {
  with_department(() => {
    write_file("tree/stripes", "a\nb\r\n".repeat(4))
    expect run_command("tree").stdout.contains("crlf in line 6, and 2 more switches (see --all)\n")
    expect run_command("tree --all").stdout
      .ends_with("lf in line 7, crlf in line 8\n\nSet aside\n  logo.gif: binary file\n")
  })
}

test "a file that can't be read is named, and the exit code is 1" with scenarios {
  with_department(() => {
    main_host().edit_disk(disk => disk.denied = ["tree/en/a.txt"])
    result = run_command("tree")
    expect result.exit_code == 1 and result.stdout.contains("Couldn't read 1 name.\n")
    expect result.stderr == "habits: couldn't read en/a.txt: access is denied\n"
  })
}

test "a tree that can't be opened is exit code 2" with scenarios {
  with_department(() => {
    expect run_command("x")
      == CommandResult { exit_code: 2, stderr: "habits: \"x\": no such file or folder\n" }
    expect run_command("tree/logo.gif").exit_code == 2
    expect run_command("--help").stdout.contains("usage")
  })
}

test "a reader that goes away ends the tool with 141" with scenarios {
  with_department(() => {
    process = start_command("tree")
    process.close_output()
    expect process.wait_for_exit(1m) == 141
  })
}
