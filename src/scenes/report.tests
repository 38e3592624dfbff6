// Scenes of what the report says.
import server/scenarios { CommandResult, run_command, write_file }
import ./helpers { expect_files, with_department, with_empty_disk, with_nested_regions }

const department_report = """
  Examined 12 text files.
  Set aside 1 binary file.

  Regions
    folder  files  encoding  line endings  indentation
    ./          5  utf-8     lf            tabs
    fr/         7  latin1    crlf          tabs

  Files that differ from their region
    fr/new.txt: utf-8, not latin1; lf, not crlf

  Files that switch habit partway, as if pasted together
    fr/pasted.txt
      encoding: latin1 in line 1, utf-8 in lines 4-5
      line endings: crlf in lines 1-2, lf in lines 3-5

  """

test "the report has the regions and the exceptions" with scenarios {
  with_department(() => {
    expect run_command("tree") == CommandResult { stdout: department_report }
  })
}

const nested_report = """
  Examined 12 text files.

  Regions
    folder     files  encoding  line endings  indentation
    ./             4  utf-8     lf            tabs
    win/           5  utf-8     crlf          4 spaces
    win/unix/      3  utf-8     lf            4 spaces

  """

test "each of three nested regions has a row" with scenarios {
  with_nested_regions(() => {
    expect run_command("t") == CommandResult { stdout: nested_report }
  })
}

const widths_report = """
  Examined 3 text files.

  Regions
    folder  files  encoding  line endings  indentation
    ./          3  ascii     lf            4 spaces

  Files that switch habit partway, as if pasted together
    joined.py
      indentation: 4 spaces in lines 2-6, 2 spaces in lines 8-12

  Files whose indentation keeps changing
    ragged.py
      indentation: tabs in line 1, spaces in line 2, tabs in line 3, spaces in line 4

  """

test "a switch of width is a paste, and ragged margins aren't" with scenarios {
  with_empty_disk(() => {
    write_file("t/a.py", "if a:\n    b\n")
    write_file("t/joined.py", "if a:\n    b\n".repeat(3) + "if a:\n  b\n".repeat(3))
    write_file("t/ragged.py", "\ta\n  b\n\tc\n  d\n")
    expect run_command("t") == CommandResult { stdout: widths_report }
  })
}

test "indentation that keeps changing is listed apart from pasted files" with scenarios {
  with_department(() => {
    write_file("tree/en/ragged", "\ta\n  b\n\tc\n  d\n")
    expect run_command("tree").stdout.ends_with("""
      Files whose indentation keeps changing
        en/ragged
          indentation: tabs in line 1, spaces in line 2, tabs in line 3, spaces in line 4

      """)
  })
}

test "--min-files says how much a region has to spare" with scenarios {
  with_department(() => {
    expect run_command("tree --min-files 2").stdout.contains("  fr/  ")
    expect not run_command("tree --min-files 9").stdout.contains("  fr/  ")
    expect run_command("tree --min-files 0").exit_code == 2
  })
}

test "--all lists what's otherwise counted" with scenarios {
  with_department(() => {
    write_file("tree/stripes", "a\nb\r\n".repeat(4))
    expect run_command("tree").stdout.contains("crlf in line 6, and 2 more switches (see --all)\n")
    expect run_command("tree --all").stdout
      .ends_with("lf in line 7, crlf in line 8\n\nSet aside\n  logo.gif: binary file\n")
  })
}

const brief_report = """
  Examined 2 text files.
  Set aside 2 binary files, 1 version control folder.

  Regions
    folder  files  encoding  line endings  indentation
    ./          2  ascii     lf            no indentation

  Files that switch habit partway, as if pasted together
    stripes.txt
      line endings: lf in line 1, crlf in line 2, lf in line 3, crlf in line 4, lf in line 5, crlf in line 6, and 2 more switches (see --all)

  """

const full_report = """
  Examined 2 text files.
  Set aside 2 binary files, 1 version control folder.

  Regions
    folder  files  encoding  line endings  indentation
    ./          2  ascii     lf            no indentation

  Files that switch habit partway, as if pasted together
    stripes.txt
      line endings: lf in line 1, crlf in line 2, lf in line 3, crlf in line 4, lf in line 5, crlf in line 6, lf in line 7, crlf in line 8

  Set aside
    .svn: version control folder
    doc.pdf: binary file
    logo.gif: binary file

  """

test "--all changes nothing else in the report" with scenarios {
  with_empty_disk(() => {
    write_file("t/.svn/entries", "x\r\n")
    write_file("t/a.txt", "plain\n")
    write_file("t/doc.pdf", "%PDF-1.4\n")
    write_file("t/logo.gif", "GIF89a\u{0}")
    write_file("t/stripes.txt", "a\nb\r\n".repeat(4))
    expect run_command("t") == CommandResult { stdout: brief_report }
    expect run_command("--all t") == CommandResult { stdout: full_report }
  })
}

const undecided_report = """
  Examined 1 text file.

  Regions
    folder  files  encoding   line endings  indentation
    ./          1  undecided  undecided     undecided

  Files that switch habit partway, as if pasted together
    x.txt
      encoding: utf-8 in line 1, utf-8-bom in line 3
      line endings: lf in lines 1-2, crlf in lines 3-4
      indentation: tabs in line 2, 2 spaces in line 4

  Converted copies
    x.txt: utf-8, lf

  """

test "a region whose only file switches on every count is undecided" with scenarios {
  with_empty_disk(() => {
    write_file("t/x.txt", "café\n\tmenu\n\u{feff}thé\r\n  menu\r\n")
    expect run_command("--convert out t") == CommandResult { stdout: undecided_report }
    expect_files("out", [("x.txt", "café\n\tmenu\nthé\n  menu\n")])
  })
}

const undecided_endings_report = """
  Examined 1 text file.

  Regions
    folder  files  encoding  line endings  indentation
    ./          1  ascii     undecided     no indentation

  Files that switch habit partway, as if pasted together
    x.txt
      line endings: lf in line 1, crlf in line 2

  """

const undecided_settings = """
  root = true

  [*]

  # Exceptions

  [/x.txt]
  # line endings: lf in line 1, crlf in line 2
  end_of_line = unset

  """

test "only the count that switches is undecided, and the settings don't say so" with scenarios {
  with_empty_disk(() => {
    write_file("t/x.txt", "un\ndeux\r\n")
    expect run_command("t") == CommandResult { stdout: undecided_endings_report }
    expect run_command("-e t") == CommandResult { stdout: undecided_settings }
  })
}

const undecided_encoding_report = """
  Examined 2 text files.

  Regions
    folder  files  encoding   line endings  indentation
    ./          2  undecided  lf            no indentation

  Files that switch habit partway, as if pasted together
    x.txt
      encoding: utf-8 in line 1, utf-8-bom in line 2
      line endings: lf in line 1, crlf in line 2

  """

test "a plain file decides the line endings, but not the encoding" with scenarios {
  with_empty_disk(() => {
    write_file("t/plain.txt", "plain\n")
    write_file("t/x.txt", "café\n\u{feff}thé\r\n")
    expect run_command("t") == CommandResult { stdout: undecided_encoding_report }
  })
}
