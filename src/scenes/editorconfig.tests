// Scenes of what --editorconfig prints, and which exceptions share a section there.
import server/scenarios { CommandResult, run_command }
import ./helpers {
  numbered, utf8_settings, with_department, with_empty_disk, with_nested_regions, write_each,
}

const department_settings = """
  root = true

  [*]
  charset = utf-8
  end_of_line = lf
  indent_style = tab
  indent_size = tab

  [/fr/**]
  charset = latin1
  end_of_line = crlf

  # Exceptions

  [/fr/new.txt]
  charset = utf-8
  end_of_line = lf

  [/fr/pasted.txt]
  # encoding: latin1 in line 1, utf-8 in lines 4-5
  charset = unset
  # line endings: crlf in lines 1-2, lf in lines 3-5
  end_of_line = unset

  """

test "--editorconfig prints the same survey as settings" with scenarios {
  with_department(() => {
    expect run_command("--editorconfig tree") == CommandResult { stdout: department_settings }
  })
}

const nested_settings = """
  root = true

  [*]
  charset = utf-8
  end_of_line = lf
  indent_style = tab
  indent_size = tab

  [/win/**]
  end_of_line = crlf
  indent_style = space
  indent_size = 4

  [/win/unix/**]
  end_of_line = lf

  """

test "an inner region's section sets only what differs from the one around it" with scenarios {
  with_nested_regions(() => {
    expect run_command("-e t") == CommandResult { stdout: nested_settings }
  })
}

const batch = "@echo off\r\n"

fn crlf_sections(patterns: [Str]) -> Text {
  patterns.map(pattern => "\n[/{pattern}]\nend_of_line = crlf\n").join("")
}

const batch_report = """
  Examined 7 text files.

  Regions
    folder  files  encoding  line endings  indentation
    ./          7  utf-8     lf            no indentation

  Files that differ from their region
    build.bat: crlf, not lf
    clean.bat: crlf, not lf
    run.bat: crlf, not lf

  """

test "three exceptions of one type share a section, and the report names each" with scenarios {
  with_empty_disk(() => {
    write_each("t", numbered(4), "café\n")
    write_each("t", ["build.bat", "clean.bat", "run.bat"], batch)
    expect run_command("-e t")
      == CommandResult { stdout: "{utf8_settings}\n# Exceptions\n\n[/*.bat]\nend_of_line = crlf\n" }
    expect run_command("t") == CommandResult { stdout: batch_report }
  })
}

test "another case, another folder or no extension doesn't make a third" with scenarios {
  names = ["C.BAT", "NEWS", "README", "TODO", "a.bat", "b.bat", "sub/d.bat"]
  with_empty_disk(() => {
    write_each("t", numbered(8), "café\n")
    write_each("t", names, batch)
    expect run_command("-e t")
      == CommandResult { stdout: "{utf8_settings}\n# Exceptions\n{crlf_sections(names)}" }
  })
}

const shared_settings = """
  root = true

  [*]
  charset = utf-8
  end_of_line = lf
  indent_style = space
  indent_size = 2

  # Exceptions

  [/\\[été\\]/*.cmd]
  end_of_line = crlf
  indent_style = tab
  indent_size = tab

  [/\\[été\\]/b.ini]
  end_of_line = crlf

  [/\\[été\\]/*.m4]
  indent_style = tab
  indent_size = tab

  """

test "a shared section spells its folder, and stands where its first file's did" with scenarios {
  with_empty_disk(() => {
    write_each("t/[été]", numbered(8), "café\n  menu\n")
    write_each("t/[été]", ["a.cmd", "d.old.cmd", "g.cmd"], "@echo off\r\n\techo\r\n")
    write_each("t/[été]", ["b.ini"], "x\r\n")
    write_each("t/[été]", ["c.m4", "e.m4", "f.m4"], "all:\n\tcc\n")
    expect run_command("-e t") == CommandResult { stdout: shared_settings }
  })
}

test "files that switch keep their own sections, however alike" with scenarios {
  names = ["a.log", "b.log", "c.log"]
  body = "# line endings: lf in line 1, crlf in line 2\nend_of_line = unset\n"
  own = names.map(name => "\n[/{name}]\n{body}").join("")
  with_empty_disk(() => {
    write_each("t", numbered(3), "café\n")
    write_each("t", names, "un\ndeux\r\n")
    expect run_command("-e t") == CommandResult { stdout: "{utf8_settings}\n# Exceptions\n{own}" }
  })
}

test "each folder shares by itself, whatever --min-files is" with scenarios {
  both = crlf_sections(["tools/*.bat", "tools/old/*.bat"])
  with_empty_disk(() => {
    write_each("t", numbered(8), "café\n")
    for folder in ["t/tools", "t/tools/old"] {
      write_each(folder, ["a.bat", "b.bat", "c.bat"], batch)
    }

    expect run_command("-e --min-files 9 t")
      == CommandResult { stdout: "{utf8_settings}\n# Exceptions\n{both}" }
  })
}
