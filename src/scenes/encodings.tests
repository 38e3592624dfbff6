// Scenes of how encodings are told apart: real pastes, false ones and fractions.
import server/scenarios { CommandResult, read_file, run_command, write_file }
import ../habits { Habit }
import ../samples { pasted }
import ./helpers {
  among_latin1, expect_files, in_latin1, memo, sentence, two_sentences, utf8_settings,
  with_empty_disk, write_each,
}

// Surveys a tree of one file, and returns what the report says of that file's switches.
fn switches_in(contents: [u8]) -> Text {
  write_file("tree/a.txt", contents)
  result = run_command("tree")
  expect result.exit_code == 0
  (_, switches) = result.stdout.cut_text("as if pasted together\n  a.txt\n")
  (switches else "").trim()
}

test "a paste between single-byte encodings is reported where it is" with scenarios {
  with_empty_disk(() => {
    expect switches_in(pasted([(two_sentences, :latin1), (memo, :dos_850)]))
      == "encoding: latin1 in lines 1-2, cp850 in lines 3-6"
    expect switches_in(pasted([(two_sentences, :dos_850), (memo, :latin1)]))
      == "encoding: cp850 in lines 1-2, latin1 in lines 3-6"
    expect switches_in(pasted([(two_sentences, :latin1), (memo, :dos_850), (memo, :latin1)]))
      == "encoding: latin1 in lines 1-2, cp850 in lines 3-6, latin1 in lines 7-10"
  })
}

test "a paste is found though none of its lines rules out the other encoding" with scenarios {
  piece = memo.trim_suffix("Bureau de Québec\n").repeat(20)
  runs = "encoding: latin1 in lines 1-2, cp850 in lines 3-62"
  with_empty_disk(() => {
    expect switches_in(pasted([(two_sentences, :latin1), (piece, :dos_850)])) == runs
    expect run_command("--editorconfig tree").stdout
      .ends_with("[/a.txt]\n# {runs}\ncharset = unset\n")
  })
}

test "a paste of English from Windows into a Mac file is found" with scenarios {
  english = "We don’t think it’s the “Minister’s” job.\n".repeat(30)
  with_empty_disk(() => {
    expect switches_in(pasted([(two_sentences, :mac_roman), (english, :windows_1252)]))
      == "encoding: macintosh in lines 1-2, windows-1252 in lines 3-32"
  })
}

test "a paste in UTF-8 shows by its mark or its line endings" with scenarios {
  (rest, section) = each(
    (
      "See the annex.\n\u{feff}{memo}",
      "# encoding: utf-8 in lines 1-2, utf-8-bom in lines 4-7\ncharset = unset\n",
    ),
    (
      memo.replace("\n", "\r\n"),
      "# line endings: lf in lines 1-2, crlf in lines 3-6\nend_of_line = unset\n",
    ),
  )

  with_empty_disk(() => {
    write_file("t/a.txt", two_sentences)
    write_file("t/b.txt", "{two_sentences}{rest}")
    expect run_command("--editorconfig t")
      == CommandResult { stdout: "{utf8_settings}\n# Exceptions\n\n[/b.txt]\n{section}" }
  })
}

test "unusual text in UTF-8 isn't a paste" with scenarios {
  middle = each(
    "40 €\nOttawa → Gatineau\nᓄᓇᕗᑦ\nᐃᖃᓗᐃᑦ\n",
    "Voir InfoÉtat\nRÉSUMÉ DES DÉPENSES\ndateÉchéance\n",
  )

  with_empty_disk(() => {
    write_file("t/a.txt", "{two_sentences}{middle}{memo}")
    expect run_command("--editorconfig t") == CommandResult { stdout: utf8_settings }
  })
}

const fractions_report = """
  Examined 5 text files.

  Regions
    folder  files  encoding  line endings  indentation
    ./          5  latin1    lf            no indentation

  """

const paper = "{sentence}Papier 8½x11.\n"
const duration = "{sentence}Durée : 2½ heures, ¼ de page.\n"

test "fractions leave a tree Latin-1, and are copied as fractions" with scenarios {
  among_latin1(() => {
    write_file("t/x", in_latin1(paper))
    write_file("t/y", in_latin1(duration))
    expect run_command("t") == CommandResult { stdout: fractions_report }
    expect run_command("--convert out --to-utf8 t").exit_code == 0
    expect_files("out", [
      ("a", sentence),
      ("b", sentence),
      ("c", sentence),
      ("x", paper),
      ("y", duration),
    ])
  })
}

test "a neighbor's ligatures don't make ligatures of fractions" with scenarios {
  heart = "{sentence}Le cœur de l'œuvre.\n"
  among_latin1(() => {
    write_file("t/x", pasted([(heart, :latin9)]))
    write_file("t/y", in_latin1(duration))
    expect run_command("--convert out --to-utf8 t").exit_code == 0
    expect read_file("out/x") == heart and read_file("out/y") == duration
  })
}

test "a lone file is Latin-1 by its fraction, unless a ligature shows ISO 8859-15" with scenarios {
  (text, encoding) = each(("été 8½x11\n", Habit.latin1), ("8œx11 cœur\n", Habit.latin9))
  with_empty_disk(() => {
    write_file("t/a.txt", pasted([(text, encoding)]))
    expect run_command("-e t")
      == CommandResult { stdout: utf8_settings.replace("utf-8", encoding.title) }
  })
}

const utf8_fractions_report = """
  Examined 4 text files.

  Regions
    folder  files  encoding  line endings  indentation
    ./          4  utf-8     lf            no indentation

  Files that differ from their region
    d.txt: crlf, not lf

  """

test "fractions and ligatures in UTF-8 leave a tree UTF-8" with scenarios {
  with_empty_disk(() => {
    write_file("t/a.txt", "papier 8½x11\n")
    write_file("t/b.txt", "le cœur, 40 €\n")
    write_file("t/c.txt", "¼ ou ¾\n")
    write_file("t/d.txt", "« 2½ heures »\r\n")
    expect run_command("t") == CommandResult { stdout: utf8_fractions_report }
    expect run_command("-e t")
      == CommandResult { stdout: "{utf8_settings}\n# Exceptions\n\n[/d.txt]\nend_of_line = crlf\n" }
    expect run_command("--convert out t")
      == CommandResult { stdout: "{utf8_fractions_report}\nConverted copies\n  d.txt: utf-8, lf\n" }
    expect_files("out", [("d.txt", "« 2½ heures »\n")])
  })
}

test "French and English lines in UTF-8 and CR LF need no exception" with scenarios {
  lines = "{two_sentences}Où est le reçu de l'hôtel?\nSee the annex for the details of the plan.\n"
  with_empty_disk(() => {
    write_each("t", ["f0.txt", "f1.txt", "f2.txt"], lines.replace("\n", "\r\n").repeat(2))
    expect run_command("-e t") == CommandResult { stdout: utf8_settings.replace("lf", "crlf") }
  })
}
