// Scenes of the files that --convert refuses, and of near misses that it copies.
import server/scenarios { CommandResult, read_file, run_command, write_file }
import ../habits { Habit }
import ../samples { pasted, raw, utf16 }
import ./helpers {
  among_latin1, expect_files, in_latin1, sentence, two_sentences, with_empty_disk, write_each,
}

const mixture_report = """
  Examined 5 text files.

  Regions
    folder  files  encoding  line endings  indentation
    ./          5  utf-8     lf            no indentation

  Files that differ from their region
    z.txt: cr, not lf

  Files that switch habit partway, as if pasted together
    joined.txt
      encoding: utf-8 in line 1, a mixture in line 2, utf-8 in line 3

  Converted copies
    z.txt: utf-8, lf

  """

test "a file with a mixture is named, and the others are still converted" with scenarios {
  with_empty_disk(() => {
    write_each("t", ["a.txt", "b.txt", "c.txt"], "café\n")
    write_file("t/joined.txt", "café\nfin\u{feff}thé\nété\n")
    write_file("t/z.txt", "été\r")
    expect run_command("--convert out t") == CommandResult {
      exit_code: 1,
      stdout: mixture_report,
      stderr: "habits: no copy of joined.txt: line 2 is a mixture of encodings\n",
    }

    expect_files("out", [("z.txt", "été\n")])
  })
}

test "a character that the region's encoding lacks needs --to-utf8" with scenarios {
  lines = two_sentences.replace("\n", "\r\n")
  arrow = "{sentence}Ottawa → Gatineau\n"
  with_empty_disk(() => {
    write_each("t", ["a.txt", "b.txt", "c.txt"], in_latin1(lines))
    write_file("t/arrow.txt", arrow)
    write_file(
      "t/pasted.txt",
      pasted([(two_sentences, :dos_850), (two_sentences, :utf8)])
        + utf16(:utf16_le, "\u{feff}{two_sentences}"),
    )

    survey = run_command("t").stdout
    expect run_command("--convert out t") == CommandResult {
      exit_code: 1,
      stdout: "{survey}\nConverted copies\n  pasted.txt: latin1, crlf\n",
      stderr: "habits: no copy of arrow.txt: line 2 has → (U+2192), which latin1 lacks\n",
    }

    expect_files("out", [("pasted.txt", in_latin1(lines.repeat(3)))])

    all = ["a", "arrow", "b", "c", "pasted"].map(name => "  {name}.txt: utf-8, crlf\n").join("")
    expect run_command("--convert out2 --to-utf8 t")
      == CommandResult { stdout: "{survey}\nConverted copies\n{all}" }
    expect_files("out2", [
      ("a.txt", lines),
      ("arrow.txt", arrow.replace("\n", "\r\n")),
      ("b.txt", lines),
      ("c.txt", lines),
      ("pasted.txt", lines.repeat(3)),
    ])
  })
}

// Expects a command to give the file x no copy, for just this reason, and to copy `others`.
fn expect_refusal(command: Str, reason: Str, others: [(Str, [u8])]) {
  result = run_command(command)
  expect result.exit_code == 1 and result.stderr == "habits: no copy of x: {reason}\n"
  expect_files("out", others)
}

test "a doubtful paste gets no copy, and its first line is named" with scenarios {
  usual = in_latin1(sentence)
  (contents, line, encoding) = each<(List<u8>, Int, Str)>(
    (raw("Nom%A7Ville\nC%F4t%E9%A7Qu%E9bec\nRoy%A7Hull\n"), 1, "cp850"),
    (usual + raw("Les %E9tudiant%95e%95s\n") + usual, 2, "macintosh"),
    (
      in_latin1(sentence.repeat(20))
        + raw("Premi%E8re r%E9vision, d%E9j%E0 approuv%E9e %81\n")
        + in_latin1(sentence.repeat(20)),
      21,
      "cp863",
    ),
  )

  reason =
    "line {line} begins a doubtful paste, with no common French accent as {encoding} reads it"
  among_latin1(() => {
    write_file("t/x", contents)
    if each(true, false) {
      others: List<(Str, [u8])> = [("a", sentence), ("b", sentence), ("c", sentence)]
      expect_refusal("--convert out --to-utf8 t", reason, others)
    } else {
      expect_refusal("--convert out t", reason, [])
    }
  })
}

test "a paste is copied if it has a common accent, or fits its region" with scenarios {
  pieces = each<List<(Str, Habit)>>(
    [(sentence, :latin1), ("Le rapport a été publié.\n", :dos_850)],
    [("Noël\n", :latin1), (sentence, :utf8)],
  )

  among_latin1(() => {
    write_file("t/x", pasted(pieces))
    result = run_command("--convert out --to-utf8 t")
    expect result.exit_code == 0 and result.stdout.contains("as if pasted together\n  x\n")
    expect read_file("out/x") == pieces.map(piece => piece.0).join("")
  })
}

const twice_report = """
  Examined 5 text files.

  Regions
    folder  files  encoding  line endings  indentation
    ./          5  utf-8     lf            no indentation

  Files that differ from their region
    z.txt: crlf, not lf

  Files that switch habit partway, as if pasted together
    twice.txt
      line endings: lf in line 1, cr in line 2, crlf in line 3, cr in line 4, crlf in line 5

  Converted copies
    z.txt: utf-8, lf

  """

test "a file with CR CR LF gets no copy, and is surveyed as before" with scenarios {
  with_empty_disk(() => {
    write_each("t", ["a.txt", "b.txt", "c.txt"], "café\n")
    write_file("t/twice.txt", "un\ndeux\r\r\ntrois\r\r\n")
    write_file("t/z.txt", "été\r\n")
    expect run_command("--convert out t") == CommandResult {
      exit_code: 1,
      stdout: twice_report,
      stderr: "habits: no copy of twice.txt: line 2 ends in CR CR LF, which could be one line break or two\n",
    }

    expect_files("out", [("z.txt", "été\n")])
  })
}

const blank_lines_report = """
  Examined 6 text files.

  Regions
    folder  files  encoding  line endings  indentation
    ./          6  utf-8     lf            no indentation

  Files that differ from their region
    dos.txt: crlf, not lf
    mac.txt: cr, not lf

  Files that switch habit partway, as if pasted together
    joined.txt
      line endings: cr in line 1, crlf in line 2

  Converted copies
    dos.txt: utf-8, lf
    joined.txt: utf-8, lf
    mac.txt: utf-8, lf

  """

test "blank lines, and a CR with text before the next CR LF, are still copied" with scenarios {
  with_empty_disk(() => {
    write_each("t", ["a.txt", "b.txt", "c.txt"], "café\n")
    write_file("t/dos.txt", "un\r\n\r\ndeux\r\n")
    write_file("t/joined.txt", "un\rdeux\r\n")
    write_file("t/mac.txt", "un\r\rdeux\r")
    expect run_command("--convert out t") == CommandResult { stdout: blank_lines_report }
    expect_files("out", [
      ("dos.txt", "un\n\ndeux\n"),
      ("joined.txt", "un\ndeux\n"),
      ("mac.txt", "un\n\ndeux\n"),
    ])
  })
}
