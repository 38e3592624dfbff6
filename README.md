# Local Habits of Text

`habits` surveys a tree of French and English text files. It measures each file's encoding, line
endings and indentation, and divides the tree into a few regions with their own conventions. Then it
lists the files that differ from their region, and the lines where a file switches habit partway.
It only reads.

## Running it
Build it with `stet build -o tmp/habits`. This makes a small tree, and surveys it:

    mkdir -p tmp/demo/en tmp/demo/fr
    for n in 1 2 3 4 5; do printf 'café\n\tmenu\n' > tmp/demo/en/$n.txt; done
    for n in 1 2 3 4; do printf '\351t\351\r\n' > tmp/demo/fr/$n.txt; done
    printf 'été\n' > tmp/demo/fr/new.txt
    cat tmp/demo/fr/1.txt tmp/demo/en/1.txt > tmp/demo/fr/pasted.txt
    tmp/habits tmp/demo

It prints:

    Examined 11 text files.

    Regions
      folder  files  encoding  line endings  indentation
      ./          5  utf-8     lf            tabs
      fr/         6  latin1    crlf          tabs

    Files that differ from their region
      fr/new.txt: utf-8, not latin1; lf, not crlf

    Files that switch habit partway, as if pasted together
      fr/pasted.txt
        encoding: latin1 in line 1, utf-8 in line 2
        line endings: crlf in line 1, lf in lines 2-3

`tmp/habits --editorconfig tmp/demo` prints the same survey as an `.editorconfig` for the top of the
tree, with a section for each region and then one for each exception.

| Option | Effect |
|-|-|
| `-e`, `--editorconfig` | Print an `.editorconfig` in place of the report. |
| `-a`, `--all` | List every switch, and not just a file's first six runs. In the report, also name the hard links and whatever was set aside. |
| `--min-files N` | Give a folder a setting of its own only if that spares N exceptions. The default is 3. |
| `-x`, `--one-file-system` | Don't enter folders on other file systems. |

The exit code is 0 for a complete survey, whatever it found. It's 1 if something couldn't be read, or
couldn't be named in the `.editorconfig`, and standard error says what. It's 2 for a bad command line
or a tree that can't be opened, and 3 if the output couldn't be written.

It knows UTF-8 with and without a byte-order mark, UTF-16, Latin-1, Windows-1252, ISO 8859-15, the
DOS pages 850 and 863, and Mac Roman. The single-byte ones are told apart by which reads most
naturally as French or English. That's a judgment: it can err on a file with very few accents, and
it means nothing for another language's legacy encoding.

A switch between single-byte encodings has to spare more than one garbled accent, such as the one in
"publi‚" for "publié". So a pasted piece is found if it has two of them at the start or end of a
file, or three in the middle. A character that's plainly out of place, as in "Qu‚bec", is enough by
itself. That rule has limits:
- A piece with less stays in the run around it. A misreading that could have been meant doesn't
  count, however often it comes, as with "Copie … la direction" and "Ärable".
- Text in one encoding is called pasted if it really has such characters, and another encoding reads
  them as French. Two lone "‡" at the end of a Mac file pass for "à" in Latin-1.

NOTES.md has the finer rules.

## What's proved, and what's tested
Proved, given what was measured of each file:
- Every name of every text file is described, on all three counts, by its region's settings or by an
  exception. Every exception is real, and gives the file's own habit or all of its runs. Finding a
  name's region, and printing the result, are only tested.
- Where a folder is given an ASCII-compatible encoding, it's the one chosen by a vote that ASCII files
  are left out of. The whole effect, that adding ASCII files to a tree moves no folder from one such
  encoding to another, is only tested.
- The names that the walk found are joined into one file for each inode, and none is lost. Recording
  a file adds one voter if it's text, and none if it's binary or unreadable. That the count of votes
  ignores further names is only tested.

The compiler checks that the program can only read, and the runtime that it reads only in the tree.

Only tested:
- The measuring itself: text or binary, encodings, line endings, indentation, and the lines of each
  switch, however the file is cut into pieces.
- That pasted pieces convert back to their text, and that a file in one encoding has no switch, on
  files drawn from sample sentences. That no division of the lines reads better is tested by trying
  every one on short files.
- That the regions are the cheapest that the rules allow, by trying every choice on small trees.
- That the `.editorconfig` is exact. A script writes random trees with Python's codecs and awkward
  names, reads the settings back by its own matcher, and rebuilds each file's bytes from them.
- Unreadable and replaced files, pipes, links, very long paths, 30,000 files and a 50 MB line.

A file is read in pieces, at about 600 MB a second for French in UTF-8 and 300 MB in a single-byte
encoding, and files are spread over the cores. Memory grows with the number of names and of
switches, and not with the size of a file.
