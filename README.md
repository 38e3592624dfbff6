# Local Habits of Text

`habits` is for a tree of French and English text files that have passed through many editors. It
measures each file's encoding, line endings and indentation, and divides the tree into a few *regions*
with their own conventions. Then it lists the *exceptions*, which are the files that differ from their
region or switch habit partway. It changes nothing in the tree, but it can write corrected copies into
a new folder.

It knows UTF-8 with and without a byte-order mark, UTF-16, Latin-1, Windows-1252, ISO 8859-15, the DOS
pages 850 and 863, and Mac Roman. NOTES.md has the finer rules, and AGENTS.md has a map of the code.

## Surveying a tree
These commands build the program, make a small tree and survey it:

    stet build -o tmp/habits
    mkdir -p tmp/demo/en tmp/demo/fr
    for n in 1 2 3 4 5; do printf 'café\n\tmenu\n' > tmp/demo/en/$n.txt; done
    for n in 1 2 3 4; do printf '\351t\351\r\n' > tmp/demo/fr/$n.txt; done
    printf 'été\n' > tmp/demo/fr/new.txt
    cat tmp/demo/fr/1.txt tmp/demo/en/1.txt > tmp/demo/fr/pasted.txt
    tmp/habits tmp/demo

The last one prints this report:

    Examined 11 text files.

    Regions
      folder  files  encoding  line endings  indentation
      ./          5  utf-8     lf            tabs
      fr/         6  latin1    crlf          tabs

    Files that differ from their region
      fr/new.txt: utf-8, not latin1; lf, not crlf

    Files that switch habit partway, as if pasted together
      fr/pasted.txt
        encoding: latin1 in line 1, utf-8 in line 2
        line endings: crlf in line 1, lf in lines 2-3

Each stretch of lines with one habit is called a *run*. A file that switches has no vote on that count,
so the table says "undecided" where such files are a region's only evidence.

`tmp/habits --editorconfig tmp/demo` prints the same survey as an `.editorconfig` for the top of the
tree. Alike exceptions can share a section there, such as `[/tools/*.bat]`, but the report names each.

## Converting a tree
This command writes corrected copies below the new folder tmp/fixed:

    tmp/habits --convert tmp/fixed tmp/demo

**Look at the copies before you put them back,** above all those of files with few accents. If the
survey misreads a file or misses a paste, the copy has the misreading and nothing says so.

The report then ends with a list of the copies:

    Converted copies
      fr/new.txt: latin1, crlf
      fr/pasted.txt: latin1, crlf

A file gets a copy if it doesn't keep to its *target*, which is its region's encoding and line endings.
Nothing else in the text changes, not even the indentation. Copies and their folders take their
originals' permissions, ACL and group, and the owner too where you may set it.

No character is ever substituted or dropped. A file gets no copy, and standard error says why, if:
- a line changes encoding within itself, has a byte that its encoding doesn't define, has a character
  that the target lacks, or ends in CR CR LF;
- the copy would begin with text that passes for a byte-order mark;
- the file switches encoding and has a *doubtful paste*, which is a single-byte run that doesn't fit
  the region's encoding and, as read, has none of é, É, è, à, ê, ç and ’;
- the file changed after the survey, or the copy can't be written or would let in someone new.

## Options and exit codes
| Option | Effect |
|-|-|
| `-e`, `--editorconfig` | Print an `.editorconfig` in place of the report. |
| `-a`, `--all` | List every switch, and not just a file's first six runs. In the report, also name the hard links and whatever was set aside. |
| `--min-files N` | Give a folder a setting of its own only if that spares N exceptions. The default is 3. |
| `-x`, `--one-file-system` | Don't enter folders on other file systems. |
| `--convert OUT` | Also make the new folder OUT, and write corrected copies there. It can't be used with `--editorconfig`. |
| `--to-utf8` | With `--convert`, make UTF-8 the target in every region. |

The exit code is 0 for a complete survey, whatever it found. It's 1 if something couldn't be read,
named in the `.editorconfig` or converted, and standard error says what. It's 2, with nothing written,
for a bad command line, a tree that can't be opened, or an OUT that exists, can't be made or would lie
inside the tree. It's 3 if the output couldn't be written.

## Limits
**An encoding is a judgment** of which reads most naturally as French or English. It can err on a file
with few accents, and it means nothing for another language's legacy encoding.
- "Bogotá" or "Windows™" can get a whole file misread.
- Under `--to-utf8`, a lone "10 MΩ" in UTF-8 is garbled among Mac files or Latin-1 files. Pasted into a
  Mac file, it's read as "10 MŒ©".
- A "½oz" with no digit before it, or a lone "¤", makes a Latin-1 file ISO 8859-15, whose fractions are
  then read as letters. Conversely, "la lettre œ" or "2œufs" alone is read with a "½". A file with only
  "2½ heures" is read as DOS or Mac text among such files.

**A paste can be missed or imagined.**
- A piece with too few garbled accents stays in the run around it. A misreading that could have been
  meant never counts, as in "Copie … la direction", "Ministerís", "ônoö" or cp863's capitals.
- A short paste that fits its region and another encoding can be read in the other, and isn't refused.
  Among Mac files, a Mac's "Müller" after UTF-8 is copied as "MŸller".
- A line that happens to be valid UTF-8 can be copied as if it were. That happens to "OÙ ?" in Latin-1
  with a no-break space, to a lone "Spaß»", and to "├┤" or "├Études" in DOS.
- Odd characters can make a false paste. It's copied if it's misread as a common accent, as two lone
  "‡" at the end of a Mac file are as "à".
- A real paste is refused as doubtful if it has only rarer accents, as Latin-1's "Noël" is among UTF-8.
- Switches between widths of spaces are often missed or placed late.

**UTF-16 and binary files are told by their zeros and control characters.**
- Fewer than 16 bytes with no line break, pasted at the end of UTF-16, are read as Chinese or make the
  file binary. Asian text that first comes at a file's very end can pass for pasted bytes.
- Unmarked UTF-16BE can be missed or misread after other text, and unmarked UTF-16LE is missed after
  UTF-16BE. Unmarked UTF-16 with an early "→" is set aside.
- A short key or an odd PDF can pass for text.

**Converting doesn't know what a file is for.**
- A copy keeps an XML declaration that's now false, and a script's copy can get CR LF.
- CR CR LF is refused even where it's really two line breaks, and LF CR is copied as two.
- A copy's privacy goes by owners, modes and POSIX ACLs, and not by other ACLs or SELinux labels. If the
  folders above the tree are what keeps it private, put OUT somewhere as private.

**Some trees give surprising answers.**
- A backup made of hard links can take the votes of the tree that's in use.
- A nested `.editorconfig` isn't mentioned, though it outranks the proposed one.
- A pattern such as `/a[!e]b`, for a Latin-1 name, assumes that an editor's `[!e]` matches no slash.
- Keeping ASCII files out of the vote can force a region that spares fewer exceptions than
  `--min-files`, or none.
- A lone CR counts as a line, so line numbers can differ from those of `grep -n`.
- The tree may be in use, but a move is missed if it comes within one tick of the disk's clock after
  its folders last changed. So is an edit that keeps a file's size within one tick.
- Reading may update a file's time of last access, unless the tree is mounted read-only or `noatime`.
- Thousands of nested folders are slow. Otherwise a survey reads up to 500 MB a second on each core,
  and converting takes a further second for each 100 MB. Memory grows with the number of names and
  switches, and not with the size of a file.

## What's proved, and what's tested
**No proof says that the survey judges a file's encoding rightly.** A file *fits* each habit that its
measurements allow, and it may fit several encodings that give different text, or not fit its true one.
The proofs hold whenever the program finishes. They don't say that it does, or that it can't panic, and
they assume that the walk through the tree meets no path twice.

### Proved
**The settings and the exceptions describe every file as it was measured.** Each name fits its innermost
region's settings or has an exception. No exception is needless or repeated, and each gives a habit that
the file fits, or else all of its runs.

**An `.editorconfig` that comes with exit code 0 suits every text file.** Its sections give each a habit
that it fits, or `unset` if it switches. A file that isn't plain ASCII gets the encoding that the survey
reads it in, where Latin-1 and Windows-1252 count as one if it fits both. There's at most a section for
each region and each name with an exception. That a pattern matches just its own files, and that habits
and runs are put in the right words, are only tested.

**ASCII files don't choose among compatible encodings, and a hard-linked file votes once.** Each text
file is counted once, with just the names that the walk found for it, and a file that's judged binary is
set aside. That ASCII bytes give no evidence is only tested.

**Every name that the survey has seen is examined, set aside, named as unreadable or recorded as a
folder,** however the tree changes. That the walk sees every name, and that standard error has the
unreadable ones, are only tested.

**A file's runs cover its lines.** They're in order and don't overlap, and each line with evidence is in
a run that it fits. For indentation that means tabs or spaces, and not the width. What counts as a line,
and what its bytes show, are only tested.

**A file that one encoding reads naturally has no switch of encoding,** if it has no zero byte and no
byte-order mark after its start. That covers any valid UTF-8. It covers single-byte text that follows
the program's own spelling rules, which leave out "OÙ", "25 ¢" and many names, unless some of its bytes
spell a Western character in UTF-8. In DOS, nor may two boxes that spell a UTF-8 character run into a
small letter. The encoding that's reported may still be another, and no other proof says that a switch
is real.

**A copy has exactly the text that the survey reads in its original,** apart from line breaks and
byte-order marks, if the original stays the same while it's read. It gets its name only once it's whole
and the search for a doubtful paste has found none. A file with CR CR LF gets no copy, and one that's
refused for that, a mixed line, a byte or a character does have one of those flaws. A name is due a copy
just when it doesn't fit its target, or when it isn't plain ASCII and is read in a region's encoding that
isn't the target's. The tables of characters, the search, the choice of target, the counting of lines,
the test for a false mark and noticing a change since the survey are only tested.

**A copy lets in nobody but you whom its original shuts out.** This is checked for each copy before any
text is written, and the check is proved sound for any user in any groups. How a mode and an ACL become
rights, that the check is given the right original, that no copy is refused needlessly, and that a folder
stays private if it fails, are only tested. No test acts as a second user.

**Exit code 0 means that no failure was recorded.** That every failure is recorded is only tested.

**Without `--convert`, the program only reads.** With it, the runtime lets it write only in OUT. That an
OUT inside the tree is refused is only tested.

### Only tested
- Drawn files test which files are binary, which encoding or width a run gets, fractions, UTF-16, and
  that pasted pieces convert back to their text. They also test that measuring allocates nothing for
  lines that keep to their habits, since that would slow a survey on several cores.
- Slow models test that the regions and the runs of encoding are the cheapest, and which exceptions share
  a section. The whole report is only tested too.
- Simulations try a failing disk, a power cut, and a move or a rewrite at each moment. They also show
  that a refused file leaves nothing behind.
- Scripts compare the `.editorconfig`, the copies and their permissions with Python's codecs and models,
  on random trees. They also try a tree that's in use, pipes, links, very long paths, 30,000 names in one
  folder and a 50 MB line.
