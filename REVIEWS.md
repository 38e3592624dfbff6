# Reviews

## 2027-01-09, at 72cd7d3
I tried these on the built program:
- 3,000 random trees through `-e`, read back by a matcher of my own, with about 1,000 shared
  sections. Every file got settings that give back its bytes.
- 24,000 files of real French messages, whole and pasted together, in every encoding, and about 100
  odd lines and files written by hand. All went through `--convert`. The bugs below came from these.
- 40,000 files of marks, line breaks and broken UTF-16. There was no panic.
- Many spellings of TREE and OUT, through links and from inside the tree, and `-e` written into the
  tree that it surveys. No OUT was let inside the tree.
- 100,000 files (`-e` takes 2 s, and copying them all 60 s), 10,000 file types in one folder, 60,000
  hard links to one file, and 6 million switches in one file.

There was no editor here that reads an `.editorconfig`. I ran as root, so I tried no refused permission.

### Bugs, worst first
In each, the tree `t` has the files a, b and c, each with just the line S, `Le ministère a été créé à
Montréal.`, in Latin-1. Lines end with LF. The command is `habits --convert out --to-utf8 t` unless
another is given, and **it exits 0 with nothing on standard error.**

1. **One "8½x11" makes a Latin-1 tree ISO 8859-15, and spoils the copies of other files.**
   - Input: x has S and `Papier 8½x11.`, and y has S and `Durée : 2½ heures, ¼ de page.`, both in
     Latin-1.
   - Right: the region is latin1, and the copies keep their fractions, as y's does when x isn't there.
     No file is in ISO 8859-15, and these aren't files with very few accents.
   - Seen: the region is iso-8859-15, with no exception, and `-e` gives the whole tree that charset.
     The copies say `Papier 8œx11.` and `Durée : 2œ heures, Œ de page.` Fifty Latin-1 files in place
     of three change nothing. An x with only `Add 5 μL.` in UTF-8 (CE BC) does the same to the region
     and to y, and its own copy says `Add 5 ÎŒL.`
2. **A symbol between letters makes a false paste, and a file that was right gets a damaged copy.**
   - Input: x is a table in Latin-1, with the lines `Nom§Ville`, `Côté§Québec` and `Roy§Hull`. The
     command is `habits --convert out t`.
   - Right: x is Latin-1 like its region, so it isn't listed or copied. README.md allows a false paste
     only where another encoding reads the characters as French, and "NomºVille" isn't French.
   - Seen: "cp850 in line 1, latin1 in line 2, cp850 in line 3". In the copy, lines 1 and 3 have `º`
     for their separator. Likewise, a Windows-1252 file of S, `Les étudiant•e•s` and S is called
     "macintosh in line 2", and its copy in UTF-8 says `Les Ètudiantïeïs`.
3. **Ordinary French with a no-break space is called a paste of UTF-8.**
   - Input: x has S, `OÙ ?` and S in Latin-1, with the no-break space that French puts before "?"
     (4F D9 A0 3F).
   - Right: no switch, and a copy with the same text. The limit of rule 9 is for a line in which
     nothing tells the two readings apart, but here one is French and the other has an Arabic digit.
   - Seen: "utf-8 in line 2", and the copy says `O٠?`. Likewise, in Mac Roman, `Le timbre vaut 25 ¢.`
     with a no-break space becomes `Le timbre vaut 25ʢ.`, and so with "10 £" and "5 µg".
4. **A UTF-8 file that's cut short inside a character gets a made-up character.**
   - Input: x has S and then `Un café` in UTF-8, less its last byte, so that it ends in C3.
   - Right: no copy, and line 2 named on standard error, since README.md says that no character is
     ever substituted, and that a byte that its encoding doesn't define refuses a file.
   - Seen: "utf-8 in line 1, cp850 in line 2", and the copy ends in `Un caf├`.
5. **Little-endian UTF-16 with no mark is missed after big-endian.** This one should be rare.
   - Input: x has a mark and S in UTF-16BE, and then S in UTF-16LE with no mark.
   - Right: a switch at line 2, by rules 5 and 8. README.md excuses only a big-endian piece.
   - Seen: "utf-16be, not latin1", no switch, and a copy whose second line begins `䰀攀 洀椀渀椀猀琀`.

### For the owner to decide
These follow the rules or limits as written, but could hurt. Each was seen, with exit code 0.
- **`--to-utf8` damages some files that are UTF-8 already, and not only among Mac files,** which is all
  that README.md says. A lone "10 MΩ" among Latin-1 files becomes "10 MÎ©", and "α = 0,05" among DOS
  files "╬▒ = 0,05". They aren't listed as exceptions. Should such a copy come with a warning?
- **A doubtful reading is copied without a warning.** Should the report mark these?
  - An English file in Latin-1, among others in Latin-1, whose one accent is in "Bogotá" is called
    macintosh, and becomes "Bogot·".
  - "Ô Canada" in cp863 becomes "Ö Canada".
  - Five pasted DOS lines of "Copie à la direction" become "Copie … la direction".
  - Two lone "‡" at the end of a Mac file become "à", and "THE END." after UTF-16 becomes Chinese.
- **A copy keeps a declaration that's now false.** An XML file in UTF-8 still says
  `encoding="ISO-8859-1"`, which tells a parser to misread it.
- **Some binary files pass for text, and their copies are ruined:** a key of 16 random bytes with no
  zero, and a PDF with no zero that has a blank line before `%PDF-`.
- **Some text is set aside as binary,** and so is only counted unless `--all` is given: UTF-16 that's
  cut at an odd byte, and UTF-16 with no mark that has a "→" among its first 16 characters.
- **Lines that end in CR CR LF,** as after a second conversion to DOS, are copied double-spaced.
- **A project inside the tree may have its own `.editorconfig`,** which outranks the proposed one in an
  editor. `-e` writes sections for its files all the same, and doesn't mention it.

## 2027-01-09, a second review, at f7fbf1d
The code is as it was above, so those five bugs stand. I looked where that review didn't:
- Trees that change during the walk or the copying: names removed, renamed, or replaced by links and
  pipes. The two worst bugs came from these.
- Refused permissions (as root without its overrides), groups and ACLs, closed and full outputs,
  limits on file size and open files, `-x`, and a kill while copying.
- Odd names and times, and a TREE and an OUT whose names are Latin-1. All were handled.
- Indentation, on five installed trees of code and manuals, and on 2,000 pastes of two real files.
- 593 real files, mostly English, put into Windows-1252 and converted.
- 400 random trees whose copies I put back. A second run found nothing left to copy.
- 20,000 regions (2 s), 60,000 Latin-1 names that look alike (2 s), and nine odd 50 MB files (6 s at
  most). A tree 1,500 folders deep converts in 2 s. One 3,000 deep hadn't finished after 200 s, which
  I don't count, since no real tree is that deep.

Nothing panicked. There's still no editor here that reads an `.editorconfig`.

### Bugs, worst first
In the first two, `t/a` has 30,000 small ASCII files, so that the walk takes a moment, and `t/z` has
five files of the line S in Latin-1. Each command gave the same result five times out of five.

1. **A folder that's renamed during the survey is left out without a word.**
   - Input: `habits --convert out --to-utf8 t & sleep 0.03; mv t/z t/zz`
   - Right: the five files are examined and copied, or else the folder is named on standard error and
     the exit code is 1. Rule 6 says so, and README.md keeps exit code 0 for a complete survey.
   - Seen: "Examined 30,000 text files.", an empty `out`, nothing on standard error, and exit code 0.
     The files were in the tree all along. `-e` leaves out the folder's section in the same way.
2. **One file that's removed during the walk ends the whole survey.**
   - Input: there's also a file `t/y`, and the command is `habits t & sleep 0.03; rm t/y`.
   - Right: the report on everything else, with at worst y named as unreadable and exit code 1, as
     NOTES.md says of a removed file. Exit code 2 is for a bad command line, TREE or OUT.
   - Seen: `habits: "y": no such file or folder`, no report at all, and exit code 2. It's the same with
     `-e` and `--convert`, and if y is renamed. With one temporary file that came and went ten times a
     second, 9 of 30 runs ended so.
3. **The copy of a file with an ACL is open to a group that the original shuts out.**
   - Input: an LF tree has a CR LF file whose ACL is `user::rw-, user:1234:rw-, group::---, mask::rw-,
     other::---`, as after `chmod 600` and `setfacl -m u:1234:rw`. The command is `habits --convert out t`.
   - Right: a copy that the group can't read or write, since README.md says that copies take their
     originals' permissions. NOTES.md lists what a copy doesn't take, and that has no ACL in it.
   - Seen: exit code 0, and a copy with mode 660 and no ACL. So the whole group may read and write it,
     and user 1234 has lost the grant.
4. **A few more lines at a file's end erase a clear switch of indentation before them.**
   - Input: a block is the line `item:` and then an indented line `value`. The file has 50 blocks with
     4 spaces and 50 with 2, and then three with 4 and two with 6.
   - Right: "4 spaces in lines 2-100" and a switch to 2 spaces at line 102, which is what it reports
     without the last five blocks. By NOTES.md's rule for widths, each side of that switch takes one
     width in well over three quarters of its steps, whichever run the last five blocks are put in.
   - Seen: no switch and no exception. The file is "4 spaces", and `-e` gives it `indent_size = 4`.

### For the owner to decide
These follow the rules or limits as written, but could hurt. Each was seen, with exit code 0.
- **A copy keeps its mode, but not its group or the sticky bit, which can let others in.** A file of
  mode 640 in the group `staff` becomes readable by the group of whoever ran the program. A tree whose
  top has mode 1777 gets an OUT of mode 777, where anyone can replace the copies.
- **A backup made of hard links takes the votes of the tree that's in use,** if its name sorts first.
  After `cp -al site backup`, the Latin-1 region `site/fr/` becomes `backup/fr/`. Every file in
  `site/fr/` is then an exception, and `--convert` copies it into UTF-8.
- **Converting can break a script, or change data.** In a CR LF region, the copy of an executable
  `#!/bin/sh` script no longer runs, and in a utf-8-bom region it gets a mark before the `#!`. An LF
  inside a quoted cell of a CR LF spreadsheet export counts as a paste, and becomes CR LF.
- **Half of real pastes between 2 and 4 spaces are missed or misplaced.** Of the 2,000, 1,029 were
  placed rightly, 500 were missed, 427 were late (by up to 292 lines) and 44 were early. A C++ class
  with 100 steps of two spaces is missed if ` public:` comes first, since no step is from the left edge.
  README.md's limits are all about encodings. Should it give this one?
- **A doubtful reading needn't be a rare one.** In a Windows-1252 region, an English file of 30 lines
  of "Use Windows™ and Excel™ daily." is called macintosh, and copied as "Windowsô". Among Latin-1
  files, "Copyright © 2008" above "Kristian Høgsberg" is called cp850, which reads "®" and "H°gsberg".
  Of the 593 real files, 33 were copied with other text, many of them for a name such as "Tamás".
- **A lone CR counts as a line,** so after the CRs of a progress bar in a log, the line numbers in the
  report and on standard error aren't those of `grep -n` or `sed`.
