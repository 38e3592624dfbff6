# Local Habits of Text

`habits` surveys a tree of French and English text files. It measures each file's encoding, line
endings and indentation, and divides the tree into a few regions with their own conventions. Then it
lists the files that differ from their region, and the lines where a file switches habit partway.
It changes nothing in the tree, but can write corrected copies of those files into a new folder.

## Running it
Build it with `stet build -o tmp/habits`. This makes a small tree, and surveys it:

    mkdir -p tmp/demo/en tmp/demo/fr
    for n in 1 2 3 4 5; do printf 'café\n\tmenu\n' > tmp/demo/en/$n.txt; done
    for n in 1 2 3 4; do printf '\351t\351\r\n' > tmp/demo/fr/$n.txt; done
    printf 'été\n' > tmp/demo/fr/new.txt
    cat tmp/demo/fr/1.txt tmp/demo/en/1.txt > tmp/demo/fr/pasted.txt
    tmp/habits tmp/demo

It prints:

    Examined 11 text files.

    Regions
      folder  files  encoding  line endings  indentation
      ./          5  utf-8     lf            tabs
      fr/         6  latin1    crlf          tabs

    Files that differ from their region
      fr/new.txt: utf-8, not latin1; lf, not crlf

    Files that switch habit partway, as if pasted together
      fr/pasted.txt
        encoding: latin1 in line 1, utf-8 in line 2
        line endings: crlf in line 1, lf in lines 2-3

A file that switches has no vote on that count. Where that would leave its region as "ascii", "no line
breaks" or "no indentation", the table says "undecided".

`tmp/habits --editorconfig tmp/demo` prints the same survey as an `.editorconfig` for the top of the
tree, with a section for each region and then those of the exceptions.

Three or more exceptions share one section, such as `[/tools/*.bat]`, if they're directly in one
folder, have the same extension and set the same things. It stands where the first of theirs would.
An extension is ASCII letters or digits, and its case matters. A file that switches habit never
shares. Since the heading matches every `.bat` in the folder, they don't share if that would give
another text file a wrong setting, as it would a `.bat` with LF. The report names every
exception, whether or not it shares.

| Option | Effect |
|-|-|
| `-e`, `--editorconfig` | Print an `.editorconfig` in place of the report. |
| `-a`, `--all` | List every switch, and not just a file's first six runs. In the report, also name the hard links and whatever was set aside. |
| `--min-files N` | Give a folder a setting of its own only if that spares N exceptions. The default is 3. An encoding may spare fewer, where ASCII files would otherwise have a say in it. |
| `-x`, `--one-file-system` | Don't enter folders on other file systems. |
| `--convert OUT` | Also make the new folder OUT, and write corrected copies there. It can't be used with `--editorconfig`. |
| `--to-utf8` | With `--convert`, write every copy in UTF-8, whatever its region's encoding. |

The exit code is 0 for a complete survey, whatever it found. It's 1 if something couldn't be read,
named in the `.editorconfig` or converted, and standard error says what. It's 2, with nothing written,
for a bad command line, a tree that can't be opened, or an OUT that exists, can't be made or would lie
inside the tree. It's 3 if the output couldn't be written.

The tree may be in use. A file or a folder that's removed or renamed meanwhile is examined, or else
named as unreadable, and the rest of the survey goes on. A folder that keeps changing is named too,
since something may have moved into it unseen.

It knows UTF-8 with and without a byte-order mark, UTF-16, Latin-1, Windows-1252, ISO 8859-15, the
DOS pages 850 and 863, and Mac Roman. The single-byte ones are told apart by which reads most
naturally as French or English. That's a judgment: it can err on a file with very few accents, and
it means nothing for another language's legacy encoding.

Latin-1's "¼", "½" and "¾" are "Œ", "œ" and "Ÿ" in ISO 8859-15. One that follows a digit or touches
no letter is taken for a fraction. A file with one isn't ISO 8859-15, whatever its neighbors are,
unless another of its characters shows that, as in "cœur" or "40 €". That rule has limits:
- A "½oz" with no digit before it passes for "œoz", and a lone "¤" for "€". Either makes the file
  ISO 8859-15, and then its other fractions are read as letters too.
- A file in ISO 8859-15 with only "la lettre œ" or "2œufs" to show it is read with a "½".
- A file with no other accent, and only a "2½ heures", also fits the DOS and Mac pages. Among such
  files it's read as they are.

A switch between single-byte encodings has to spare more than one garbled accent, such as the one in
"publi‚" for "publié", or in English "donít" for "don’t". So a pasted piece is found if it has two of
them at the start or end of a file, or three in the middle. A character that's plainly out of place,
as in "Qu‚bec", is enough by itself. That rule has limits:
- A piece with less stays in the run around it. A misreading that could have been meant doesn't
  count, however often it comes, as with "Copie … la direction" and "Ärable".
- Text in one encoding is called pasted if it really has such characters, and another encoding reads
  them as French. Two lone "‡" at the end of a Mac file pass for "à" in Latin-1.
- So is a line that's also valid UTF-8, if nothing in it tells the two apart. A "├┤" by itself in
  DOS passes for "ô", and "Spaß»" in Latin-1 for a letter of another script.

UTF-16 is told from bytes by its zeros, which has limits too:
- Fewer than 16 bytes with no line break, pasted at the end of UTF-16, are read as Chinese, or make
  the file binary if their number is odd.
- If a file's first Asian text is at its very end, with no line break, it can pass for pasted bytes.
- Big-endian UTF-16 with no mark can be missed or misread where it's pasted onto something else.

NOTES.md has the finer rules.

## Converting
`tmp/habits --convert tmp/fixed tmp/demo` writes two files below tmp/fixed, and ends the report with:

    Converted copies
      fr/new.txt: latin1, crlf
      fr/pasted.txt: latin1, crlf

**A copy is only as right as the survey's judgment of its encoding.** If the survey misreads a file,
or misses a pasted piece, the copy has the misreading and nothing says so. Look at the copies before
you put them back, above all those of files with few accents.

- A file's target is its region's encoding and line endings, where "ascii" stands for utf-8, "no line
  breaks" for lf, and "undecided" for the same. It gets a copy, under its path in the tree, if it
  doesn't fit its target or switches on either count. Each name of a hard-linked file is judged and
  copied by itself.
- Under `--to-utf8`, a file that isn't plain ASCII gets a copy whenever the survey reads it in another
  encoding, even if its bytes would pass for UTF-8, as a Mac's "d’état" does. That has a limit: a lone
  "10 MΩ" in UTF-8, among Mac files, is converted as Mac text too, and becomes "10 MŒ©".
- Each line is read in the encoding of its run, or of its file's exception, or else of its region.
  Every line break becomes the target's, and nothing else changes, not even indentation.
- A copy begins with a byte-order mark if its target is utf-8-bom or UTF-16, and has no other.
- Copies and their folders, OUT included, take their originals' read, write and execute permissions,
  ACL and group, and the owner too where you may set it. A folder also takes its sticky bit and default
  ACL. If that can't be done, and the copy would let in anyone but you whom the original shuts out, a
  file gets no copy and a folder stays private. Standard error names it. The folders above the tree
  don't count, so if they're what keeps it private, put OUT somewhere as private.
- No character is ever substituted or dropped. A file gets no copy if it has a line that's a mixture,
  a byte that its encoding doesn't define or a character that its target lacks, or if the copy would
  begin with text that passes for a mark. Standard error gives the first such line. Nor does it get
  one if it changed after the survey, or its copy can't be written.
- A file that has CR CR LF anywhere gets no copy, and the line that its first CR ends is named. The
  survey counts a CR and then a CR LF there. That rule has limits:
  - It also refuses a file in which a blank line from DOS really does follow a line from a Mac.
  - Other doubled breaks, such as LF CR, are still two, so those lines are copied double-spaced.
- A file that switches encoding gets no copy if it has a *doubtful paste*: a run in a single-byte
  encoding that doesn't fit the region's, and as read has none of é, É, è, à, ê, ç and ’. That run's
  first line is named. So Latin-1's "Nom§Ville", which the survey calls cp850, isn't copied as
  "NomºVille". That rule has limits:
  - A real paste is refused too if it has only other accents, as Latin-1's "Noël" among UTF-8 files.
  - A false one is still copied if it's misread as one of those characters, as a Mac's "‡" is as "à",
    or as UTF-8, or if the whole file is misread and so has no switch.

## What's proved, and what's tested
These are proved for every run that finishes. None says that it does, or that it can't panic.

**No proof says that the survey judges a file's encoding rightly.** Below, a file *fits* each habit
that the survey's measurements allow it. It may fit several encodings that give different text, as "¦"
in Latin-1 is "Š" in ISO 8859-15, and it may not fit its true one. A *run* is a stretch of lines with
one habit, and a *mixture* is a line that changes encoding within itself. The proofs also assume that
the walk through the tree meets no path twice.

**The settings and the exceptions describe every file as it was measured.**
- Each name of a file gets the settings of the innermost region around it. For encoding, line endings
  and indentation, the file fits the setting or has an exception.
- No exception is for a setting that the file fits, and none comes twice. It gives a habit that the
  file fits, or else all of its runs. A file switches only if it has several runs, or one of mixtures.
- If an `.editorconfig` comes with exit code 0, its sections, read in order, give every text file a
  habit that it fits, or `unset` with its runs if it switches. That includes the other text files that
  a shared section matches. What's printed is those sections.
- There, a file that isn't plain ASCII gets the encoding of its exception, or else of its region.
  Latin-1 and Windows-1252 may stand for each other if it fits both.
- Apart from the regions', there are no more sections in all than names with an exception, counting
  sections that are only comments. That sharing never adds a heading is only tested, and so are which
  exceptions share and where their section stands.
- The proof stops at the spelling. That a pattern matches just its own path or file type, and that a
  habit or a list of runs is put in the right words, are only tested. So is the whole report.

**ASCII files don't choose among compatible encodings, and a hard-linked file votes once.**
- Two trees that differ only in ASCII files never give a path two different ASCII-compatible
  encodings. The proof takes an ASCII file to be one in which no evidence was measured. That ASCII
  bytes give none is only tested.
- A file's names after its first make no difference to the regions.
- Each text file is counted once, with all the names that the walk found for it and no others. A file
  that's judged binary is set aside, and no name that the walk found for a regular file is lost. That
  the walk finds them all is only tested.

**Every name that the survey has seen is examined, set aside or named as unreadable,** or else is
recorded as a folder, however the tree changes meanwhile. That each such folder is then listed or
named, that nothing escapes the walk by moving, and that standard error has each name, are only tested.

**A file's runs cover its lines,** for encoding, line endings and indentation.
- They're in order and don't overlap. Each begins and ends at a line with evidence, and every such
  line is in one. The exception is the plain ASCII before a pasted mark or UTF-16, which gets a run
  too.
- Every line fits its run's habit. For indentation that means tabs or spaces, and not the width.
- What counts as a line, and what each line's bytes show, are only tested. Apart from the next rule,
  no proof says that a reported switch is a real change of habit.

**A file that one encoding reads naturally has no switch of encoding,** however it's cut into pieces,
if it has no zero byte and no byte-order mark after its start. That doesn't say that the survey reads
it in that encoding: a file in UTF-8 can still be taken for Latin-1 throughout.
- In UTF-8, with or without a mark, that's any valid text.
- In a single-byte encoding, it's text whose every character is natural by the program's own
  spelling rules, and in which no bytes spell a Western letter, punctuation mark or sign in UTF-8.
  In DOS, nor may two boxes that spell a UTF-8 character run into a small letter.
- Those spelling rules leave out many foreign names, and some ordinary text too, such as "OÙ", "25 ¢"
  and "Nom§Ville". A single-byte file with any of that can be called pasted when it isn't.
- UTF-16 is only tested.

**A copy has exactly the text that the survey reads in its original,** if the original stays the same
while it's read.
- Apart from the encoding, only the line breaks and byte-order marks change, to those of the target.
- A copy gets its name only once all of that text is written, and a search for a doubtful paste has
  found none. That the search is right, and that a copy survives a power cut whole, are only tested.
- A file with CR CR LF gets no copy. One that's refused for that, or for a mixture, a byte or a
  character, does have one of those flaws. That the right line is named, and which text passes for a
  mark, are only tested.
- A name is due a copy in just two cases: it doesn't fit its target, or it isn't plain ASCII and is
  read in its region's encoding, which isn't the target's.
- A file is read by its runs if it switches. Otherwise it's read in its region's encoding if it fits
  that, or else in another that it fits.
- The proof takes the tables of the single-byte encodings as given. They're tested against Python's.
  It's also only tested that a region gives the right target, that a line here is the line that the
  survey counted, that a change since the survey is noticed, and that a refused file leaves nothing.

**A copy lets in nobody but you whom its original shuts out.** This is checked for each copy, before
any text is written to it, on the permissions that the disk reports for it. The check is proved sound
for every user, in any groups. It takes as given how a mode and an ACL are turned into rights, which is
tested against a model in Python. It's only tested that the check is given the right original, that a
copy gets all the permissions that it can, that none is refused needlessly, and that a folder that fails
the check stays private.

**Exit code 0** means that nothing was recorded as unreadable, no copy as refused, and no folder as
lacking its permissions. That every failure is recorded, so that each copy that's due is written or
else named, is only tested.

**Without `--convert`, the program only reads.** With it, the runtime lets it write only in OUT, and
read only there and in the tree. That an OUT inside the tree is refused is only tested.

Also only tested:
- Which files are binary, which encoding or width a run is given, and that cutting a file into other
  pieces changes nothing. Line endings are compared with what was written, on drawn files.
- That pasted pieces convert back to their text, on files drawn from French and English sentences.
  That no division of the lines reads better is tested by trying every one on short files.
- That fractions rule out ISO 8859-15, and that one "cœur" outweighs them, on drawn files.
- That joins between UTF-16 and bytes are found, and that other scripts and DOS tables make none.
- That the regions are the cheapest that the rules allow, by trying every choice on small trees.
- That exceptions share wherever the rules allow, against a slow model that tries each merger.
- That an editor can use the `.editorconfig`. A script writes random trees with Python's codecs and
  awkward names, reads the settings back by its own matcher, and rebuilds each file's bytes from
  them.
- A tree that's in use. A simulation tries each kind of move at each moment, and a script moves
  folders back and forth, and makes and removes files, all at once.
- Unreadable and replaced files, pipes, links, very long paths, 30,000 Latin-1 names in one folder,
  20,000 exceptions of two file types in another, and a 50 MB line.
- Whole conversions. A script converts random trees, and compares the copies' bytes and permissions
  with what Python's codecs give. Simulations try a failing disk, a power cut, and a rewrite of the
  original at each moment. Another script draws owners, groups and ACLs, and converts with and without
  the right to give a file away. No test acts as a second user.

A file is read in pieces, at about 500 MB a second for French in UTF-8 and 300 MB in a single-byte
encoding, and files are spread over the cores. Converting one takes a further second for each 100 MB.
Memory grows with the number of names and of switches, and not with the size of a file.
