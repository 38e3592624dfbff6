# Notes

## Open questions
None.

## Rules that must always hold
They hold within the limits that README.md lists.

1. The settings and the exceptions together describe every examined text file exactly.
2. Every exception is real: no file is listed for a habit that its region's setting describes.
3. A plain ASCII file never votes for one compatible encoding over another.
4. Binary files are set aside, and a file with several hard links votes once.
5. A switch of habit is reported at the lines where it happens, however the file was read.
6. Every name that the survey has seen is examined, set aside or named as unreadable. Whatever couldn't
   be examined is named, even if it moved meanwhile, and the exit code says so.
7. The program changes nothing in the tree, and follows no link out of it. It writes no file except in
   the OUT that `--convert` names.
8. When pieces that each clearly show their encoding are pasted together, converting each reported
   run from its reported encoding gives back their text.
9. A file that one encoding reads naturally throughout, with no byte-order mark after its start, has
   no switch of encoding.
10. A copy reads as exactly its original's text, apart from the kind of line break and byte-order
    marks. Otherwise there's no copy, not even part of one, and standard error and the exit code say so.
11. Sharing never gives the `.editorconfig` more sections than it would have without.
12. A copy never lets in anyone whom its original shuts out, apart from whoever runs the program.

## Other rules
- A file is binary if it begins with `%PDF-`, has a zero character, is broken UTF-16, or has at least
  two stray control characters that make up over a twentieth of it. UTF-32 counts as binary.
- Symbolic links, pipes, sockets, devices and the folders `.git`, `.hg`, `.svn` and `.bzr` are set
  aside. The top of the tree may itself be a link. What's set aside is counted by its names, so a
  binary file with three hard links counts as three.
- A file that's replaced, removed or written during the survey may be named as unreadable, and the rest
  of the survey goes on.
- If a folder changes during the walk, the tree is walked once more. A name that only the first walk
  saw is unreadable, even if what it named is examined under a new one. A folder that changes during
  the second walk is named too, the top as ".", and what was found in it is still examined.
- A file with hard links in different folders votes at the name that the walk meets first. Each of
  its names is compared with its own region, and is copied by itself.
- A region is a folder and all below it, less the regions inside it. A habit that follows a file
  type, such as CR LF in every `.bat`, shows up as exceptions.
- UTF-8 with a byte-order mark isn't compatible with ASCII, and nor is UTF-16, since an editor with
  that setting would change an ASCII file's bytes.
- A file fits every setting that its evidence allows. So Latin-1 text is no exception in a
  Windows-1252 region, a file with no indentation is none anywhere, and an empty file fits everything.
- A file that switches habit is an exception wherever it is, and any of its names can make that name's
  region "undecided".
- The regions minimize the exceptions plus a price for each setting that a folder changes, separately
  for encoding, line endings and indentation. In a tie, a folder keeps its parent's setting.
- A run of lines goes from the first line that shows its habit to the last. The paste itself may be
  anywhere in the gap between two runs. "A mixture" is a line that changes encoding within itself.
- Where two runs of encoding meet, the lines at the join belong to the one that reads them more
  naturally, whichever comes first. If both are natural, the commoner characters win, and lines that
  read alike in both go to the earlier run.
- A switch between single-byte encodings has to spare more than one garbled accent, so a pasted piece
  needs two at the start or end of a file, or three in the middle. One character that's out of place,
  as in "Qu‚bec", is enough by itself.
- An accent is garbled if it's unnatural in its run's encoding, and another reads it as a natural é,
  É, à or ê, as â or ô inside a word, or as ç before a or o. A capital that could begin a name isn't.
- English counts in the same way: a “ that opens a word, and the ’ of a word that ends in "n’t" or
  "’s". But "’s" after a, l, n, r, s or u doesn't, since a Mac reads that as a name such as "Luís".
- A character is out of place if it's a symbol between letters, or a capital after a small letter,
  other than the É of a name such as "InfoÉtat". That rules out an encoding for the line, unless the
  line has such a character in all of them. The bytes of a DOS table's "│" and "║" never are.
- A "¼", "½" or "¾" that follows a digit or touches no letter is a fraction. A run with one doesn't
  fit ISO 8859-15, unless another of its characters is more natural there than in Latin-1, as in "cœur"
  or "40 €". In a pasted file, each run is judged by itself.
- Bytes that spell a Western letter, a punctuation mark or a sign such as "€" or "™" in UTF-8 are
  taken for UTF-8, unless they're part of a longer DOS ruling, such as "─┬┐".
- Any other line that's valid UTF-8 may also be in a single-byte encoding that reads it naturally,
  or with one unusual character right after a natural letter, as in "COMITÉ²". It can't be in DOS if
  two boxes would run into a small letter, as "μg" does in "╬╝g".
- In a UTF-16 file, a stretch with no zero and no stray control is pasted bytes if it ends in a line
  break or DOS's end-of-file mark, reaches 256 bytes, or has 16 that are mostly ASCII. After Asian
  text it needs 16 bytes and a space too, and being mostly ASCII isn't enough. A row of symbols such
  as "═══", emoji and the words of other alphabets aren't taken for bytes.
- After bytes, a mark of UTF-16 counts if ASCII follows within three characters, or after up to 142
  symbols or letters of another alphabet.
- A byte-order mark anywhere but at the start of a file is a switch. UTF-16 with and without a mark
  count as the same encoding.
- A line is indented with tabs if its margin has one, and with spaces if it has two or more and no
  tab. Blank lines don't count.
- The width of spaces is a step from 2 to 8 that makes up at least half of the steps inward, leaving
  out continued lines. With no such step, the file fits any width. A line is continued if it ends in
  a comma, an open parenthesis, a backslash or an operator, whatever blanks follow.
- The width switches where three equal steps in a row, the first from the left edge, replace another
  such width, provided that each side takes one width in three quarters of its steps.
- A file that switches only in indentation, and more than twice, is listed as one whose indentation
  keeps changing, and not as pasted.
- In the `.editorconfig`, a count on which a file switches is `unset`, with its runs in a comment.
- Encodings that EditorConfig doesn't define, such as `windows-1252` and `cp850`, are written under
  their real names. An editor that doesn't know one should ignore it, where `latin1` would mislead it.
- A character that an `.editorconfig` can't hold, such as a Latin-1 byte in a name, becomes a wildcard
  that matches no sibling. If two names differ only in such characters, their sections are comments.
  They may join a shared section, but only one that replaces a section that isn't a comment.
- Three or more exceptions share a section if they're directly in one folder, have one extension and
  set the same things. It stands where the first of theirs would. An extension is ASCII letters or
  digits, and its case matters. Each name of a hard-linked file counts. A file that switches never shares.
- They share only if each setting suits every other text file that the heading matches, a file named
  just `.bat` included, or is overridden by that file's own section further down. An empty file is no
  obstacle, and nor is whatever was set aside or couldn't be read.
- An earlier exception's section doesn't move below a shared one. If the shared one would override it
  wrongly, the exceptions keep their own sections.
- A shared encoding suits a file that isn't plain ASCII only if the survey reads the file in it, with
  Latin-1 and Windows-1252 counting as one where it fits both. So a Mac file's "d’état" keeps its
  UTF-8 neighbors from sharing, though its bytes would pass for UTF-8.
- If several groups have the same folder and extension, they're tried in the order of their first
  sections. A heading comes twice if the second group's settings suit the first's files too.
- An `.editorconfig` that's already in the tree is surveyed like any other text file, and isn't obeyed.
- In a target, "ascii" stands for utf-8, "no line breaks" for lf, and "undecided" for the same. A copy
  begins with a byte-order mark if its target is utf-8-bom or UTF-16, and has no other.
- Under `--to-utf8`, a file that isn't plain ASCII gets a copy whenever the survey reads it in another
  encoding, even if its bytes would pass for UTF-8, as a Mac's "d’état" does.
- Each line is converted from the encoding of its run, or of its file's exception, or else of its
  region. A run that fits several is read in the one that the report names. The lines between runs are
  plain ASCII.
- A refusal names the first line with a flaw. For a doubtful paste that's the first of its run, and for
  CR CR LF it's the line that the first CR ends. The survey counts a CR and then a CR LF there.
- A run of plain ASCII is never a doubtful paste. In a region whose encoding is undecided, no other
  single-byte run fits, so each needs a common accent.
- An encoding has the characters that the survey knows in it. So Latin-1 and ISO 8859-15 lack the
  controls U+0080 to U+009F. An accent isn't joined to its letter to make it fit.
- Text passes for a byte-order mark only at the start of a copy, where "ï»¿" or "ÿþ" would in Latin-1.
- A file has changed since the survey if it's another file, or has another size, time of modification
  or time of status change. So a `chmod` or a new hard link counts.
- OUT is made after the survey, in a folder that has to exist. It holds only the folders that have a
  copy below them, and is private until the last copy is written. Seeing that it's outside the tree
  needs /proc.
- A copy gets its name only once it's whole and on the disk, and never replaces another, as it could
  on a disk that ignores case. A run that's killed, or whose disk won't remove a draft, can leave
  files named `unfinished-…` at the top of OUT.
- A copy doesn't take its original's times or set-ID bits, or keep an ACL that it inherits from above OUT.
  A folder, OUT included, also takes its sticky bit and default ACL.
- An owner, a group or an ACL that can't be kept is passed over without a word, if nobody gains by it.
  Anyone is taken to be possibly in any group. The right to execute counts as a gain, and so does a
  right that the original denies its own owner.
- A folder takes the permissions that its original has when the copying ends. If they can't be set or
  would let in others, or the original has gone by then, it stays private with its copies and is named,
  and the exit code is 1.
