# Notes

## Open questions
None.

## Rules that must always hold
1. The settings and the exceptions together describe every examined text file exactly.
   - Limit: the pattern `/a[!e]b`, for a Latin-1 "aéb" beside "aeb", assumes that `[!e]` doesn't match
     a slash. An editor in which it does would apply that section to `a/b` too.
2. Every exception is real: no file is listed for a habit that its region's setting describes.
3. A plain ASCII file never votes for one compatible encoding over another.
   - Limit: this comes before compactness, so it can force a region that spares no exception. A folder
     of ASCII files is given `latin1` under a `utf-8` parent if there are Latin-1 files below it, even
     where those end up in a region of `utf-8-bom`.
4. Binary files are set aside, and a file with several hard links votes once.
5. A switch of habit is reported at the lines where it happens, however the file was read.
6. Every name that the survey has seen is examined, set aside or named as unreadable. Whatever couldn't
   be examined is named, even if it moved meanwhile, and the exit code says so.
   - Limit: a move between two folders can be missed if it comes within one tick of the disk's clock
     after their last change.
7. The program changes nothing in the tree, and follows no link out of it. It writes no file except in
   the OUT that `--convert` names.
   - Limit: reading a file may update its time of last access. Mounting the tree read-only or with
     `noatime` prevents that.
8. When pieces that each clearly show their encoding are pasted together, converting each reported
   run from its reported encoding gives back their text.
   - Limit: a misreading that could have been meant never counts towards a switch, however often it
     comes. So a piece stays in the run around it if it shows only "Copie … la direction",
     "Ministerís", "ônoö" or cp863's capitals.
   - Limit: a lone "10 MΩ" in UTF-8 stays in a Mac file's run, which reads it naturally as "10 MŒ©".
9. A file that one encoding reads naturally throughout, with no byte-order mark after its start, has
   no switch of encoding.
   - Limit: some lines are both natural in a single-byte encoding and valid UTF-8, and are taken for
     UTF-8, since a paste is likelier. Such are a lone "├┤" and "├Études" in DOS, and a lone "Spaß»"
     in Latin-1.
10. A copy reads as exactly its original's text, apart from the kind of line break and byte-order
    marks. Otherwise there's no copy, not even part of one, and standard error and the exit code say so.
11. Sharing never gives the `.editorconfig` more sections than it would have without.
12. A copy never lets in anyone whom its original shuts out, apart from whoever runs the program.
    - Limit: this goes by the owners, modes and POSIX ACLs in the tree. It doesn't see the folders
      above the tree, an NFSv4 or Windows ACL, or an SELinux label.

## Other rules
- A file is binary if it begins with `%PDF-`, has a zero character, is broken UTF-16, or has at least
  two stray control characters that make up over a twentieth of it. UTF-32 counts as binary.
- Symbolic links, pipes, sockets, devices and the folders `.git`, `.hg`, `.svn` and `.bzr` are set
  aside. The top of the tree may itself be a link. What's set aside is counted by its names, so a
  binary file with three hard links counts as three.
- If a folder changes during the walk, the tree is walked once more. A name that only the first walk
  saw is unreadable, even if what it named is examined under a new one. A folder that changes during
  the second walk is named too, the top as ".", and what was found in it is still examined.
- A file with hard links in different folders votes at the name that the walk meets first. Each of
  its names is still compared with its own region.
- A region is a folder and all below it, less the regions inside it. A habit that follows a file
  type, such as CR LF in every `.bat`, shows up as exceptions.
- UTF-8 with a byte-order mark isn't compatible with ASCII, and nor is UTF-16, since an editor with
  that setting would change an ASCII file's bytes.
- A file fits every setting that its evidence allows. So Latin-1 text is no exception in a
  Windows-1252 region, a file with no indentation is none anywhere, and an empty file fits everything.
- A file that switches habit is an exception wherever it is, and any of its names can make that name's
  region "undecided".
- The regions minimize the exceptions plus a price for each setting that a folder changes, separately
  for encoding, line endings and indentation. In a tie, a folder keeps its parent's setting.
- A run of lines goes from the first line that shows its habit to the last. The paste itself may be
  anywhere in the gap between two runs. "A mixture" is a line that changes encoding within itself.
- Where two runs of encoding meet, the lines at the join belong to the one that reads them more
  naturally, whichever comes first. If both are natural, the commoner characters win, and lines that
  read alike in both go to the earlier run.
- An accent is garbled if it's unnatural in its run's encoding, and another reads it as a natural é,
  É, à or ê, as â or ô inside a word, or as ç before a or o. A capital that could begin a name isn't.
- English counts in the same way: a “ that opens a word, and the ’ of a word that ends in "n’t" or
  "’s". But "’s" after a, l, n, r, s or u doesn't, since a Mac reads that as a name such as "Luís".
- A character is out of place if it's a symbol between letters, or a capital after a small letter,
  other than the É of a name such as "InfoÉtat". That rules out an encoding for the line, unless the
  line has such a character in all of them. The bytes of a DOS table's "│" and "║" never are.
- In a pasted file, the fractions of each run are judged by themselves.
- Bytes that spell a Western letter, a punctuation mark or a sign such as "€" or "™" in UTF-8 are
  taken for UTF-8, unless they're part of a longer DOS ruling, such as "─┬┐".
- Any other line that's valid UTF-8 may also be in a single-byte encoding that reads it naturally,
  or with one unusual character right after a natural letter, as in "COMITÉ²". It can't be in DOS if
  two boxes would run into a small letter, as "μg" does in "╬╝g".
- In a UTF-16 file, a stretch with no zero and no stray control is pasted bytes if it ends in a line
  break or DOS's end-of-file mark, reaches 256 bytes, or has 16 that are mostly ASCII. After Asian
  text it needs 16 bytes and a space too, and being mostly ASCII isn't enough. A row of symbols such
  as "═══", emoji and the words of other alphabets aren't taken for bytes.
- After bytes, a mark of UTF-16 counts if ASCII follows within three characters, or after up to 142
  symbols or letters of another alphabet.
- A byte-order mark anywhere but at the start of a file is a switch. UTF-16 with and without a mark
  count as the same encoding.
- A line is indented with tabs if its margin has one, and with spaces if it has two or more and no
  tab. Blank lines don't count.
- The width of spaces is a step from 2 to 8 that makes up at least half of the steps inward, leaving
  out continued lines. With no such step, the file fits any width. A line is continued if it ends in
  a comma, an open parenthesis, a backslash or an operator, whatever blanks follow.
- The width switches where three equal steps in a row, the first from the left edge, replace another
  such width, provided that each side takes one width in three quarters of its steps.
- A file that switches only in indentation, and more than twice, is listed as one whose indentation
  keeps changing, and not as pasted.
- In the `.editorconfig`, a count on which a file switches is `unset`, with its runs in a comment.
- Encodings that EditorConfig doesn't define, such as `windows-1252` and `cp850`, are written under
  their real names. An editor that doesn't know one should ignore it, where `latin1` would mislead it.
- A character that an `.editorconfig` can't hold, such as a Latin-1 byte in a name, becomes a wildcard
  that matches no sibling. If two names differ only in such characters, their sections are comments.
  They may join a shared section, but only one that replaces a section that isn't a comment.
- Each name of a hard-linked file counts towards a shared section.
- A shared section has to suit a file named just `.bat` too. It needn't suit a file on a count that the
  file's own section overrides further down. An empty file is no obstacle, and nor is whatever was set
  aside or couldn't be read.
- An earlier exception's section doesn't move below a shared one. If the shared one would override it
  wrongly, the exceptions keep their own sections.
- A shared encoding suits a file that isn't plain ASCII only if the survey reads the file in it, with
  Latin-1 and Windows-1252 counting as one where it fits both. So a Mac file's "d’état" keeps its
  UTF-8 neighbors from sharing, though its bytes would pass for UTF-8.
- If several groups have the same folder and extension, they're tried in the order of their first
  sections. A heading comes twice if the second group's settings suit the first's files too.
- An `.editorconfig` that's already in the tree is surveyed like any other text file, and isn't obeyed.
- When a file is converted, a run that fits several encodings is read in the one that the report
  names. The lines between runs are plain ASCII.
- A run of plain ASCII is never a doubtful paste. In a region whose encoding is undecided, no other
  single-byte run fits, so each needs a common accent.
- An encoding has the characters that the survey knows in it. So Latin-1 and ISO 8859-15 lack the
  controls U+0080 to U+009F. An accent isn't joined to its letter to make it fit.
- Text passes for a byte-order mark only at the start of a copy, where "ï»¿" or "ÿþ" would in Latin-1.
- A file has changed since the survey if it's another file, or has another size, time of modification
  or time of status change. So a `chmod` or a new hard link counts, and an edit that keeps the size
  within one tick of the disk's clock is missed.
- OUT is made after the survey, in a folder that has to exist. It holds only the folders that have a
  copy below them, and is private until the last copy is written. Seeing that it's outside the tree
  needs /proc.
- A copy gets its name only once it's whole and on the disk, and never replaces another, as it could
  on a disk that ignores case. A run that's killed, or whose disk won't remove a draft, can leave
  files named `unfinished-…` at the top of OUT.
- A copy doesn't take its original's times or set-ID bits, or keep an ACL that it inherits from above OUT.
- An owner, a group or an ACL that can't be kept is passed over without a word, if nobody gains by it.
  Anyone is taken to be possibly in any group. The right to execute counts as a gain, and so does a
  right that the original denies its own owner.
- A folder takes the permissions that its original has when the copying ends. If they can't be set, or
  the original has gone by then, it stays private with its copies and is named, and the exit code is 1.
