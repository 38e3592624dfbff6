# Notes

## Open questions
SPEC.md is a short brief, so these were decided here. The owner may want them otherwise.

- **Is a region always a folder?** Here it is: a folder and all below it, less the regions inside
  it. A habit that follows a file type, such as CR LF in every `.bat`, shows up as exceptions.
- **How few is "a few regions"?** A folder gets a setting of its own only if that spares at least
  three exceptions. `--min-files` changes the number.
- **Is UTF-8 with a byte-order mark compatible with ASCII?** Here it isn't, and nor is UTF-16, since
  an editor with that setting would change an ASCII file's bytes.
- **Where does a file vote if its hard links are in different folders?** At the name that the walk
  meets first. Each of its names is still compared with its own region.

## Rules that must always hold
1. The settings and the exceptions together describe every examined text file exactly.
2. Every exception is real: no file is listed for a habit that its region's setting describes.
3. A plain ASCII file never votes for one compatible encoding over another.
4. Binary files are set aside, and a file with several hard links votes once.
5. A switch of habit is reported at the lines where it happens, however the file was read.
6. Whatever couldn't be examined is named, and the exit code says so.
7. The survey changes nothing in the tree, and follows no link out of it.
