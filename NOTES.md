# Notes

## Rules that always hold
1. Nothing is released with broader permissions than its policy allows. No released name, even a link, reaches a file with broader permissions than that name's rules allow. No file's bytes are released, even as a copy, with a permission that a rule for one of its hard-linked names doesn't give.
2. A file containing a forbidden marker, in any of the spellings that README.md gives and wherever in the file it lies, at any level of packing, is withheld under all its hard-linked names, and no link is released as a copy of it.
3. A link that leads outside out/ is never followed, copied or released, and no kept link leads out of released/.
4. A crashed run releases nothing, whether it's the converter that crashes or the wrapper.
5. No other user can see a result until its writers have ended and it has been checked.
6. Everything that a finished converter left in its folder gets a decision, and the report explains it.
7. A failed setup removes nothing that it didn't make.
8. A file that's recognized as packed is released, or copied for a link, only if all of it, at every level, was read and had no marker and no fault.
9. Checking an archive never follows its links, or writes anything outside private/.
10. With `"links": "copy"`, released/ holds no symbolic link, and each copy has exactly its target's bytes.
11. Pressing Ctrl-C again never leaves more running, or more open, than pressing it once.

## Other rules
### The run
- Closed means closed to other users. The folders above `--into` aren't watched.
- An input folder that holds a symbolic link or a special file is refused.
- A failed setup leaves the `--into` folder, and says so, if someone else has put a file beside private/ meanwhile. One that has been renamed or replaced is left alone.
- The converter has no standard input, terminal, core dumps or `XDG_` variables. Paths in its arguments start from its working folder.
- Its standard output and error are one pipe, which is copied to converter.log. If that can't be written, the converter is stopped.
- A run has crashed if the converter, or any of its processes that no parent waited for, ends with anything but exit code 0. So a failed helper that nobody waited for is a crash whenever it ended, even by an ordinary SIGPIPE, and one that its parent waited for isn't. After a crash the other processes are killed, and nothing is inspected or reported but the cause.
- A run is refused if anything changes private/ or the `--into` folder themselves while the converter runs: their mode, owner, ACLs, name or entries, even if the change is harmless or is put back. A folder that was left open gets its mode and owner back.
- The `--into` folder is 0700 until just before the release, when it gets 0755 less the caller's mask. After a crashed or refused run it stays closed, with whatever the converter put there, even a folder named released/. So trust the exit code, and not that name.
- SIGINT, SIGQUIT, SIGTERM and SIGHUP stop the converter's processes and close any folder that it opened, and the wrapper then says why nothing was released and ends by that signal. Any SIGINTs that follow change nothing. If that cleanup is stuck, one of the other three ends it after 10 s.

### Files and folders
- Anything that's left in the working folder outside out/ counts as withheld, and so does an input file whose contents, time or mode were changed.
- A file that an unrelated process still has open for writing is withheld, where the disk can tell.
- A marker's capitals and small letters are both Unicode's full forms and those made a character at a time, so `Größe` is found as `GRÖSSE` and as `GRÖßE`.
- A marker in a name withholds only that name, since the file's contents are clean.
- A policy's mode is the mode to give, and not a ceiling. It replaces any mode that was left, except that a set-user-ID or set-group-ID file is withheld.
- A folder is released only if something in it is, and gets `folder_mode` whatever rules match it. A finished run always makes released/, even if it's empty.
- Released files are copies, without the originals' owners, times, ACLs, extended attributes or holes. All of a release has the group that a new file beside the `--into` folder would get.
- To inspect private/, the wrapper restores its owner's access and clears sticky bits. The report shows the modes as they were found.

### Symbolic links
- A link needs a rule of its own, and has to lead straight to a released file in out/. If a listed link is to be copied, a file that's withheld only because no pattern lists it will do too. So a link to a folder, to another link or to a file with a marker in its name is withheld, as is one whose target has `..` after a name.
- A link that comes into out/ in one of README.md's two ways is judged as if it gave the short way, so a marker in the working folder's own path doesn't count. The full path has to be spelled exactly as the real one, up to and including `/out/`. Steps up to the working folder may have `.` and doubled slashes among them. Every other route that leaves out/ "leads outside out/", even one that comes back, such as `../out/../out/a.png`.
- If a copied link has several hard-linked names, each gets a copy of its own, of the file that it leads to from there. The rules for the link's other names don't narrow that copy.

### Packed files
- A gzip is known by its first three bytes, a zip by its first record, and a tar by its first header's checksum or its `ustar` mark. bzip2's signature is `BZh` and a digit from 1 to 9.
- Faults are met in the order of the bytes, and one that a zip's directory shows counts at the start of its entry.
- An entry's headers and padding are part of it. A marker that's both in an entry and outside any is reported with the entry.
- No entry is named for damage to the gzip around an archive, for a tar header that can't be read, for bytes between entries or in two of them, or for damage in a zip that's cut short.
- A tar has to end with two blocks of zeros. Zeros between the members of a gzip, and padding in a tar that isn't zeros, are damage. So is an entry's name of over 1 MiB, since names are held in memory.
- A sparse entry of a tar (`tar -S`) is withheld as unsupported compression, since its stored bytes aren't the file's.
- A set-group-ID folder in an archive is harmless. A tar entry of an unknown type counts as a special file. A zip entry named `-` with a pipe's mode doesn't, since that's how zip records its standard input.
- Every name that an archive gives an entry has to be safe. In a zip, a backslash counts as a slash, and a path such as `C:/a` is absolute.
- Only decompressed bytes count toward `max_unpacked_bytes`, so a tar's entries and a zip's stored ones add nothing. Past that limit nothing more is decompressed, but the file's own bytes are all still searched. So are those of a ninth level.
- `max_unpacked_bytes` is judged by its value, so `1e9` is valid, and `"1000"` and `null` aren't.

### The report
- The report is written just before released/ appears, so a reader that's slow delays the release.
- A file's reasons are its contents' markers, each once in the policy's order, then its first fault, then the rest.
- The report quotes markers, since the data is made up. It gives the policy's spelling, whichever were found.
- In order, the warnings are for: an input that couldn't be searched in full, or else has no marker; a marker that wasn't found in any input; a marker that the converter printed; given folders that were left with any permission for group or others, by name; input files whose names no longer exist, by name; and patterns that match no result, in the policy's order and each once.
- The given folders are the working folder (`"."`), in/ and the input's folders below it, out/, tmp/ and home/. They and the inputs are known by name, so a folder that's made again still counts, and an input that's renamed counts as removed.
- A pattern with braces is judged as a whole, so `{*.csv,out/staff/**}` isn't refused, and gets no warning if any part of it matches.
