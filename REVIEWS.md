# Reviews

## 2027-01-09, at 7cb95de
Two bugs, and both withhold a clean result with a false reason. Outside the gaps below, nothing was released that shouldn't have been, and nothing panicked.

Both use this setup:
```sh
echo 'DOE^JANE pixels' > scan.dcm
echo '{"markers": ["DOE^JANE"], "release": [{"pattern": "*", "mode": "0640"}], "links": "copy"}' > policy.json
```

### Bug 1: a link to a file in out/ isn't copied if it gives the full path, and is said to lead outside
```sh
airlock --policy policy.json --input scan.dcm --into run sh -c '
  echo 1 > out/v1.png; ln -s "$PWD/out/v1.png" out/latest.png; ln -s ../out/v1.png out/up.png'
```
**Right answer:** both links are released as copies of "out/v1.png", with exit code 0. `realpath` gives out/v1.png for both, and `$PWD` or `os.path.abspath` is a usual way to make a link. TICKET.md has a listed link copied unless it leads to a folder, another link or nothing. NOTES.md asks only that it "lead straight to a file in out/", and README.md's "Copied links" that the target be in out/.

**What it did:** it exited with 1, and released/ has neither name.
```text
withheld link   0777 "out/latest.png": it leads outside out/
withheld link   0777 "out/up.png": it leads outside out/
```
The tree model expects these lines, and README.md's list of proofs says that a copied link's target is relative, so the owner may want such links withheld. Even then the reason is false, and accuses the converter of one of the faults that this program is there to find. `"keep"` gives the same lines, but the ticket says that its answers mustn't change.

### Bug 2: a sound zip inside a zip can be called damaged, if both were written as streams
```sh
cat > make.py <<'END'
import io, sys, zipfile
class Pipe(io.BytesIO):
    def seek(self, *_): raise OSError
inner = Pipe()
with zipfile.ZipFile(inner, "w", zipfile.ZIP_DEFLATED) as z, z.open("a.db", "w", force_zip64=True) as f:
    f.write(b"x" * 72)
with zipfile.ZipFile(sys.stdout.buffer, "w") as z:
    z.writestr("inner.zip", inner.getvalue())
END
airlock --policy policy.json --input scan.dcm --into run2 sh -c 'python3 "$0" | cat > out/a.zip' "$PWD/make.py"
```
**Right answer:** a.zip is released, with exit code 0, since README.md says that "a clean file is released byte for byte". `unzip -t` finds no error at either level, and airlock releases inner.zip on its own. It also releases a.zip with 71 or 73 in place of 72.

**What it did:** it exited with 1, and named an entry that the outermost zip doesn't have.
```text
withheld file   0600 "out/a.zip": it's damaged (entry "a.db")
```
It's rare: 3 of 32,000 sound nested archives, generated with small entries, were called damaged.

### Gaps, for the owner to decide
README.md or NOTES.md names each of these. I tried them, and they could hurt a user. The first five end with exit code 0.
1. **Markers in data that isn't opened are released, as having "no marker".** That happened with the whole input as a .lzma file, a zlib stream, an NRRD with gzip encoding, a PNG's zTXt chunk, a zip after a `#!` line, and base64. NRRD and PNG are likely results here. A .lzma is released although an .xz is withheld. Should more be opened or withheld, or should the line say less?
2. **So are other spellings.** `DOE%5EJANE` got out. So did `MÜLLER^ZOË` as Python's `json.dumps` writes it by default (`M\u00dcLLER^ZO\u00cb`), with separate accents, and as `Müller^ZOË`. JSON beside an image is common. Should its escapes be searched for?
3. **A copy can be broader than its target.** With `*.png` at 0644 and `staff/**` at 0600, a link d.png to staff/c.png releases the staff's bytes at 0644, with no warning. This is the first open question in NOTES.md.
4. **A crash inside a pipeline releases half a file.** `sh -c 'convert | cat'` released what `convert` had written before its SIGSEGV, since the shell exits with 0.
5. **The two careless acts in SPEC.md can go unseen.** A 0644 copy of the input at a fixed path outside the folder, and a 0666 one in tmp/ that was then removed, got a clean report.
6. **After SIGKILL, folders that the converter opened stay open.** private/ and the `--into` folder were left at 0755, with the input readable.
7. **Holes are read and written in full.** An empty sparse file of 20 GB in tmp/ added about 20 s. One of 2 GB in out/ took 2 GB in released/, and each copied link would take that again.

### What else was tried, and was right
- Links, kept and copied: to themselves, to links, through linked folders, and to set-ID, marked and scratch files. Names with newlines, escapes, 255 bytes or invalid UTF-8.
- 57 archives from tar, zip, gzip, jar, git, Python and Perl, with and without a marker. Go's zip and tar test files, and 23,500 packed files from a Linux system. 16,000 garbled nested archives with a marker, none of which was released with one that Python could find.
- The program inside itself, four runs into one folder, SIGKILL and a replaced target during staging, out/ swapped for a link, closed and full standard streams, `nohup`, ignored SIGCHLD, and time limits on stopped or flooding converters.
- Modes of 0000 in the results and the policy, and odd masks, with root's capabilities dropped. No second user was tried.
- 60,000 hard links, 20,000 copied links, 40,000 folders, a depth of 1,000, a tar of 100,000 entries and 100,000 markers each took about 10 s or less.
