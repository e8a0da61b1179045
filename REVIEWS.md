# Reviews

## 2027-01-09, at 7cb95de
Two bugs, and both withhold a clean result with a false reason. Outside the gaps below, nothing was released that shouldn't have been, and nothing panicked.

Both use this setup:
```sh
echo 'DOE^JANE pixels' > scan.dcm
echo '{"markers": ["DOE^JANE"], "release": [{"pattern": "*", "mode": "0640"}], "links": "copy"}' > policy.json
```

### Bug 1: a link to a file in out/ isn't copied if it gives the full path, and is said to lead outside
```sh
airlock --policy policy.json --input scan.dcm --into run sh -c '
  echo 1 > out/v1.png; ln -s "$PWD/out/v1.png" out/latest.png; ln -s ../out/v1.png out/up.png'
```
**Right answer:** both links are released as copies of "out/v1.png", with exit code 0. `realpath` gives out/v1.png for both, and `$PWD` or `os.path.abspath` is a usual way to make a link. TICKET.md has a listed link copied unless it leads to a folder, another link or nothing. NOTES.md asks only that it "lead straight to a file in out/", and README.md's "Copied links" that the target be in out/.

**What it did:** it exited with 1, and released/ has neither name.
```text
withheld link   0777 "out/latest.png": it leads outside out/
withheld link   0777 "out/up.png": it leads outside out/
```
The tree model expects these lines, and README.md's list of proofs says that a copied link's target is relative, so the owner may want such links withheld. Even then the reason is false, and accuses the converter of one of the faults that this program is there to find. `"keep"` gives the same lines, but the ticket says that its answers mustn't change.

### Bug 2: a sound zip inside a zip can be called damaged, if both were written as streams
```sh
cat > make.py <<'END'
import io, sys, zipfile
class Pipe(io.BytesIO):
    def seek(self, *_): raise OSError
inner = Pipe()
with zipfile.ZipFile(inner, "w", zipfile.ZIP_DEFLATED) as z, z.open("a.db", "w", force_zip64=True) as f:
    f.write(b"x" * 72)
with zipfile.ZipFile(sys.stdout.buffer, "w") as z:
    z.writestr("inner.zip", inner.getvalue())
END
airlock --policy policy.json --input scan.dcm --into run2 sh -c 'python3 "$0" | cat > out/a.zip' "$PWD/make.py"
```
**Right answer:** a.zip is released, with exit code 0, since README.md says that "a clean file is released byte for byte". `unzip -t` finds no error at either level, and airlock releases inner.zip on its own. It also releases a.zip with 71 or 73 in place of 72.

**What it did:** it exited with 1, and named an entry that the outermost zip doesn't have.
```text
withheld file   0600 "out/a.zip": it's damaged (entry "a.db")
```
It's rare: 3 of 32,000 sound nested archives, generated with small entries, were called damaged.

### Gaps, for the owner to decide
README.md or NOTES.md names each of these. I tried them, and they could hurt a user. The first five end with exit code 0.
1. **Markers in data that isn't opened are released, as having "no marker".** That happened with the whole input as a .lzma file, a zlib stream, an NRRD with gzip encoding, a PNG's zTXt chunk, a zip after a `#!` line, and base64. NRRD and PNG are likely results here. A .lzma is released although an .xz is withheld. Should more be opened or withheld, or should the line say less?
2. **So are other spellings.** `DOE%5EJANE` got out. So did `MÜLLER^ZOË` as Python's `json.dumps` writes it by default (`M\u00dcLLER^ZO\u00cb`), with separate accents, and as `Müller^ZOË`. JSON beside an image is common. Should its escapes be searched for?
3. **A copy can be broader than its target.** With `*.png` at 0644 and `staff/**` at 0600, a link d.png to staff/c.png releases the staff's bytes at 0644, with no warning. This is the first open question in NOTES.md.
4. **A crash inside a pipeline releases half a file.** `sh -c 'convert | cat'` released what `convert` had written before its SIGSEGV, since the shell exits with 0.
5. **The two careless acts in SPEC.md can go unseen.** A 0644 copy of the input at a fixed path outside the folder, and a 0666 one in tmp/ that was then removed, got a clean report.
6. **After SIGKILL, folders that the converter opened stay open.** private/ and the `--into` folder were left at 0755, with the input readable.
7. **Holes are read and written in full.** An empty sparse file of 20 GB in tmp/ added about 20 s. One of 2 GB in out/ took 2 GB in released/, and each copied link would take that again.

### What else was tried, and was right
- Links, kept and copied: to themselves, to links, through linked folders, and to set-ID, marked and scratch files. Names with newlines, escapes, 255 bytes or invalid UTF-8.
- 57 archives from tar, zip, gzip, jar, git, Python and Perl, with and without a marker. Go's zip and tar test files, and 23,500 packed files from a Linux system. 16,000 garbled nested archives with a marker, none of which was released with one that Python could find.
- The program inside itself, four runs into one folder, SIGKILL and a replaced target during staging, out/ swapped for a link, closed and full standard streams, `nohup`, ignored SIGCHLD, and time limits on stopped or flooding converters.
- Modes of 0000 in the results and the policy, and odd masks, with root's capabilities dropped. No second user was tried.
- 60,000 hard links, 20,000 copied links, 40,000 folders, a depth of 1,000, a tar of 100,000 entries and 100,000 markers each took about 10 s or less.

## 2027-01-09, a second review, at 2cd5076
The code is the same as above, so those two bugs stand. This review looked elsewhere, and found four more. None of them releases anything that should be withheld, and nothing panicked.

They use this setup:
```sh
echo 'DOE^JANE pixels' > scan.dcm
echo '{"markers": ["DOE^JANE"], "release": [{"pattern": "*", "mode": "0640"}]}' > policy.json
```

### Bug 3: a failed helper that its parent ignores can count as a crash, so nothing is released
```sh
airlock --policy policy.json --input scan.dcm --into run3 sh -c '
  (sleep 0.1; exit 1) &
  exec python3 -c "import time; time.sleep(1); open(\"out/a.png\", \"w\")"'
```
**Right answer:** a.png is released, with exit code 0. NOTES.md counts only a process "that outlives its parent", and says that "a failed helper that its parent ignores isn't a crash". This helper ended almost a second before its parent, which exited with 0.

**What it did:** it exited with 3, although nothing had been left running.
```text
airlock: nothing was released: a process that the converter left running exited with code 1
```
It happens whenever the parent doesn't wait for the helper. A Go converter that starts a helper, stops it with `Process.Kill()`, and writes its result a second later gets "was killed by signal 9". Perl's `fork or exit 1; sleep 1` fails too, and passes with a `waitpid` whose answer is ignored.

### Bug 4: pressing Ctrl-C twice leaves the converter's daemon running, and the folders open
This converter takes a second to tidy up, which is when a user presses it again.
```sh
env --default-signal=INT airlock --policy policy.json --input scan.dcm --into run4 sh -c '
  trap "sleep 1; exit 1" TERM; chmod -R a+rX ../..; setsid sleep 5 & echo $! > tmp/pid; wait' &
sleep 1; kill -INT $!; sleep 0.5; kill -INT $!; wait; sleep 1
stat -c '%a %n' run4 run4/private run4/private/work/in/scan.dcm
grep State "/proc/$(cat run4/private/work/tmp/pid)/status"
```
**Right answer:** as after one SIGINT, the daemon is gone, both folders are 0700 again, and a message says that they had been opened. NOTES.md says that SIGINT stops the converter's processes, and that only "another signal" may leave them running or a folder open.

**What it did:** it ended at the second SIGINT and printed nothing. The daemon ran on, and the modes let any user read the input.
```text
755 run4
755 run4/private
644 run4/private/work/in/scan.dcm
State:	S (sleeping)
```

### Bug 5: UTF-16 text with other letters is said to contain a marker
```sh
echo 'さとう' > name.dcm
echo '{"markers": ["さとう"], "release": [{"pattern": "*", "mode": "0640"}]}' > name.json
airlock --policy name.json --input name.dcm --into run5 sh -c '
  printf ふとう > out/utf8.txt; iconv -f UTF-8 -t UTF-16 out/utf8.txt > out/utf16.txt'
```
**Right answer:** both files are released, with exit code 0. They hold the word ふとう ("wharf"), and not the name さとう (Sato). README.md ignores ASCII case, but さ (U+3055) and ふ (U+3075) aren't ASCII, and neither is a case of the other.

**What it did:** it released utf8.txt, and exited with 1.
```text
withheld file   0600 "out/utf16.txt": it contains the marker "さとう"
```

### Bug 6: an input that couldn't be unpacked is said to contain no marker
```sh
(seq 1000; echo 'DOE^JANE'; seq 1000) | xz > scan.xz
airlock --policy policy.json --input scan.xz --into run6 cp in/scan.xz out/
```
**Right answer:** the copy is withheld, and any warning says that the input couldn't be searched. NOTES.md has these two warnings for "an input with no marker" and "a marker in no input", and this input has the marker.

**What it did:** both warnings are false, and the first contradicts the line above it. The exit code, 1, is right.
```text
withheld file   0600 "out/scan.xz": it uses unsupported compression
warning: "in/scan.xz" contains no marker, so a copy of it wouldn't be noticed
warning: no input contains the marker "DOE^JANE"
```

### More gaps, for the owner to decide
NOTES.md has a rule for each of these, but each holds back a clean result.

8. **A sound tar from Go is "unsafe to unpack" if its top folder's name has no ASCII in it.** For `снимки/a.png` or `画像/a.png`, Go's archive/tar puts the real name in a pax record, and leaves `/a.png` in the old header. `tar -t` shows only the real name, and so does the report: `it's unsafe to unpack (entry "снимки/a.png")`. The rule is that every name of an entry has to be safe. Should the line at least give the name that isn't?
9. **An ordinary SIGPIPE can count as a crash.** `bash -c 'sleep 0.3; head -1 <(yes) > out/a'` exited with 3, since `yes` outlived its parent. With another command after `head`, the result was released.
10. **Plain data that starts like packed data can't be released.** A CSV that starts with `BZh1` "uses unsupported compression", and raw 16-bit pixels that start with 35615 and 8 are "damaged". That should be rare.

### What else was tried, and was right
- The command line: `--into` and current folders with spaces, newlines or invalid UTF-8, an input through a link, a policy from a pipe or with a byte order mark, odd arguments and time limits, and the converter's environment, descriptors and signals.
- 33 odd patterns, `max_unpacked_bytes` at and just under a file's size, files dated from 1601 to 9999 on ext4 and tmpfs, and results that root gave to another owner.
- 9,600 markers in several scripts and every listed encoding, planted across the edges of reads and of gzip members. None was missed.
- 6,000 nested archives from Go's writers, and 40 from tar and zip with deletion, appending, labels, increments and pipes. The only one withheld is one that `unzip -t` rejects too.
- 5,000 orphans, threads that outlive the main thread or call exec, Python's process pools, a chain of 30 sessions at the time limit, other programs opening results during the inspection, and low limits on open files and file size.
- 50,000 inputs, 2,000 rules for 20,000 results, a gzip of a million members, and an archive with 100,000 markers in it each took under 6 s.
