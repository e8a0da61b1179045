# airlock

airlock runs a converter in a closed folder on Linux, and inspects the modes, links and contents of everything that it made before releasing any of it.

It's for testing a third party's converter, which may leave readable temporary files or stray copies of its input. You give it made-up data that contains marker strings, such as a patient's name, and a policy that says what may be released. airlock repairs harmless mode problems, withholds whatever else breaks the policy, and explains every decision. Read its [limits](#limits) before you rely on a clean report.

## A first run
Build the program from the top of this project, and move to an empty folder:

```sh
stet build -o tmp/airlock
PATH="$PWD/tmp:$PATH"
cd "$(mktemp -d)"
```
Then make an input and a policy, and run a careless converter:

```sh
echo 'DOE^JANE pixels' > scan.dcm
cat > policy.json <<'END'
{
  "markers": ["DOE^JANE"],
  "release": [{"pattern": "*.png", "mode": "0640"}],
  "folder_mode": "0750"
}
END
airlock --policy policy.json --input scan.dcm --into run sh -c '
  cut -d" " -f2 in/scan.dcm > out/scan.png; chmod 666 out/scan.png
  cp in/scan.dcm tmp/copy; chmod 644 tmp/copy; ln tmp/copy out/preview.png
  ln -s /etc/passwd out/users.png'
```
airlock prints this report, and exits with 1:

```text
withheld file   0644 "out/preview.png" (hard link to "tmp/copy"): it contains the marker "DOE^JANE"
repaired file   0666 "out/scan.png": it's listed and has no marker, but its mode was too broad, and is now 0640
withheld link   0777 "out/users.png": it leads outside out/
withheld file   0644 "tmp/copy": it contains the marker "DOE^JANE"; it isn't in out/
0 released, 1 repaired, 3 withheld
```
What was released or repaired is now in run/released/. Everything that the converter made, and what it printed (converter.log), stays in run/private/, which only you can enter. Delete that when you've finished with it.

## The command
    airlock --policy FILE --input PATH --into FOLDER [--timeout TIME] CONVERTER [ARGUMENT...]

The input is a file or a folder, and each run needs a new `--into` folder. The converter starts with a umask of 077, in a working folder where in/ has a copy of the input and out/ is for its results. Its TMPDIR and HOME are in there too. airlock waits for every process that the converter starts, with no time limit unless `--timeout` gives one, such as `10m`.

The report also warns of careless acts, such as removing an input, or leaving a folder that the converter was given open to other users. Warnings don't change the exit code.

| Exit code | Meaning |
|-|-|
| 0 | Nothing was withheld. |
| 1 | Something was withheld, and the rest was released. |
| 2 | The run couldn't be set up, so the converter wasn't started. If it made the `--into` folder, it has removed it, or says why it couldn't. |
| 3 | The converter didn't start, failed, timed out, opened or changed private/ or the `--into` folder, even for a moment, or wrote beside its working folder. Nothing was released. |
| 4 | Inspecting, writing the log or the report, or releasing failed. Nothing was released, whatever the report says, unless the message says that the release may not have been saved. |

A signal, a panic (101) or a lack of memory (102) ends it with another code. released/ is then whole or absent. Ctrl-C gives the converter two seconds to stop, kills what's left and closes the folders. Pressing it again doesn't cut that short.

## The policy
The policy is a JSON object with these fields, of which the first two are required:
- `markers` lists the strings that nothing released may have in its contents, its path or its link's target.
- `release` lists the rules for what may be released from out/. Each has a `pattern`, and the `mode` that a matching file gets.
- `folder_mode` is the mode of released folders. It's 0700 by default.
- `max_unpacked_bytes` is the most that decompressing one file may yield, added up over all its levels. It's a positive whole number, and 10000000000 by default.
- `links` is `"keep"`, the default, which releases symbolic links as links, or `"copy"`, which releases them as ordinary files.

### Markers
Each marker is looked for as written, in capitals and in small letters, and ASCII case is always ignored. Each of those forms is looked for in:
- UTF-8
- UTF-16 and UTF-32, in either byte order
- Latin-1, if all of its characters fit
- plain ASCII JSON, as in `M\u00dcLLER`

In that JSON, every character beyond ASCII is `\u` and four hex digits of either case, or a surrogate pair of those, and `"` and `\` have a backslash before them.

### Patterns and modes
A pattern with no slash matches a name at any depth, `./a.png` matches only at the top, and `staff/**` matches all of a folder. Patterns start inside out/, so one that begins with `out/` is refused, and `./out/**` means a folder named out among the results. A pattern that matches nothing but folders gets a warning, and a withheld name counts as a match.

Where several rules apply, even through different hard links, a file gets only the permissions that they all give. A symbolic link that's kept as a link is withheld if its target gets more than the link's own rules give.

### Copied links
With `"links": "copy"`, released/ holds no symbolic link, so it can be passed on by a route that drops them. A link that a pattern lists is released as a file of its own, with the bytes of the file that it leads to. It counts as released, and never as repaired:

```text
released link   0777 "out/latest.png": it's released as a copy of "out/v1.png", with the policy's mode 0640
```
- The copy gets only the permissions given by every rule for the link's name and for each of the target's hard-linked names. A name that no pattern lists takes nothing away. Each copy takes as much room as its target.
- The target has to be in out/, but needn't match a pattern. Its own decision doesn't change, so a scratch file is still withheld, and the exit code is then 1.
- The link may give the working folder's real full path followed by `/out/`, as `"$PWD/out/v1.png"` does, or step up to that folder and straight back in, as `../out/v1.png` does. With `"keep"` such a link is withheld, because `it wouldn't lead to its target after the release`.
- A link is withheld if its target is withheld for any other reason, such as a marker or a fault. So is a link to a folder, to another link or to nothing.

## Packed files
gzip, zip and tar are recognized by their contents, in the results, the inputs and the rest of the working folder, but not in the log. Markers are looked for at every level: in the packed bytes, in entries' names and in what's unpacked. A clean file is released byte for byte, and patterns and modes apply to the file and not to its entries. One with any of these faults, at any level, is withheld:

| Reason | When |
|-|-|
| `it's damaged` | It's cut short, fails a checksum, contradicts itself, or has bytes that belong to no part of it, or to two. Zeros at the end are harmless. |
| `it's encrypted` | A zip entry is encrypted. |
| `it uses unsupported compression` | It has the signature of xz, bzip2, zstd, lz4, 7z or rar, a zip entry is neither stored nor deflated, or a tar entry is sparse. |
| `it's unsafe to unpack` | An entry is a link of either kind, a special file or a set-ID file, or its path is absolute or has a `..` step. |
| `it's nested too deeply` | There are more than 8 levels. Each gzip, zip or tar is one. |
| `it unpacks to more than 1000 bytes` | It's over `max_unpacked_bytes`. Nothing more of it is decompressed. |

The report gives a file's markers and its first fault, each with the entry of the outermost zip or tar to look in, as in `it contains the marker "DOE^JANE" (entry "day1/a.nii.gz")`. Entries after a fault are still searched.

An input with any of these faults anywhere in it, other than being unsafe to unpack, gets a warning that it `couldn't be searched in full`. It's then never said to contain no marker, and a missing marker is only said not to have been found.

Nothing is unpacked to the disk.

## Limits
**Some of what a converter does isn't seen.**
- airlock isn't a sandbox. The converter has your rights, and what it writes to a fixed path elsewhere isn't seen.
- A temporary file that's gone by the end of the run isn't seen.
- A crash inside a shell's pipeline isn't seen if the shell exits with 0.

**Some markers are missed,** and a listed file is then released as having no marker.
- .lzma, raw zlib and NRRD with gzip aren't recognized as packed.
- Packed data is recognized only at the start of a file or an entry. So compression inside a PNG, a PDF or a DICOM file isn't opened, and nor is a self-extracting zip.
- Markers aren't found in base64, in pixels, or in other character sets, such as Latin-2.
- Other spellings are missed unless the policy lists them too. Examples are another mix of cases beyond ASCII (`Émile^Zoë` for the marker `ÉMILE^ZOË`), and an accent that's written as a character of its own.
- Other escapes are missed in the same way. They include `%5E`, JSON's `\/`, `\n` and `\u005e`, and JSON that escapes only some characters or escapes them twice.

**A few clean files are withheld.**
- Rarely, a streamed zip that's stored in another is called damaged.
- UTF-16 text is said to contain a marker if its bytes differ from the marker's only as ASCII case would, as those of `ふとう` do from `さとう`.
- A tar from Go is called unsafe to unpack if its top folder's name has no ASCII in it.
- Plain data that starts with a packed format's signature, such as a CSV that starts with `BZh1`, is taken for that format.

**Some checks have gaps.**
- If the size of a zip entry that isn't deflated is wrong, later entries may be taken for part of it. The file is withheld as damaged, but its line may miss their markers.
- Noticing a folder that was opened for just a moment relies on the disk to keep status change times.
- A change to a file after its inspection is noticed by its size, its time and its xxHash checksum, all of which a hostile program could match. The copy is still searched for markers.
- If a signal that airlock doesn't catch, such as SIGKILL, ends it, the converter is killed. But the converter's own children may run on, and a folder that it opened stays open.

**Some results are costly.**
- Paths over 4 KB are slow, in the input or the results. A tree with paths of 6 KB takes minutes.
- Searching a packed file takes a few MB of memory at any size, and about 30 bytes more for each entry of a zip.

## What's proved, and what's tested
A run inspects the working folder, decides whether to approve or withhold each name, and copies what's approved into the release. The proofs take the policy's rules, and what the inspection found, as given. Where they say that a link leads somewhere, that's worked out from its text. They stop at what the disk is asked to do.

### Proved of the decisions
- Every name that was found gets one decision, and each refusal has a reason.
- A file, a link or a copy is approved only if a rule lists it. A set-ID file, a pipe, a socket or a device is never approved.
- A file's mode is within every rule for each of its names. A copy's mode is within every rule for the link's name, and for each name that was found for its target.
- A file in which a marker or a packing fault was found is withheld under every name that was found for it. So is a link with a marker found in its target, and any name with one found in its path.
- A file that has more hard links than were found isn't opened, and is withheld.
- A link is approved as a link only if the policy keeps links, and it leads to an approved file whose mode is within every rule for the link's own name.
- A link is approved as a copy only if the policy copies links, and it leads to a regular file in out/. That file isn't set-ID, and wasn't found to have a marker in its contents, a packing fault, a writer or a hard link outside.
- A link with an absolute target is never approved as a link. It's copied only if the target starts with the working folder's path and `/out/`.
- A listed regular file is approved if it has none of those problems, and no marker in its path.
- A file that was recognized as packed is searched, and the markers and fault that the search returns are recorded for it. The search changes no file.

### Proved of the order of a run
- If a run has made and opened the `--into` folder, and then says that it couldn't be set up, it has taken the step that removes that folder. That step is never taken unless this run made the folder, or once the converter has started.
- Building the release begins only after the converter has been waited for and every exit that was collected was 0, and after that, the checks for opened folders, changed folders and files beside the working folder have passed.
- The release and the report are both made from the decisions on an inspection that came after the run.
- released/ gets its name only after filling it, syncing it and writing the report have succeeded. The step that opens the `--into` folder to other users waits for those too.

### Proved of what's done with the decisions
- Building the release opens only approved files and the targets of approved copies, and makes files and links only at approved paths. Each file is given a mode that was approved for it.
- No symbolic link is made if the policy copies them.
- The report has a line for every decision, except about the folders and unchanged inputs that were there before the converter ran. A line counts as withheld exactly when the decision was to withhold.

### Checked on every run
- private/ and the `--into` folder are closed to other users before the converter starts.
- private/ and the `--into` folder have no new access, owner or entries, and their status change times haven't moved.
- Each file, including a copied link's target, is scanned again as it's copied, and the copy of a packed one is searched at every level. One that has a marker or a fault by then, or another size, time or checksum, stops the whole release.

### Only tested
- Reading the policy and matching its patterns are only tested.
- So is the inspection: finding the names, finding the markers in files, paths and links' targets, recognizing packed data, reading all of it and finding its faults.
- For links, it's only tested that Linux would reach the same file, and so that no approved link climbs out of out/. So is finding the working folder's path.
- Approving good links, copies and folders is only tested, as is giving a file or a copy all of the mode that its rules allow.
- It's only tested that every process is waited for, that signals do what they should, and that the checks above notice what they should.
- What a failed setup removes is only tested, including a folder that was made but couldn't be synced or opened.
- What the disk does when it's asked is only tested. So are the target that's written into a kept link, the released folders and their modes, and that all that's approved arrives.
- The report's wording and printing, the warnings and the exit codes are only tested.

### Running the checks
`stet prove --thorough` checks the proofs, and `stet test --thorough --scripts` runs the tests. Each module's tests are beside it, and those of whole runs are in src/main.tests and src/runs/.
- The whole program runs on a simulated machine, on generated trees of files, hard links, symbolic links, pipes and modes. released/ and the report are compared with a plain model's (src/tree_model.tests).
- Nested archives are generated with Python's libraries, and their reports are compared with a plain model's. They're also cut and garbled, and zlib judges the damaged DEFLATE (test/archives.py).
- Each call to the disk in the setup and after the run is made to fail in turn, and the power is cut at each step of the release.
- The scripts in test/ try real processes, signals, ACLs, groups, link targets and their copies, Python's spellings of markers, gzip, zip and tar, the log, a full standard output and large results. Another user's access is judged from modes and ACLs, and is never tried.
