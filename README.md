# airlock

Runs a converter in a closed folder, and inspects the modes, links and contents of everything it made before releasing any of it. It's for testing a third party's converter, on Linux, with made-up data that contains marker strings.

It isn't a sandbox: the converter has your rights, and what it writes to a fixed path elsewhere isn't seen. Markers inside compressed or encoded data aren't found.

## Running it
`stet build` writes the program to tmp/main. Put that on your PATH as `airlock`.

    airlock --policy FILE --input PATH --into FOLDER [--timeout TIME] CONVERTER [ARGUMENT...]

The converter starts with a umask of 077, in a folder where `in/` has a copy of the input and `out/` is for its results. Its TMPDIR and HOME are in there too. Here's a careless one:

```sh
echo 'DOE^JANE pixels' > scan.dcm
cat > policy.json <<'END'
{
  "markers": ["DOE^JANE"],
  "release": [{"pattern": "*.png", "mode": "0640"}],
  "folder_mode": "0750"
}
END
airlock --policy policy.json --input scan.dcm --into run sh -c '
  cut -d" " -f2 in/scan.dcm > out/scan.png; chmod 666 out/scan.png
  cp in/scan.dcm tmp/copy; chmod 644 tmp/copy; ln tmp/copy out/preview.png
  ln -s /etc/passwd out/users.png'
```
```text
withheld file   0644 "out/preview.png" (hard link to "tmp/copy"): it contains the marker "DOE^JANE"
repaired file   0666 "out/scan.png": it's listed and has no marker, but its mode was too broad, and is now 0640
withheld link   0777 "out/users.png": it leads outside out/
withheld file   0644 "tmp/copy": it contains the marker "DOE^JANE"; it isn't in out/
0 released, 1 repaired, 3 withheld
```
What was released or repaired is now in run/released/. Everything that the converter made, and what it printed (converter.log), stays in run/private/, which only you can enter. Delete that when you've finished with it. Each run needs a new `--into` folder.

| Exit code | Meaning |
|-|-|
| 0 | Nothing was withheld. |
| 1 | Something was withheld, and the rest was released. |
| 2 | The run couldn't be set up, so the converter wasn't started. |
| 3 | The converter didn't start, failed, timed out, opened or changed private/ or the `--into` folder, even for a moment, or wrote beside its working folder. Nothing was released. |
| 4 | Inspecting, writing the report or releasing failed. Nothing was released, whatever the report says, unless the message says that the release may not have been saved. |

A signal, a panic (101) or a lack of memory (102) ends it with another code. released/ is then whole or absent.

## The policy
- `markers` are the strings that nothing released may have in its contents, its path or its link's target. They're matched as UTF-8 and UTF-16, ignoring ASCII case.
- `release` lists what may be released from out/, and the mode that it gets. A pattern with no slash matches a name at any depth, `./a.png` matches only at the top, and `staff/**` matches all of a folder. Where several rules apply, even through different hard links, a file gets only the permissions that they all give.
- `folder_mode` is the mode of released folders. It's 0700 by default.

## What's proved, and what's tested
Proved of the decisions, whatever the inspection finds:
- A file is approved only if a rule lists it, with a mode that's within every rule for each of its names. A set-ID file, a pipe, a socket or a device is never approved.
- A file in which a marker was found is withheld under every name that was found for it.
- A file that has more hard links than were found isn't opened, and is withheld.
- A symbolic link is approved only if its target is relative and, as it's written in the release, doesn't climb above the top.
- Every name that was found gets one decision, and each refusal has a reason. A listed file with none of the faults is approved.

It's also proved that releasing begins only after the converter has been waited for and every exit that was collected was 0, and that released/ gets its name only after it has been filled and synced.

Only tested: finding the names and the markers, reading the policy, that a released link leads to a released file, that every process is waited for, keeping the folder closed, carrying out the decisions on disk (also under power cuts and disk failures), and the report.

Checked on every run: private/ is still closed when the converter ends, and each file is scanned again as it's copied. A file that has changed by then stops the whole release.
