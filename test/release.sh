#!/bin/sh
# Runs real converters that finish, and checks what's released.
set -eu
. "$(dirname "$0")/common.sh"

# A tidy converter, named by a relative path, under a caller's open mask.
umask 0
printf '#!/bin/sh\ncut -d" " -f2 "$1" > "$2"\n' > convert
chmod +x convert
expect_exit 0 ./convert in/a.dcm out/a.png
expect_released 'a.png f 644'
expect_text run/released/a.png pixels
expect_text report '1 released, 0 repaired, 0 withheld'

# Its temporary files and what it prints stay private.
expect_exit 1 sh -c 'cat in/a.dcm | tee "$(mktemp)" ~/history; umask; stat -c "folder %a" ..'
expect_released
expect_text report 'withheld file   0600 "tmp/tmp.'
expect_text report 'withheld file   0600 "home/history": it contains the marker "DOE^JANE"'
expect_text report 'warning: the converter printed the marker'
expect_text run/private/converter.log 0077
expect_text run/private/converter.log 'folder 700'
[ "$(stat -c %a run/private/converter.log)" = 600 ] || fail "the log isn't private"

# A script's `> /dev/stderr` doesn't wipe out what it printed earlier.
expect_exit 0 sh -c 'cat in/a.dcm; echo done > /dev/stderr'
expect_text run/private/converter.log 'name=DOE^JANE'
expect_text report 'warning: the converter printed the marker'

# It gets no standard input, core dumps or XDG_ variables.
export XDG_CACHE_HOME="$PWD/cache"
expect_exit 0 sh -ec '[ -z "$(cat)" ]; [ "$(ulimit -Hc)" = 0 ]; [ -z "${XDG_CACHE_HOME:-}" ]' < policy.json

# An input with no marker is warned of, which doesn't change the exit code.
echo pixels > plain.dcm
expect_exit 0 --input plain.dcm true
expect_text report 'warning: "in/plain.dcm" contains no marker'
expect_text report 'warning: no input contains the marker "DOE^JANE"'

# Harmless modes are repaired, and the rest are withheld.
expect_exit 1 sh -ec 'cd out; mkdir -m 1777 d; touch d/open.csv locked.png setuid.png; mkfifo pipe.png
  chmod 777 d/open.csv; chmod 0 locked.png; chmod 4600 setuid.png'
expect_released 'd d 755' 'd/open.csv f 640' 'locked.png f 644'
expect_text report '1 released, 2 repaired, 2 withheld'

# Hard links: to a marker, between two rules, and to a file outside.
echo secret > outside
expect_exit 1 sh -ec 'cd out; ln ../in/a.dcm a.png; ln a.png b.csv
  touch c.png; ln c.png d.csv; ln "$0" e.png' "$PWD/outside"
expect_released 'c.png f 640' 'd.csv f 640'
expect_text report '"out/e.png": it has a hard link outside'

# Symbolic links. Following the one to the pipe would hang.
mkfifo trap
expect_exit 1 sh -ec 'cd out; touch a.png; ln -s ./a.png good.png; ln -s "$0/trap" trap.png
  ln -s "$0" folder.png; ln -s ../in/a.dcm input.png; ln -s folder.png/outside through.png' "$PWD"
expect_released 'a.png f 644' 'good.png l 777'
expect_text report '2 released, 0 repaired, 4 withheld'

# A slash after a file's name makes a broken link.
expect_exit 1 sh -ec 'cd out; touch a.png; ln -s a.png/ broken.png'
expect_released 'a.png f 644'

# An input is overwritten in place, and its time is put back.
expect_exit 1 sh -ec 'touch -r in/a.dcm tmp/time; printf P | dd of=in/a.dcm bs=1 seek=14 conv=notrunc
  touch -r tmp/time in/a.dcm; rm tmp/time'
expect_text report 'withheld file   0600 "in/a.dcm"'

# out/ itself is replaced by a link.
mkdir elsewhere
touch elsewhere/a.png
expect_exit 1 sh -ec 'rmdir out; ln -s "$0" out' "$PWD/elsewhere"
expect_released

# Nothing is released without its report.
rm -rf run
code=0
"$PROGRAM" --policy policy.json --input scans --into run touch out/a.png > /dev/full 2> errors || code=$?
[ "$code" = 4 ] || fail "a full disk gave exit code $code"
expect_text errors "nothing was released: the report couldn't be written"
expect_nothing_released

# Names that aren't UTF-8, or that have control characters.
expect_exit 0 sh -ec 'cd out; name=$(printf "a\377\n\033.png"); touch "$name"; ln -s "$name" b.png'
[ -f "run/released/$(printf 'a\377\n\033.png')" ] && [ -f run/released/b.png ] || fail "a name changed"
[ "$(wc -l < report)" = 4 ] || fail "a name broke its line"
expect_exit 0 touch "$(printf 'out/a\377\302\233\342\200\256.png')"
if LC_ALL=C grep -q '[^ -~]' report; then fail "a name can control the terminal"; fi

# A mistake in the command line runs nothing.
expect_exit 2 --input missing true
expect_exit 2 --policy scans/a.dcm true
expect_exit 2 --into scans/run true
expect_exit 2 --into elsewhere true
[ ! -e scans/run ] && [ -e elsewhere/a.png ] || fail "a refused run changed something"

# The whole report on a converter that's careless in many ways at once.
set_policy "$jane" '{"pattern": "*.png", "mode": "0644"}, {"pattern": "*.csv", "mode": "0660"}' \
  '"folder_mode": "0750"'
set_input 'echo DOE^JANE pixels > scan.dcm'
expect_exit 1 sh -c 'cd out; mkdir -m 777 d; echo x > d/a.png; ln d/a.png d/b.csv
  echo x > locked.png; chmod 0 locked.png; echo x > tool.png; chmod 4700 tool.png; mkfifo pipe.png
  echo more >> ../in/scan.dcm; echo x > late.png; setsid sh -c "sleep 0.3; cat ../in/scan.dcm >> late.png" &'
expect_report <<'END'
withheld file   0600 "in/scan.dcm": it contains the marker "DOE^JANE"; it isn't in out/
repaired folder 0777 "out/d": it holds released results, but its mode was too broad, and is now 0750
released file   0600 "out/d/a.png": it's listed and has no marker, so it gets the policy's mode 0640
released file   0600 "out/d/b.csv" (hard link to "out/d/a.png"): it's listed and has no marker, so it gets the policy's mode 0640
withheld file   0600 "out/late.png": it contains the marker "DOE^JANE"
released file   0000 "out/locked.png": it's listed and has no marker, so it gets the policy's mode 0644
withheld pipe   0600 "out/pipe.png": a pipe is never released
withheld file   4700 "out/tool.png": it's set-user-ID or set-group-ID
3 released, 1 repaired, 4 withheld
END
