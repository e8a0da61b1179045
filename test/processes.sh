#!/bin/bash
# Crashes and background writers, with real processes. interrupts.py has the signals that are caught.
set -eu
. "$(dirname "$0")/common.sh"

set_policy "$jane" '{"pattern": "*.png", "mode": "0640"}'

is_gone() {
  ! grep -qs '^State:.[^Z]' "/proc/$1/status"
}

# Starts a run in the background, as $wrapper, and waits until its converter has written tmp/pid.
start_run() {
  rm -rf run
  "$PROGRAM" --policy policy.json --input scans --into run --timeout 60s sh -c "$1" > report 2> errors &
  wrapper=$!
  wait_until test -s run/private/work/tmp/pid
}

expect_crash() {
  message=$1
  shift
  expect_exit 3 "$@"
  expect_text errors "$message"
  expect_report < /dev/null
  expect_nothing_released
}

expect_crash 'exited with code 7' sh -c 'touch out/a.png; exit 7'
[ "$(stat -c %a run)" = 700 ] || fail "a crash left the --into folder open"
expect_crash 'killed by signal 11' sh -c 'touch out/a.png; kill -SEGV $$'
expect_crash "couldn't be started" ./missing
expect_crash 'time limit' --timeout 200ms sleep 60
expect_crash 'time limit' --timeout 200ms sh -c 'setsid sleep 60 &'

expect_crash 'left run/private/copy outside' cp in/a.dcm ../copy
expect_crash 'left run/copy outside' cp in/a.dcm ../../copy

# The private folder and the one above it are closed again, however the converter ends.
umask 022
for code in 0 1; do
  expect_crash 'opened the private folder' sh -c "touch out/a.png; chmod 755 ..; exit $code"
  [ "$(stat -c %a run/private)" = 700 ] || fail "the folder was left open"
  expect_crash 'opened the --into folder' sh -c "touch out/a.png; chmod 777 ../..; exit $code"
  [ "$(stat -c %a run)" = 700 ] || fail "the --into folder was left open"
done

# A folder that's open only for an instant is noticed, as is a file that's beside work/ for one.
expect_crash 'changed run/private,' sh -c 'touch out/a.png; chmod 755 ..; chmod 700 ..'
expect_crash 'changed run,' sh -c 'touch out/a.png; chmod 777 ../..; chmod 700 ../..'
expect_crash 'changed run,' sh -c 'touch out/a.png; cp in/a.dcm ../../copy; rm ../../copy'

# A daemon that writes only after the converter has gone is waited for, and its crash counts.
cat > daemon <<'END'
#!/bin/sh
touch out/a.png out/b.png
setsid sh -c "while kill -0 $$; do sleep 0.1; done; sleep 0.2; $1" &
END
chmod +x daemon
expect_exit 1 ./daemon 'cat in/a.dcm >> out/a.png'
expect_released 'b.png f 640'
expect_crash 'left running was killed by signal 11' ./daemon 'kill -SEGV $$'

# A helper's failure isn't seen if its parent waited for it, as a shell does for a pipeline.
expect_exit 0 sh -c '(exit 1) & wait $!; sh -c "echo half; kill -KILL \$\$" | cat > out/a.png'
expect_report <<'END'
released file   0600 "out/a.png": it's listed and has no marker, so it gets the policy's mode 0640
1 released, 0 repaired, 0 withheld
END

# If nobody waited for it, it's a crash, even though it ended before its parent.
expect_crash 'left running exited with code 1' sh -c 'echo x > out/a.png; (sleep 0.3; exit 1) & exec sleep 1'

# A relay of short-lived processes, each of which starts the next and exits.
cat > relay <<'END'
#!/bin/sh
if [ "$1" = 0 ]; then touch out/last.png; else "$0" $(($1 - 1)) & fi
END
chmod +x relay
expect_exit 0 ./relay 300
expect_released 'last.png f 640'

# Nothing outlives a crash.
expect_crash 'exited with code 1' sh -c 'setsid sleep 60 & echo $! > tmp/pid; exit 1'
is_gone "$(cat run/private/work/tmp/pid)" || fail "a process outlived the run"

# Killing the wrapper kills the converter too.
start_run 'touch out/a.png; echo $$ > tmp/pid; exec sleep 60'
kill -KILL "$wrapper"
code=0
wait "$wrapper" 2> /dev/null || code=$?
[ "$code" = 137 ] || fail "SIGKILL gave exit code $code"
wait_until is_gone "$(cat run/private/work/tmp/pid)"
expect_nothing_released

# A second run can't use the same folder, and a writer that the converter didn't start is noticed.
start_run 'touch out/a.png out/b.png; echo $$ > tmp/pid; while [ -e tmp/pid ]; do sleep 0.05; done'
code=0
"$PROGRAM" --policy policy.json --input scans --into run touch out/c.png 2> second || code=$?
[ "$code" = 2 ] || fail "a second run gave exit code $code"
exec 3>> run/private/work/out/a.png
rm run/private/work/tmp/pid
code=0
wait "$wrapper" || code=$?
exec 3>&-
[ "$code" = 1 ] || fail "an open file gave exit code $code"
expect_text report '"out/a.png": another process still has it open'
expect_released 'b.png f 640'

# Here bash makes cat a child of the wrapper, which mustn't wait for it.
rm -rf run
("$PROGRAM" --policy policy.json --input scans --into run --timeout 20s true > >(cat > report))
