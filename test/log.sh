#!/bin/bash
# The log holds exactly what was printed, however it's written and however the run ends.
set -eu
. "$(dirname "$0")/common.sh"

# Compares the log with standard input.
expect_log() {
  cmp - run/private/converter.log || fail "the log is wrong after: $1"
}

ways=('cat' 'cat >&2' 'cat > /dev/stdout' 'cat > /dev/stderr' 'cat >> /dev/stderr'
  'cat 1<> /proc/self/fd/1' 'tee /dev/fd/2 > /dev/null')
for first in "${ways[@]}"; do
  for second in "${ways[@]}"; do
    expect_exit 0 sh -c "cat in/a.dcm | $first; echo done | $second"
    (cat scans/a.dcm; echo done) | expect_log "$first; $second"
    expect_text report 'warning: the converter printed the marker'
  done
done

# Far more than a pipe holds, from a converter that finishes, one that fails, and an orphan.
many='seq 300000 > /dev/stderr'
expect_exit 0 --timeout 60s sh -c "echo 0; $many"
seq 0 300000 | expect_log 'a finished run'
expect_exit 3 --timeout 60s sh -c "echo 0; $many; exit 1"
seq 0 300000 | expect_log 'a failed run'
expect_exit 0 --timeout 60s sh -c "echo 0; (sleep 0.2; $many) &"
seq 0 300000 | expect_log "an orphan's output"

# What it prints while it's being stopped is kept too, and printing doesn't put off the time limit.
expect_exit 3 --timeout 2s sh -c "trap '$many; exit' TERM; echo 0; sleep 60 & wait"
seq 0 300000 | expect_log 'a stopped run'
expect_exit 3 --timeout 100ms yes
expect_text errors 'time limit'

# A process that the converter didn't start may hold its output open, and isn't waited for.
rm -rf run
"$PROGRAM" --policy policy.json --input scans --into run --timeout 60s \
  sh -c 'echo $$ > tmp/pid; while [ -e tmp/pid ]; do sleep 0.05; done; echo done' > report 2> errors &
wrapper=$!
wait_until test -s run/private/work/tmp/pid
exec 3>> "/proc/$(cat run/private/work/tmp/pid)/fd/1"
rm run/private/work/tmp/pid
wait_until test -d run/released
wait "$wrapper"
echo done | expect_log 'a run whose output was held open'
