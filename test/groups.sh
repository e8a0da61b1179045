#!/bin/sh
# Runs in a team's folder, whose set-group-ID bit gives its group to all that's made in it.
set -eu
. "$(dirname "$0")/common.sh"

mkdir team
for group in $(id -G) 1234; do
  if [ "$group" != "$(id -g)" ] && chgrp "$group" team 2> /dev/null; then break; fi
done
if [ "$(stat -c %g team)" = "$(id -g)" ]; then
  echo "this user has only one group" > "$SKIP_FILE"
  exit 0
fi
chmod 2775 team

expect_exit 0 --into team/run touch out/a.csv
[ "$(stat -c %g team/run/released/a.csv)" = "$group" ] || fail "the wrong group can read a.csv"

# That bit isn't the converter's doing, so it's not a mode to repair.
expect_exit 0 --into team/tidy sh -c 'mkdir out/d; touch out/d/a.png'
expect_text report '2 released, 0 repaired'

# Wherever the run is, the report is the same, and all of the release has the policy's modes and the
# group that a new file there gets.
converter='mkdir new in/new tmp/new home/new; cd out; mkdir -p d/e; chmod g+s d/e
  touch a.csv d/e/b.png; ln a.csv d/c.csv; ln -s ../a.csv d/link.csv'
expect_exit 1 sh -ec "$converter"
mv report usual
for mode in 0755 2775 3777; do
  for mask in 002 077; do
    rm -rf team/*
    chmod "0$mode" team  # With five digits, chmod clears a folder's set-group-ID bit too.
    umask "$mask"
    touch team/new
    expect_exit 1 --into team/run sh -ec "$converter"
    cmp report usual || fail "in a folder of mode $mode, the report is different"
    others=$(find team/run/released ! -gid "$(stat -c %g team/new)")
    [ -z "$others" ] || fail "in a folder of mode $mode, these have another group: $others"

    mv team/run run
    [ "$(stat -c %a run/released)" = 755 ] || fail "released/ has the wrong mode"
    expect_released 'a.csv f 640' 'd d 755' 'd/c.csv f 640' 'd/e d 755' 'd/e/b.png f 644' 'd/link.csv l 777'
  done
done
