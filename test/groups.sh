#!/bin/sh
# Runs in a team's folder, whose set-group-ID bit gives its group to all that's made in it.
set -eu
. "$(dirname "$0")/common.sh"

mkdir team
for group in $(id -G) 1234; do
  if [ "$group" != "$(id -g)" ] && chgrp "$group" team 2> /dev/null; then break; fi
done
if [ "$(stat -c %g team)" = "$(id -g)" ]; then
  echo "this user has only one group" > "$SKIP_FILE"
  exit 0
fi
chmod 2775 team

expect_exit 0 --into team/run touch out/a.csv
[ "$(stat -c %g team/run/released/a.csv)" = "$group" ] || fail "the wrong group can read a.csv"
