# Helpers for the scripts in this folder, which each start in an empty folder.

jane='"DOE^JANE"'

# set_policy MARKERS RULES [FIELD] takes the items of the two lists, and any other field, in JSON.
set_policy() {
  printf '{"markers": [%s], "release": [%s]%s}\n' "$1" "$2" "${3:+, $3}" > policy.json
}

# set_input COMMANDS replaces the input with what these make in an empty folder.
set_input() {
  rm -rf scans
  mkdir scans
  (cd scans && sh -ec "$1")
}

set_policy "$jane" '{"pattern": "*.png", "mode": "0644"}, {"pattern": "*.csv", "mode": "0640"}' \
  '"folder_mode": "0755"'
set_input 'echo name=DOE^JANE pixels > a.dcm'

fail() {
  echo "$1"
  head -n 50 report errors
  exit 1
}

wait_until() {
  for _ in $(seq 600); do
    if "$@"; then return; fi
    sleep 0.05
  done
  fail "gave up waiting for: $*"
}

# expect_exit CODE ARGUMENT... runs the program into a new run/.
expect_exit() {
  expected=$1
  shift
  rm -rf run
  code=0
  "$PROGRAM" --policy policy.json --input scans --into run "$@" > report 2> errors || code=$?
  [ "$code" = "$expected" ] || fail "$*: expected exit code $expected, but got $code"
}

expect_text() {
  grep -qF -- "$2" "$1" || fail "expected '$2' in $1"
}

expect_report() {
  diff - report || fail "the report differs"
}

# Compares the whole release with its arguments, each of which is "PATH KIND MODE".
expect_released() {
  actual=$(find run/released -mindepth 1 -printf '%P %y %m\n' | LC_ALL=C sort)
  [ -d run/released ] && [ "$actual" = "$(printf '%s\n' "$@")" ] || fail "released: $actual"
}

expect_nothing_released() {
  [ ! -e run/released ] || fail "something was released"
}
