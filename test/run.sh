#!/bin/sh
# Tests the output and exit codes of the built program, $PROGRAM. It runs in an empty folder.
set -eu

# Runs a command, saves what it prints in the files out and err, and checks its exit code.
expect_exit() {
  expected_code=$1
  shift
  code=0
  "$@" > out 2> err || code=$?
  if [ "$code" != "$expected_code" ]; then
    echo "$*: expected exit code $expected_code, but got $code: $(cat err)"
    exit 1
  fi
}

expect_text() {
  grep -qF -- "$2" "$1" || { echo "expected '$2' in $1, but got: $(cat "$1")"; exit 1; }
}

printf '0 0 5\n10 0 5\n10 10 5\n0 10 5\n' > level
printf '0 0 0\n10 0 10\n10 10 10\n0 10 0\n' > ramp
printf '0 0\n10 0\n10 4\n5 4\n5 10\n0 10\n' > ell
printf '0 0\n12 0\n0 10\n' > wide

expect_exit 0 "$PROGRAM" level ramp ell
expect_text out 'Cut   125.000 cubic units'
expect_text out 'Fill   50.000 cubic units'

expect_exit 1 "$PROGRAM" level ramp wide
expect_text err "wide:2: the corner at (12, 0) isn't covered by level"
test ! -s out

expect_exit 2 "$PROGRAM" level missing ell
expect_text err 'no such file or folder'

if [ -c /dev/full ]; then
  expect_exit 3 sh -c '"$PROGRAM" level ramp ell > /dev/full'
  expect_text err 'the report was lost'
fi
