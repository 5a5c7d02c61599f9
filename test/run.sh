#!/bin/sh
# Tests the output and exit codes of the built program, $PROGRAM. It runs in an empty folder.
set -eu

# Runs a command, saves what it prints in the files out and err, and checks its exit code.
expect_exit() {
  expected_code=$1
  shift
  code=0
  "$@" > out 2> err || code=$?
  if [ "$code" != "$expected_code" ]; then
    echo "$*: expected exit code $expected_code, but got $code: $(cat err)"
    exit 1
  fi
}

expect_text() {
  grep -qF -- "$2" "$1" || { echo "expected '$2' in $1, but got: $(cat "$1")"; exit 1; }
}

printf 'name,latitude,longitude,capacity,bikes\nA,0,0,9,1\nB,0,0,9,offline\n' > stations
echo 'trigger low at every station when bikes < 2' > triggers
printf 'fired      low  A\nuncertain  low  B  depends on offline "B"\n' > expected
expect_exit 0 "$PROGRAM" triggers stations
diff expected out

expect_exit 1 "$PROGRAM" stations triggers
expect_text err 'triggers:1: the header has no `name` column'

expect_exit 2 "$PROGRAM" missing stations
expect_text err 'no such file or folder'

if [ -e /dev/full ]; then
  expect_exit 3 sh -c '"$PROGRAM" triggers stations > /dev/full'
fi

expect_exit 0 "$PROGRAM" --help
expect_text out usage
