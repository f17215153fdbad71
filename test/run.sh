#!/bin/sh
# Tests the output and exit codes of the built program, $PROGRAM. It runs in an empty folder.
set -eu

# Runs a command, saves what it prints in the files out and err, and checks its exit code.
expect_exit() {
  expected_code=$1
  shift
  code=0
  "$@" > out 2> err || code=$?
  if [ "$code" != "$expected_code" ]; then
    echo "$*: expected exit code $expected_code, but got $code: $(cat err)"
    exit 1
  fi
}

expect_text() {
  grep -qF -- "$2" "$1" || { echo "expected '$2' in $1, but got: $(cat "$1")"; exit 1; }
}

printf 'fail 0\nbeam 30\n' > in
expect_exit 0 "$PROGRAM" --elements 4 --sidelobe -20 < in
expect_text out '{"type":"ack","line":1,"failed":[0]}'
expect_text out '"weights":[0,0.'

expect_exit 1 "$PROGRAM" --elements 2 <<END
fail 0 1
beam 0
END
expect_text out no_live_elements

expect_exit 2 "$PROGRAM" --elements 4 < .
expect_exit 3 sh -c '"$PROGRAM" --elements 4 < in > /dev/full'
expect_text err 'replies were lost'

expect_exit 0 "$PROGRAM" --help
expect_text out usage
expect_text out '--range DB'
