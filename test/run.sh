#!/bin/sh
# Tests the exit codes of the built program, $PROGRAM.
set -eu

expect_exit() {
  expected=$1
  shift
  code=0
  "$PROGRAM" "$@" > out 2> err || code=$?
  [ "$code" = "$expected" ] || { echo "$*: expected exit code $expected, but got $code"; exit 1; }
}

expect_exit 0 10/242
grep -qF 5/121 out

expect_exit 2 1/0
grep -qF "can't be zero" err

if [ -e /dev/full ]; then
  code=0
  "$PROGRAM" 5/121 > /dev/full 2> err || code=$?
  [ "$code" = 101 ] || { echo "lost output: expected exit code 101, but got $code"; exit 1; }
fi

expect_exit 0 --help
grep -qF usage out
