#!/bin/sh
# Tests the output and exit codes of the built program, $PROGRAM. It runs in an empty folder.
set -eu

# Runs a command, saves what it prints in the files out and err, and checks its exit code.
expect_exit() {
  expected_code=$1
  shift
  code=0
  "$@" > out 2> err || code=$?
  if [ "$code" != "$expected_code" ]; then
    echo "$*: expected exit code $expected_code, but got $code: $(cat err)"
    exit 1
  fi
}

expect_text() {
  grep -qF -- "$2" "$1" || { echo "expected '$2' in $1, but got: $(cat "$1")"; exit 1; }
}

printf 'roots 8\n8 1: 0\nend\n' > in
expect_exit 0 "$PROGRAM" in
expect_text out 'in: 1 block'

expect_exit 1 "$PROGRAM" missing
expect_text err 'no such file or folder'

expect_exit 2 "$PROGRAM" --null nothing in
expect_text err 'must be a 32-bit number'

expect_exit 3 sh -c '"$PROGRAM" in > /dev/full'
expect_text err 'the report is incomplete'

# This report is too long for a pipe to hold.
{ printf 'roots\n8 1:'; seq -f ' %g' 20000 | tr -d '\n'; printf '\nend\n'; } > long
{ "$PROGRAM" long 2> err || echo $? > code; } | head -n 1 > out
expect_text code 141

expect_exit 0 "$PROGRAM" --help
expect_text out usage
