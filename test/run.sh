#!/bin/sh
# Tests the output and exit codes of the built program, $PROGRAM. It runs in an empty folder.
set -eu

# Runs a command, saves what it prints in the files out and err, and checks its exit code.
expect_exit() {
  expected_code=$1
  shift
  code=0
  "$@" > out 2> err || code=$?
  if [ "$code" != "$expected_code" ]; then
    echo "$*: expected exit code $expected_code, but got $code: $(cat err)"
    exit 1
  fi
}

expect_text() {
  grep -qF -- "$2" "$1" || { echo "expected '$2' in $1, but got: $(cat "$1")"; exit 1; }
}

expect_exit 0 "$PROGRAM" formula 'iron(III) sulfate'
expect_text out 'Fe2(SO4)3'

# An instructor starts from the built-in table, and adds to it.
"$PROGRAM" ions > table
echo 'MoO4 2- molybdate' >> table
expect_exit 0 "$PROGRAM" --ions table formula ammonium molybdate
expect_text out '(NH4)2MoO4'

expect_exit 2 "$PROGRAM" --ions missing ions
expect_text err 'no such file or folder'

expect_exit 0 "$PROGRAM" --help
expect_text out usage
