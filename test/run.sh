#!/bin/sh
# Tests the output and exit codes of the built program, $PROGRAM. It runs in an empty folder.
set -eu

# Runs a command, saves what it prints in the files out and err, and checks its exit code.
expect_exit() {
  expected_code=$1
  shift
  code=0
  "$@" > out 2> err || code=$?
  if [ "$code" != "$expected_code" ]; then
    echo "$*: expected exit code $expected_code, but got $code: $(cat err)"
    exit 1
  fi
}

expect_text() {
  grep -qF -- "$2" "$1" || { echo "expected '$2' in $1, but got: $(cat "$1")"; exit 1; }
}

printf 'frequency_mhz,intensity\n89991,1\n99990,1\n109989,1\n115000,1\n' > peaks
printf 'molecule,frequency_mhz,strength\nA,90000,1\nA,100000,1\nA,110000,1\n' > catalog
printf 'low_mhz,high_mhz,noise\n80000,120000,0.05\n' > bands
expect_exit 0 "$PROGRAM" peaks catalog bands
expect_text out 'A         accepted  29.979'
expect_text out '115000.000000'

expect_exit 1 "$PROGRAM" bands catalog peaks
expect_text err 'no column named frequency_mhz'

expect_exit 2 "$PROGRAM" missing catalog bands
expect_text err 'no such file or folder'

expect_exit 0 "$PROGRAM" --help
expect_text out usage
