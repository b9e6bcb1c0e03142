#!/bin/sh
# Tests the output and exit codes of the built program, $PROGRAM. It runs in an empty folder.
set -eu

# Runs a command, saves what it prints in the files out and err, and checks its exit code.
expect_exit() {
  expected_code=$1
  shift
  code=0
  "$@" > out 2> err || code=$?
  if [ "$code" != "$expected_code" ]; then
    echo "$*: expected exit code $expected_code, but got $code: $(cat err)"
    exit 1
  fi
}

expect_text() {
  grep -qF -- "$2" "$1" || { echo "expected '$2' in $1, but got: $(cat "$1")"; exit 1; }
}

echo '"heart attack" NOT rats' > search.txt
echo '[{"name": "Bare"}]' > catalogs.json
expect_exit 0 "$PROGRAM" search.txt --catalogs catalogs.json
expect_text out '1. heart AND attack'

# README.md's example.
example=$(dirname "$0")/../example
set -- "$example/search.txt" --catalogs "$example/catalogs.json" --subjects "$example/subjects.txt"
expect_exit 0 "$PROGRAM" "$@"
expect_text out '2. "acetylsalicylic acid" AND low AND dose'
expect_text out 'All together      170   100     0      0'
expect_exit 0 "$PROGRAM" "$@" --abstracts "$example/abstracts.json" --list
expect_text out 'filtered out  2: Low-dose aspirin in an animal model.'

expect_exit 2 "$PROGRAM" missing --catalogs catalogs.json
expect_text err 'no such file or folder'

# A report that's cut short could lack a search, so that mustn't look like a success.
if [ -w /dev/full ]; then
  expect_exit 3 sh -c '"$PROGRAM" search.txt --catalogs catalogs.json > /dev/full'
  expect_text err 'the output is incomplete'
fi

expect_exit 0 "$PROGRAM" --help
expect_text out usage
