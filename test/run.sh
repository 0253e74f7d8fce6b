#!/bin/sh
# Tests the output and exit codes of the built program, $PROGRAM. It runs in an empty folder.
set -eu

# Runs a command, saves what it prints in the files out and err, and checks its exit code.
expect_exit() {
  expected_code=$1
  shift
  code=0
  "$@" > out 2> err || code=$?
  if [ "$code" != "$expected_code" ]; then
    echo "$*: expected exit code $expected_code, but got $code: $(cat err)"
    exit 1
  fi
}

expect_text() {
  grep -qF -- "$2" "$1" || { echo "expected '$2' in $1, but got: $(cat "$1")"; exit 1; }
}

printf 'material ply 18.2\npanel side ply x 0.. y 0..300 z 0..700\n' > side.joinery
expect_exit 0 "$PROGRAM" side.joinery
expect_text out '700 long (grain) x 300 wide x 18.2 thick'

echo 'let side = 2' >> side.joinery
expect_exit 1 "$PROGRAM" - < side.joinery
expect_text err 'stdin:3: `side` is already defined'
test ! -s out

expect_exit 2 "$PROGRAM" missing
expect_text err 'no such file or folder'

expect_exit 0 "$PROGRAM" --help
expect_text out usage

printf 'material ply 18\npanel a ply x 0.. y 0..30 z 0..70\npanel b ply x a.. y 0..70 z 0..30\n' > pair.joinery
expect_exit 0 "$PROGRAM" --batch pair.joinery
expect_text out '== a, b =='
expect_exit 0 "$PROGRAM" pair.joinery --batch
expect_text out 'Make 2, as described for a.'
