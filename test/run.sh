#!/bin/sh
# Tests the output and exit codes of the built program, $PROGRAM. It runs in an empty folder.
set -eu

# Runs a command, saves what it prints in the files out and err, and checks its exit code.
expect_exit() {
  expected_code=$1
  shift
  code=0
  "$@" > out 2> err || code=$?
  if [ "$code" != "$expected_code" ]; then
    echo "$*: expected exit code $expected_code, but got $code: $(cat err)"
    exit 1
  fi
}

expect_text() {
  grep -qF -- "$2" "$1" || { echo "expected '$2' in $1, but got: $(cat "$1")"; exit 1; }
}

examples=$(dirname "$0")/../examples
cp "$examples"/hills.asc "$examples"/original.json "$examples"/revised.json .

expect_exit 1 "$PROGRAM" hills.asc original.json revised.json
expect_text out 'original.json       371 m    62.2%  33.4%  approved     FAIL     16 of 1,028'
expect_text out 'revised.json        371 m    72.7%  52.0%  approved     pass     0 of 1,028'
expect_text out 'Gap A: 9 cells, down to 1 photograph at east 431575, north 5210875, height 680 m'
expect_text out 'to the west: L2-05, whose frame is 40.8 m short'
expect_text out 'to the east: L2-03, whose frame is 50.8 m short'

expect_exit 0 "$PROGRAM" hills.asc revised.json

expect_exit 1 "$PROGRAM" hills.asc original.json --repair repaired.json
expect_text out 'Climb 0 m and add 2 photographs.'
expect_text out 'Wrote repaired.json.'
expect_exit 0 "$PROGRAM" hills.asc repaired.json

mkdir folder
ln -s nowhere.json broken.json
for taken in revised.json folder broken.json; do
  expect_exit 2 "$PROGRAM" hills.asc original.json --repair $taken
  expect_text err "$taken: exists already"
  [ ! -s out ]
done
cmp revised.json "$examples"/revised.json
[ ! -e nowhere.json ]

expect_exit 3 "$PROGRAM" hills.asc original.json --repair original.json/repaired.json
expect_text err "the repair couldn't be written"

expect_exit 2 "$PROGRAM" missing.asc plan.json
expect_text err 'no such file or folder'

expect_exit 0 "$PROGRAM" --help
expect_text out usage
expect_text out whole-meters
