#!/bin/sh
# Tests the output and exit codes of the built program, $PROGRAM. It runs in an empty folder.
set -eu

# Runs a command, saves what it prints in the files out and err, and checks its exit code.
expect_exit() {
  expected_code=$1
  shift
  code=0
  "$@" > out 2> err || code=$?
  if [ "$code" != "$expected_code" ]; then
    echo "$*: expected exit code $expected_code, but got $code: $(cat err)"
    exit 1
  fi
}

expect_text() {
  grep -qF -- "$2" "$1" || { echo "expected '$2' in $1, but got: $(cat "$1")"; exit 1; }
}

printf 'box 506 0 506 638 {tint}\n' > layout
printf 'tint\n#ff8000\n' > riders
expect_exit 0 "$PROGRAM" layout riders --out new/cards
expect_text new/cards/ribbon.csv '0001,short,506,506,3542,299.9'

expect_exit 0 "$PROGRAM" layout riders --out dotted/.
cmp new/cards/ribbon.csv dotted/ribbon.csv

expect_exit 2 "$PROGRAM" layout riders --out .
expect_text err 'empty'

expect_exit 2 "$PROGRAM" missing riders --out other
expect_text err 'no such file or folder'

# The demo's first rider, with no name and then with no number.
demo=$(dirname "$0")/../demo
sed -n '1p; 2{h; s/^[^,]*//p; g; s/,[0-9]*,/, ,/p;}' "$demo/riders.csv" > gaps
expect_exit 1 "$PROGRAM" "$demo/pass.layout" gaps --pictures "$demo/pictures" --out none
expect_text err "'name' is required"
expect_text err "'number' is required"
expect_text out '0 cards'

expect_exit 0 "$PROGRAM" --help
expect_text out usage
