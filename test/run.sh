#!/bin/sh
# Runs the built program, $PROGRAM, with its Python. It starts in an empty folder.
set -eu
table="$(dirname "$0")/../tables/nepali.txt"

# Runs the program, saves what it prints in the files out and err, and checks its exit code.
expect_exit() {
  expected_code=$1
  shift
  code=0
  "$PROGRAM" "$@" > out 2> err || code=$?
  if [ "$code" != "$expected_code" ]; then
    echo "$*: expected exit code $expected_code, but got $code: $(cat err)"
    exit 1
  fi
}

expect_text() {
  grep -qF -- "$2" "$1" || { echo "expected '$2' in $1, but got: $(cat "$1")"; exit 1; }
}

echo 'नेपाल' | expect_exit 0 --table "$table"
expect_text out '⠝⠑⠏⠜⠇'

printf 'मेरो\nनयाँ कििताब\n' > manuscript
expect_exit 1 --table "$table" manuscript
expect_text out 'line 2, word 2 (page 1, row 2): doubled vowel sign'

expect_exit 2 --table "$table" missing
expect_text err 'no such file or folder'

# A fault list that can't be written is lost output, and the pages are still printed.
if [ -w /dev/full ]; then
  code=0
  "$PROGRAM" --table "$table" --braille-only manuscript > out 2> /dev/full || code=$?
  [ "$code" = 3 ] || { echo "expected exit code 3 for a lost fault list, but got $code"; exit 1; }
  expect_text out '⠅⠊⠊⠞⠜⠃'
fi
