#!/bin/sh
# Tests the output and exit codes of the built program, $PROGRAM. It runs in an empty folder.
set -eu

# Runs a command, saves what it prints in the files out and err, and checks its exit code.
expect_exit() {
  expected_code=$1
  shift
  code=0
  "$@" > out 2> err || code=$?
  if [ "$code" != "$expected_code" ]; then
    echo "$*: expected exit code $expected_code, but got $code: $(cat err)"
    exit 1
  fi
}

expect_text() {
  grep -qF -- "$2" "$1" || { echo "expected '$2' in $1, but got: $(cat "$1")"; exit 1; }
}

sample=$(dirname "$0")/../ports/gannet-sound.json
cases=$(dirname "$0")/cases

expect_exit 0 "$PROGRAM" compare "$sample"
diff "$cases/gannet_sound_compare.txt" out

# The same seed repeats the result in a new process, and another seed gives other days.
mv out first
expect_exit 0 "$PROGRAM" compare "$sample" --seed 1
cmp first out
expect_exit 0 "$PROGRAM" compare "$sample" --seed 2
test "$(grep '^today' first)" != "$(grep '^today' out)"

expect_exit 0 "$PROGRAM" explain "$sample"
diff "$cases/gannet_sound_explain.txt" out

expect_exit 0 "$PROGRAM" replay "$sample"
expect_text out 'the worst of 500'
expect_text out 'THE QUEUE REACHES THE ROAD'

expect_exit 1 "$PROGRAM" compare missing
expect_text err 'no such file or folder'

expect_exit 3 sh -c '"$0" compare "$1" --days 1 > /dev/full' "$PROGRAM" "$sample"
expect_text err 'the output is incomplete'

expect_exit 0 "$PROGRAM" --help
expect_text out usage
