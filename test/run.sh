#!/bin/sh
# Runs the built program, $PROGRAM, on the sample files. It starts in an empty folder.
set -eu
project=$(dirname "$0")/..

# Runs the program, and checks that it succeeds and prints the given line.
expect_line() {
  line=$1
  shift
  "$PROGRAM" "$@" > out
  grep -qxF -- "$line" out || { echo "$*: expected '$line', but got: $(cat out)"; exit 1; }
}

expect_line '78 = 4 × 20 - 2' read "$project/systems/scores.txt" two less than four twenties
expect_line '└─ dozen = 12' draw "$project/systems/scores.txt" three dozen
