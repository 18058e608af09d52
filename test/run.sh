#!/bin/sh
# Runs the built program, $PROGRAM, on the sample files. It starts in an empty folder.
set -eu
project=$(dirname "$0")/..

# Runs the program, and checks that it succeeds and prints the given line.
expect_line() {
  line=$1
  shift
  "$PROGRAM" "$@" > out
  grep -qxF -- "$line" out || { echo "$*: expected '$line', but got: $(cat out)"; exit 1; }
}

expect_line '78 = 4 × 20 - 2' read "$project/systems/scores.txt" two less than four twenties
expect_line '└─ dozen = 12' draw "$project/systems/scores.txt" three dozen
expect_line 'duodeoctoginta' say "$project/systems/latin.txt" 78
expect_line '  fifty' convert "$project/systems/danish.txt" "$project/systems/english.txt" halvtreds
expect_line 'Accepted: mark = 160' test "$project/systems/sterling.txt" "$project/texts/rents.txt"
expect_line 'Accepted: mark = 160' test "$project/systems/sterling.txt" "$project/texts/manor.txt"
