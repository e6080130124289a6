#!/bin/sh
# Holds a conversation with the built program, $PROGRAM. It runs in an empty folder.
set -eu

expect_line() {
  grep -qxF -- "$1" out || { echo "expected the line '$1', but got:"; cat out; exit 1; }
}

printf 'down she steals my apples\nup she is kind\n' | "$PROGRAM" > out
expect_line '  She steals my apples.'
expect_line '  she steals my apples.'
expect_line "  I'm sure that she is kind."
