#!/bin/sh
# Plays the built program, $PROGRAM.
set -eu

echo 'Two geese.' | "$PROGRAM" > out
grep -q 'Two geese' out
