#!/bin/sh
# Tests the output and exit codes of the built program, $PROGRAM. It runs in an empty folder.
set -eu

printf '###\n.#.\n' > tee
"$PROGRAM" --drawing tee --difficulty easy > out
grep -q '■' out

code=0
"$PROGRAM" --drawing missing 2> err || code=$?
test "$code" = 2
grep -q 'no such file or folder' err

# The pages can go in a folder outside the working one.
mkdir work pages
(cd work && "$PROGRAM" --drawing ../tee --difficulty easy --seed 1 --print ../pages/tee > out)
test "$(ls -A pages | wc -l)" = 2
