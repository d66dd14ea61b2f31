#!/bin/sh
# Tests the output and exit codes of the built program, $PROGRAM. It runs in an empty folder.
set -eu

printf '###\n.#.\n' > tee
"$PROGRAM" --drawing tee --difficulty easy > out
grep -q '■' out

code=0
"$PROGRAM" --drawing missing 2> err || code=$?
test "$code" = 2
grep -q 'no such file or folder' err

# The pages can go in a folder outside the working one.
mkdir work pages
(cd work && "$PROGRAM" --drawing ../tee --difficulty easy --seed 1 --print ../pages/tee > out)
test "$(ls -A pages | wc -l)" = 2

# A folder in one page's place is named, and the other page stays.
for blocked in tee.svg tee-solution.svg; do
  cp -R pages blocked
  rm "blocked/$blocked"
  mkdir "blocked/$blocked"
  code=0
  "$PROGRAM" --width 4 --seed 2 --print blocked/tee > out 2> err || code=$?
  test "$code" = 3
  test ! -s out
  grep -q "blocked/$blocked" err
  rmdir "blocked/$blocked"
  test "$(diff -r pages blocked)" = "Only in pages: $blocked"
  rm -r blocked
done
