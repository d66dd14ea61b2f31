#!/bin/sh
# Makes boards of millions of tiles, and the longest and tallest boards. Each takes about a second
# or less, so the time limit only catches work that grows much faster than the board.
#
# The maker in src/reference is too slow to test at these sizes, so the checksums are of the pages
# that it printed.
set -eu

expect_page() {
  least=$1
  checksum=$2
  shift 2
  timeout 40 "$PROGRAM" "$@" --seed 1 --solution > page
  test "$(grep -c '\. So it points' page)" -ge "$least"
  test "$(cksum < page)" = "$checksum"
}

# Every tile but a cross gets a hint that settles it.
expect_page 990000 "3720580402 156193310" --width 1000 --difficulty easy
expect_page 990000 "4061866984 162811109" --width 1000 --difficulty hard
expect_page 775000 "429113821 127868163" --width 1000 --outline oval --difficulty medium
expect_page 3100000 "3815907887 533593672" --width 2000 --outline oval --difficulty hard
expect_page 190000 "2204877451 28197621" --width 65000 --height 3 --difficulty hard
expect_page 190000 "268187356 29176354" --width 3 --height 65000 --difficulty hard

# The key hints end just as the whole list's hints about loops and sealed groups do.
expect_key_hints() {
  timeout 40 "$PROGRAM" "$@" --seed 1 > page
  grep -F ' would ' page | sed 's/.* Pointing //' > expected
  timeout 40 "$PROGRAM" "$@" --seed 1 --key-hints > page
  grep -F '. Fitting leaves ' page | sed 's/.* Pointing //' > found
  test -s found
  cmp expected found
}

expect_key_hints --width 2000 --outline oval --difficulty hard
expect_key_hints --width 1000 --difficulty medium
expect_key_hints --width 65000 --height 3 --difficulty hard
expect_key_hints --width 3 --height 65000 --difficulty hard

# A long list of given tiles adds its line, and changes neither the hints nor the solution.
"$PROGRAM" --width 3 --height 65000 --difficulty hard --seed 1 --solution > page
sed -n '/^Hints$/,$p' page > expected
given=$(seq -s , -f 'c%g' 65000 -4 1)
timeout 40 "$PROGRAM" --width 3 --height 65000 --difficulty hard --seed 1 --solution \
  --given "$given" > page
test "$(sed -n 4p page)" \
  = "Already turned the right way: $(seq -s ', ' -f 'C%g' 4 4 64996) and C65000."
sed -n '/^Hints$/,$p' page | cmp - expected

# A column of given tiles makes some key hints needless, and leaves the rest in order.
trials() {
  timeout 40 "$PROGRAM" --width 1000 --difficulty hard --seed 1 --key-hints "$@" > page
  sed -n 's/.* at \([A-Z0-9]*\) as .* Pointing \(.*\) So it .*/\1 \2/p' page
}

trials > expected
trials --given "$(seq -s , -f 'M%g' 1000)" > found
test -s found
test "$(wc -l < found)" -lt "$(wc -l < expected)"
test "$(diff expected found | grep -c '^>')" = 0
rm page
