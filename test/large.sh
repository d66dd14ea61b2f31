#!/bin/sh
# Makes boards of a million tiles, and the longest and tallest boards. Each takes a second or two,
# so the time limit only catches work that grows much faster than the board.
set -eu

expect_hints() {
  least=$1
  shift
  timeout 40 "$PROGRAM" "$@" --seed 1 > page
  test "$(grep -c '\. So it points' page)" -ge "$least"
}

# Every tile but a cross gets a hint that settles it.
expect_hints 990000 --width 1000 --difficulty easy
expect_hints 990000 --width 1000 --difficulty hard
expect_hints 190000 --width 65000 --height 3 --difficulty hard
expect_hints 190000 --width 3 --height 65000 --difficulty hard
rm page
