# Turn the Wires Home

Makes rotating-wire puzzles. The reader turns square tiles until the supply (■) reaches every lamp
(○), with no loose ends and no loops. Each puzzle comes with hints that solve it without guessing.

    stet build -o tmp/wires
    tmp/wires --width 4 --height 3 --seed 2

```text
    A   B   C   D
  ·   · ╻ · ╻ · ╻ ·
1  ━○  ━┛  ━┻━  ○
  ·   · ╻ · ╻ ·   ·
2  ━┳━━━■━━━┻━  ┏━
  · ╹ ·   ·   · ╹ ·
3   ○━━━○  ━○  ━○
  ·   ·   ·   ·   ·

1. The tee at C1 has the border to its north. So it points east, south and west: ┳.
2. The lamp at D1 has a wire from C1 (hint 1). So it points west: ╸.
…
10. The supply at B2 needs a closer look. Pointing east would close a loop through B2, B1, C1 and C2. So it points north, south and west: ┫.
11. The tee at C2 has no wire from B2 (hint 10). So it points north, east and south: ┣.
…
```

| Option | What it chooses |
|-|-|
| `--outline NAME` | `rectangle` (the default), `oval`, `diamond`, `frame`, `house` or `bulb` |
| `--width N`, `--height N` | The size, which is 7 by 7 by default. The height follows the width. |
| `--drawing FILE` | An outline of your own, with `#` for a tile and `.` or a space for a gap |
| `--difficulty NAME` | `easy` only needs tiles to be fitted to their neighbors. `medium` (the default) also needs a loop to be ruled out, and `hard` needs a sealed group to be ruled out. |
| `--seed N` | Makes the same puzzle again, given the same outline and difficulty. Each page prints its seed. |
| `--hints N` | Prints only the first N hints |
| `--solution` | Prints the solution too |

    tmp/wires --outline bulb --width 11 --difficulty hard --hints 10 --solution
    printf '#####..\n#######\n#######\n..#####\n' > tmp/step.txt
    tmp/wires --drawing tmp/step.txt --difficulty easy

It exits with 1 if it finds no board of that difficulty, as on a tiny or narrow outline, with 2 for
a bad option or drawing, and with 3 if the output couldn't be written.

A magazine's board takes about 4 ms. These are for a square, written to a file with all its hints
and its solution, on one core:

| Side | Page | Easy | Medium | Hard |
|-|-|-|-|-|
| 1,000 | 160 MB | 0.2 s, 19 MB | 0.3 s, 26 MB | 0.3 s, 28 MB |
| 2,000 | 670 MB | 1.0 s, 65 MB | 1.1 s, 110 MB | 1.4 s, 120 MB |

A hard one of 5,000 by 5,000 takes 11 seconds and 700 MB.

## How it works
| In src/ | Job |
|-|-|
| outline, growth, tree | Grow a random wiring tree in the outline |
| word, word_set, planes | Keep each tile's possible turns in four bit planes, and fit 64 tiles of a row at once |
| groups, paths, trials, solver | Rule out loops and sealed groups when fitting gets stuck |
| climbs, swaps, repair, maker | Move wires where the solver is stuck, until it gets through at the right difficulty |
| blocks, lessons, sweep | Give the solver a head start on each repair pass over a large board, 512 tiles at once |
| hint, reasons, explain | Turn the solver's steps into hints |
| rules, distances, check_solution, check_hints, puzzle | State the rules, and check each puzzle before it's printed |
| sheet, wording, picture, page | Print the page, a part at a time |
| reference/ | The same maker without the tuning, which only the tests use |

## What's proved and what's tested
These rules are checked on every run, before anything is printed, and the check is proved to pass
only a puzzle that keeps them:
- The board has exactly one solution, counting turns that look the same as one.
- That solution has no loose ends or loops, and no lamp is cut off from the supply.
- Each hint follows from the tiles and the earlier hints, by applying the rules only to the tiles
  that it names and their edges. All the hints together leave just the solution.

The rest is only tested:
- That the maker finds a puzzle that passes the check. It would stop with a panic if one didn't.
- That a board fills its outline, is exactly as hard as was asked, and comes again from its seed.
  The solver is compared with a plain one, and small boards' solutions are counted by brute force.
- That the pictures and the English say what was checked. test/read_page.py reads printed pages,
  and verifies each sentence.
- That a seed gives the same page as in the untuned maker, byte for byte.
