# Turn the Wires Home

This command makes rotating-wire puzzles for a magazine. The reader turns square tiles until the
supply (■) reaches every lamp (○), with no loose ends and no loops. You choose the board's outline
and its difficulty, and you get a puzzle that has one solution, with hints that solve it without
guessing. It's shown in the terminal, and can also be saved as two A4 pages for the printer.

## Making a puzzle
Build the command once, in the project's top folder, with `stet build -o tmp/wires`. Then ask it for
a small puzzle and its solution:

    tmp/wires --width 4 --height 3 --seed 2 --solution

It prints exactly this:

```text
Turn the Wires Home (medium, seed 2)
Turn the tiles until the supply ■ reaches every lamp ○,
with no loose ends and no loops. North is up.

    A   B   C   D
  ·   · ╻ · ╻ · ╻ ·
1  ━○  ━┛  ━┻━  ○
  ·   · ╻ · ╻ ·   ·
2  ━┳━━━■━━━┻━  ┏━
  · ╹ ·   ·   · ╹ ·
3   ○━━━○  ━○  ━○
  ·   ·   ·   ·   ·

Hints

1. The tee at C1 has the border to its north. So it points east, south and west: ┳.
2. The lamp at D1 has a wire from C1 (hint 1). So it points west: ╸.
3. The elbow at B1 has the border to its north and a wire from C1 (hint 1). So it points east and south: ┏.
4. The lamp at A1 has the border to its north and west and no wire from B1 (hint 3). So it points south: ╻.
5. The tee at A2 has the border to its west. So it points north, east and south: ┣.
6. The elbow at D2 has the border to its east and no wire from D1 (hint 2). So it points south and west: ┓.
7. The tee at C2 has a wire from C1 (hint 1) and a wire from D2 (hint 6). So it is ┣ or ┻, and points north and east.
8. The lamp at A3 has a wire from A2 (hint 5). So it points north: ╹.
9. The lamp at D3 has a wire from D2 (hint 6). So it points north: ╹.
10. The supply at B2 needs a closer look. Pointing east would close a loop through B2, B1, C1 and C2. So it points north, south and west: ┫.
11. The tee at C2 has no wire from B2 (hint 10). So it points north, east and south: ┣.
12. The lamp at B3 has a wire from B2 (hint 10). So it points north: ╹.
13. The lamp at C3 has the border to its south, no wire from D3 (hint 9) and no wire from B3 (hint 12). So it points north: ╹.

Solution

    A   B   C   D
  ·   ·   ·   ·   ·
1   ○   ┏━━━┳━━━○
  · ┃ · ┃ · ┃ ·   ·
2   ┣━━━■   ┣━━━┓
  · ┃ · ┃ · ┃ · ┃ ·
3   ○   ○   ○   ○
  ·   ·   ·   ·   ·
```

The supply is the tile nearest the middle, and every other tile with one wire is a lamp. Some tiles
may happen to lie the right way already, but never all of them. Without `--seed`, you get a new
puzzle each time.

| Option | What it chooses |
|-|-|
| `--outline NAME` | `rectangle` (the default), `oval`, `diamond`, `frame`, `house` or `bulb` |
| `--width N`, `--height N` | The size, which is 7 by 7 by default. The height follows the width. |
| `--drawing FILE` | An outline of your own, with `#` for a tile and `.` or a space for a gap |
| `--difficulty NAME` | `easy` only needs tiles to be fitted to their neighbors. `medium` (the default) also needs a loop to be ruled out, and `hard` needs a sealed group to be ruled out, which is a few tiles wired only to each other. |
| `--seed N` | Makes the same puzzle again, given the same outline and difficulty. Each page prints its seed. |
| `--given A1,C3` | Prints these tiles already turned the right way, and lists them above the board |
| `--key-hints` | Prints only the hints that rule out a loop or a sealed group. The reader fits tiles to their neighbors in between. |
| `--hints N` | Prints only the first N hints, or the first N key hints |
| `--solution` | Prints the solution too |
| `--print NAME` | Also writes NAME.svg and NAME-solution.svg, and replaces any old ones. NAME has to end in a file's name, and not in `/` or a part that's `.` or `..`. |

The first command below makes a hard puzzle in the shape of a light bulb. The other two draw an
outline of your own, and make an easy puzzle in it.

    tmp/wires --outline bulb --width 11 --difficulty hard --hints 10 --solution
    printf '#####..\n#######\n#######\n..#####\n' > tmp/step.txt
    tmp/wires --drawing tmp/step.txt --difficulty easy

## Giving the reader a few tiles to start from
    tmp/wires --width 5 --seed 3 --given c3,D1,a1

This prints those three tiles the right way round, and adds a line above the board:

```text
Already turned the right way: A1, D1 and C3.
```

Tiles are named as in the hints, in capitals or small letters, with commas between and no spaces.
The order doesn't matter, and a repeat counts once. The other tiles, the title, the full hints and
the solution are as without the option.

Key hints are for a reader who starts with the given tiles fixed. Those that would rule out nothing
are left out, and the rest are numbered from 1 and list just the turns that this reader has left.
`--hints N` and the printed page go by these.

The list is a bad option if it's empty, or has a malformed name or a cell with no tile. So is one
that has all the tiles that lay wrong, since the board would be printed solved, and one that makes
the board easier than was asked, for a reader who starts with those tiles fixed. The message says
whether it would be easy or medium.

## Making the pages for the magazine
    tmp/wires --width 10 --difficulty hard --seed 1 --key-hints --print tmp/issue

This shows the puzzle as usual, and saves tmp/issue.svg and tmp/issue-solution.svg. The full hints
of a board this size wouldn't fit on the page, so it asks for just the key hints, such as this one:

```text
3. Fitting leaves the lamp at F2 as ╻ or ╸. Pointing south would seal off F2 and F3. So it points west: ╸.
```

NAME.svg has the title, the instructions, the board and the terminal's hints, and NAME-solution.svg
has the solved board. Each is one upright A4 page with 15 mm margins, and needs no other file. Tiles
are as large as the room allows, from 6 to 14 mm a side. NAME.svg lists any given tiles too, and has
a light gray background behind each.

Any board of up to 10 by 10 fits with 16 key hints, and one of up to 28 columns and 40 rows fits
with no hints. If there are too many hints, the command says how many would fit, and writes nothing.
If you gave no seed, it says which one that's for. The list of given tiles takes some of that room.

Unless it's cut short, a run replaces both files or neither. Runs that overlap take turns.

The hints are in 8-point type, and their tile symbols are drawn. All text is in a fixed-width font:
DejaVu Sans Mono, Menlo, Liberation Mono or Courier, whichever the printer has. The lines are
measured for those, so a wider font in their place could overlap the symbols or cross the margin.

## When it can't do what you asked
The command says what went wrong, and exits with one of these codes.

| Code | What it means |
|-|-|
| 1 | It found no board of that difficulty, as on a tiny or narrow outline, and it never offers an easier one. The search is random, and gives up after about a second on all but a huge outline, so another seed may still find a board. |
| 2 | An option, the drawing or the list of given tiles is bad. |
| 3 | The output or a file couldn't be written. |
| 4 | The board, the list of given tiles or the hints don't fit on the printed page. The message says which. |

## Limits
- **A board that's too large for memory starts with no warning.** It needs about 28 bytes a cell.
  The command has only been seen to stop cleanly, with exit code 102, under a limit on memory such
  as `ulimit -v`.
- **"Nearest the middle" counts steps along rows and columns.** Around a hole, another tile may be
  nearer than the supply in a straight line.
- **Very wide blank margins can cost a small drawing its board.** A square of 5 by 5 in the middle
  of 1,000 by 1,000 blank cells got no hard board for half of the seeds that were tried. Trim the
  margins if that happens.
- **`--print` waits for its turn with no time limit,** if another run or program has the folder
  locked.
- **`--print NAME` replaces a drawing that's called NAME.svg,** as it would any old page.
- **A crash, an interruption such as Ctrl-C or a disk's fault may split the pair of pages,** so
  print again after one. It may also leave a hidden file. The old NAME.svg is moved to .wires-NUMBER
  for an instant, to see that it can be replaced, and would be found there if the run stopped then.
- **Loops and sealed groups of more than 24 tiles don't count toward the difficulty,** and no hint
  asks the reader to trace one. A reader who does can solve about 1 hard board in 200 of the default
  size with no sealed group.

## What's proved and what's tested
A proof shows that one statement holds in every case, while a test only tries some cases.

**Every puzzle is checked before it's printed.** It's proved that the check only passes a puzzle
that fills your outline and has exactly one solution, which lights every lamp with no loose ends or
loops. Each hint has to follow from the tiles and the earlier hints, and the hints have to solve the
board with no harder reasoning than you asked for. That the command comes up with a puzzle which
passes is only tested. If it didn't, it would stop rather than print that puzzle.

**The proofs are about the puzzle as the program holds it.** That the words and pictures then show
it rightly is only tested, on the terminal and on paper. It's also only tested that a board is no
easier than you asked, that the ink stays inside the margins, and that the two files are replaced
together.

The rest of this section has the details, for a programmer.

### Checked on every run
These rules are checked before anything is printed, and the check is proved to pass only a puzzle
that keeps them:
- The board has a tile on each cell of the outline, and nowhere else. The supply is on a tile, and
  there's a lamp.
- It has exactly one solution, counting turns that look the same as one.
- That solution has no loose ends or loops, and unbroken wires lead from every tile to the supply.
- Each hint follows from the earlier hints, for a reader who looks only around its own tile and any
  loop or group that it names. All the hints together leave just the solution.
- When a hint says that a turn would close a loop or seal off a group, that's true, and the loop or
  group has at most 24 tiles.
- No board is harder than was asked. An easy board's hints only fit tiles to their neighbors. A
  medium one's rule out a loop and never a sealed group, and a hard one's rule out a sealed group.
- A reader who starts with the given tiles fixed, and fits tiles until stuck before each key hint,
  finds its tile with just the turns that it lists. The hint is true given what they know by then,
  and rules out at least one of those turns. After the last, fitting leaves just the solution.
- Each given tile lies as it does in the solution.
- The board isn't already solved, even with its given tiles. A list that would solve it is refused.

The rule on key hints is checked only by a run that prints them. If a check failed, the run would
stop with a panic.

### Proved
| What | Where the proof stops |
|-|-|
| The puzzle that's printed was checked against the difficulty and the outline that were asked for. A drawing's outline is just its `#` cells, and a built-in one lies on a grid of the width and height that were asked for. | Which cells a built-in shape covers is only tested, as is reading the options. A flat shape may not reach its grid's sides. |
| The maker gets the seed that was asked for, and uses no clock, file or other randomness. | That the title shows the right seed and difficulty is only tested. |
| The tiles to be listed as given, and shaded on the puzzle's printed page, are just those that were named, each once, row by row and left to right. The solution's page gets none to shade. | These are only tested: that the list is split at its commas, that every tile's name is accepted, and that giving tiles changes no other tile and no full hint. |
| The program reads no file but the drawing that `--drawing` names. | This is proved of the code. The runtime doesn't enforce it too, since it allows reads wherever `--print` may write. Saving a page opens the old one to keep its permissions, but doesn't read its contents. |
| The terminal's page has as many hints or key hints as were asked for, if there are that many. They're the ones that were checked, in order and numbered from 1. | Which earlier hints a line cites is only tested. |
| On a printed page, the board with its labels and each line of text have places of their own, between the top and bottom margins. The board is centered between the side margins, and its tiles are the largest that fit, from 6 to 14 mm. Wrapping breaks only at spaces, loses nothing, and leaves no line wider than 180 mm. | This is for the lengths that the program works out. That what's drawn stays in its place is only tested, and the letters' widths are assumed. |
| The puzzle's printed page is made from the unsolved board, and the solution's page from its solution. Both are handed the terminal's title, and the puzzle's its choice of hints. | That they then show these is only tested, as is that the puzzle's page ends up in NAME.svg and the solution's in NAME-solution.svg. |
| No other file is saved. Neither is touched unless the page fits, and nothing is printed if saving fails. | These are only tested: that both files get written, that one stays when the other can't be replaced, that overlapping runs leave one run's pair, and that no extra file is left. test/pair.py tries a colleague's files only if it's run as root. |
| If there are too many hints for the page, the number that's advised fits that puzzle, and one more doesn't. | That the message names that number, and the puzzle's seed if none was given, is only tested. |
| The maker's fast way of fitting tiles starts with every turn that looks different. It drops just the turns that would leave a loose end however a neighbor lay, and never the solution's. | This is for one patch of 64 or 512 cells, assuming that the solution has no loose end there and that what's known of the patches around it is up to date. Fitting the whole board from patches is only tested. |

### Only tested
- That no board is easier than was asked, even with its given tiles, and that no list which keeps
  the difficulty is refused as too easy. Two plain solvers, one of them in test/read_page.py, have
  to get stuck without the hardest reasoning. They use no loop of more than 24 tiles, which can make
  a board easier. The largest board that's tried is 130 by 101.
- That the solver finds every loop and sealed group that a plain one does, and that its shortcut for
  large boards gets stuck in the same places. Small boards' solutions are also counted by brute
  force.
- That given tiles take away only the key hints that would rule out nothing.
- That the supply is the tile nearest the middle.
- That a 10 by 10 fits on the page with 16 key hints of the longest kind, and 28 by 40 with none,
  if no tile is given.
- That a seed gives the same page as in the untuned maker, byte for byte.
- The exit codes and the error messages, including which bad name is reported.

## For the next programmer
NOTES.md has the rules that must always hold, and the smaller ones that this page leaves out. A
change has to pass `stet prove --thorough`, and then `stet test --thorough --scripts`.

| In src/ | Job |
|-|-|
| main, refusal | Read the options, take the steps in order, and word each refusal |
| outline, growth, tree | Grow a random wiring tree in the outline |
| word, word_set, planes | Keep each tile's possible turns in four bit planes, and fit 64 tiles of a row at once |
| groups, paths, trials, solver | Rule out loops and sealed groups when fitting gets stuck |
| climbs, swaps, repair, maker | Move wires where the solver is stuck, until it gets through at the right difficulty |
| blocks, lessons, sweep | Give the solver a head start on each repair pass over a large board, 512 tiles at once |
| hint, reasons, explain | Turn the solver's steps into hints |
| rules, distances, check_request, check_solution, check_hints, puzzle | State the rules, and check each puzzle before it's printed |
| fit_rules, proofs/ | State what it means for a turn to fit, and prove it of words and blocks. Nothing there runs. |
| fitting, key_hints, key_rules | Solve the board again as a reader of key hints would, and state what that reader knows |
| given | Read the names of the given tiles |
| hint_section | Choose the heading, the preface and the hints, for the terminal and for paper |
| sheet, wording, picture, page | Print the page, a part at a time |
| typeset, layout, svg, magazine | Wrap the text, place it and the board on A4, and draw the two files |
| saving | Replace both files or neither. No other module may change a file. |
| reference/ | The same maker without the tuning, which only the tests use |

A module's tests are beside it, in its .tests file. Those in src/command run the whole command on a
simulated machine, and compare what it prints with test/pages. src/samples.tests has the boards that
several of them use. The scripts in test/ run the built command: read_page.py verifies each sentence
of the terminal's pages, and read_svg.py reads the two files back, measures them, and compares them
with the terminal's page. Those two, src/plain.tests, src/reference and the spec functions work out
their answers apart from the code that they check, and should never be merged with it.

A magazine's board takes about 4 ms. These are for a square, written to a file with all its hints
and its solution, on one core:

| Side | Page | Easy | Medium | Hard |
|-|-|-|-|-|
| 1,000 | 160 MB | 0.2 s, 19 MB | 0.3 s, 26 MB | 0.3 s, 28 MB |
| 2,000 | 670 MB | 1.0 s, 65 MB | 1.1 s, 110 MB | 1.4 s, 120 MB |

A hard one of 5,000 by 5,000 takes 11 seconds and 700 MB. With `--key-hints`, one of 10,000 by
10,000 takes 41 seconds and 2.5 GB.
