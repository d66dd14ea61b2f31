# Reviews

## 2027-01-09, of f9e2878
No puzzle or hint was wrong, and nothing panicked. There are two bugs, both in `--print`.

### Bugs
**1. Two runs at once can leave one puzzle beside the other's solution, and both exit with 0.**

    for i in $(seq 100); do
      tmp/main -s 1 --key-hints --print q > /dev/null &
      tmp/main -s 2 --key-hints --print q > /dev/null
      wait
      grep -oh 'seed [0-9]*' q.svg q-solution.svg | paste -s
    done | sort | uniq -c

- Right: both files are from the same run, or a run says that it failed. NOTES.md's rule 8 wants
  "that puzzle's solution", and it says that only a crash or a disk's fault can split the pair.
- Seen: 21 of 100 rounds left the two files with different seeds, as did 52 of another 300. There's
  no warning, and only the seeds in the titles show it. The runs have to use the same NAME within
  a few milliseconds, as in a parallel script.

**2. Without `--seed`, the advised number of hints often doesn't fit.** No file is harmed.

    tmp/main --print issue              # too many hints for the page, so try --hints 42
    tmp/main --print issue --hints 42   # often the same refusal, with another number

- Right: doing as the message says prints the page. README.md says that the command "says how many
  would fit".
- Seen: the second command failed in 84 of 200 tries, and in 94 of 200 with `-w 10 -d hard`. The
  number is for a random puzzle whose seed is never shown, so the editor can't ask for it again.
  With `--seed`, the advice was always right.

### For the owner to decide
- Ctrl-C during `--print` can leave the old puzzle beside the new solution. It did in 20 of 300 runs
  that were interrupted within 12 ms of starting. NOTES.md allows this for a crash.
- Given tiles can make a board easy while its title still says hard. `-d hard -s 96 --given D3` is
  solved by fitting alone, yet has eight key hints. At the default size, that happened to 4 of 200
  hard boards with one random tile given, 24 with three and 54 with five. Medium is about the same.
- A hard board may need no sealed group if the reader traces a loop of more than 24 tiles. That's 6
  of the first 1,000 seeds at the default size, such as `-d hard -s 33`, as NOTES.md expects.
- `--print pages/` exits with 0, and writes the hidden file `pages/.svg` and `pages/-solution.svg`.
- If NAME-solution.svg is a symbolic link to NAME.svg, or the reverse, the run exits with 0 and the
  solution's page is lost. A drawing that's called NAME.svg is replaced by the page.

### What was tried
- About 1,600 pages of random drawings and shapes, with every hint and the difficulty verified by
  test/read_page.py. 94,000 boards of up to 20,000 cells, mostly large enough for sweeps, for panics.
- Every shape at every size up to 24 by 24. Lattices, combs, snakes and rings of up to 3,000 by
  3,000, which each took under 3 seconds.
- About 1,500 printed pages with random given tiles, read back by test/read_svg.py. None was looked
  at in a viewer. That script adds half a stroke beyond a wire's flat end, so it can report that a
  full page crosses the bottom margin by a few hundredths of a millimeter when the ink doesn't.
- Odd names and numbers in the options. Drawings that are empty or not UTF-8, have CR LF, a BOM or
  tabs, or come through a pipe or a link.
- Saving through links, to a pipe, under long names and past a limit on file size, and printing to
  a full disk. A trace of one run's system calls shows no file read but the drawing.
- Not tried: a board that's too large for memory.
