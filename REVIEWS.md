# Reviews

## 2027-01-09, of f9e2878
No puzzle or hint was wrong, and nothing panicked. There are two bugs, both in `--print`.

### Bugs
**1. Two runs at once can leave one puzzle beside the other's solution, and both exit with 0.**

    for i in $(seq 100); do
      tmp/main -s 1 --key-hints --print q > /dev/null &
      tmp/main -s 2 --key-hints --print q > /dev/null
      wait
      grep -oh 'seed [0-9]*' q.svg q-solution.svg | paste -s
    done | sort | uniq -c

- Right: both files are from the same run, or a run says that it failed. NOTES.md's rule 8 wants
  "that puzzle's solution", and it says that only a crash or a disk's fault can split the pair.
- Seen: 21 of 100 rounds left the two files with different seeds, as did 52 of another 300. There's
  no warning, and only the seeds in the titles show it. The runs have to use the same NAME within
  a few milliseconds, as in a parallel script.

**2. Without `--seed`, the advised number of hints often doesn't fit.** No file is harmed.

    tmp/main --print issue              # too many hints for the page, so try --hints 42
    tmp/main --print issue --hints 42   # often the same refusal, with another number

- Right: doing as the message says prints the page. README.md says that the command "says how many
  would fit".
- Seen: the second command failed in 84 of 200 tries, and in 94 of 200 with `-w 10 -d hard`. The
  number is for a random puzzle whose seed is never shown, so the editor can't ask for it again.
  With `--seed`, the advice was always right.

### For the owner to decide
- Ctrl-C during `--print` can leave the old puzzle beside the new solution. It did in 20 of 300 runs
  that were interrupted within 12 ms of starting. NOTES.md allows this for a crash.
- Given tiles can make a board easy while its title still says hard. `-d hard -s 96 --given D3` is
  solved by fitting alone, yet has eight key hints. At the default size, that happened to 4 of 200
  hard boards with one random tile given, 24 with three and 54 with five. Medium is about the same.
- A hard board may need no sealed group if the reader traces a loop of more than 24 tiles. That's 6
  of the first 1,000 seeds at the default size, such as `-d hard -s 33`, as NOTES.md expects.
- `--print pages/` exits with 0, and writes the hidden file `pages/.svg` and `pages/-solution.svg`.
- If NAME-solution.svg is a symbolic link to NAME.svg, or the reverse, the run exits with 0 and the
  solution's page is lost. A drawing that's called NAME.svg is replaced by the page.

### What was tried
- About 1,600 pages of random drawings and shapes, with every hint and the difficulty verified by
  test/read_page.py. 94,000 boards of up to 20,000 cells, mostly large enough for sweeps, for panics.
- Every shape at every size up to 24 by 24. Lattices, combs, snakes and rings of up to 3,000 by
  3,000, which each took under 3 seconds.
- About 1,500 printed pages with random given tiles, read back by test/read_svg.py. None was looked
  at in a viewer. That script adds half a stroke beyond a wire's flat end, so it can report that a
  full page crosses the bottom margin by a few hundredths of a millimeter when the ink doesn't.
- Odd names and numbers in the options. Drawings that are empty or not UTF-8, have CR LF, a BOM or
  tabs, or come through a pipe or a link.
- Saving through links, to a pipe, under long names and past a limit on file size, and printing to
  a full disk. A trace of one run's system calls shows no file read but the drawing.
- Not tried: a board that's too large for memory.

## 2027-01-09, a second review, of af08943
This one looked where the first didn't. No puzzle or hint was wrong, and nothing panicked. There's
one more bug in `--print`, a rare one. The code hasn't changed, so the two above still stand.

### Bugs
**3. In a shared folder, a refused `--print` can still replace the solution's page.** The folder has
the sticky bit, as /tmp does. NAME.svg is a colleague's file that anyone may write, and
NAME-solution.svg is the editor's own, or is missing. This was run as root, with `setpriv` to take
away the privileges that an editor wouldn't have:

    mkdir -m 1777 team && tmp/main -s 1 --key-hints --print team/q > /dev/null
    chmod 666 team/q.svg && chown 1234 team team/q.svg
    setpriv --bounding-set=-all --inh-caps=-all tmp/main -s 2 --key-hints --print team/q
    grep -o 'seed [0-9]*' team/*

- Right: exit 3, with both files still of seed 1. NOTES.md says that if one file can't be written,
  the other is left as it was, barring a crash or a disk's fault.
- Seen: exit 3, and a message that access to team/q.svg is denied. That file still has seed 1, but
  q-solution.svg has seed 2, so the old solution's page is gone. The message doesn't mention it. It
  takes no second run and no luck with timing.

### For the owner to decide
- Don't count on README.md's exit 102 for a board that's too large for memory. It came under
  `ulimit -v`. With no limit, on a machine of 24 GB, `-w 65000` started without a warning, though it
  needs about 118 GB. I ended it after 100 seconds, at 15 GB, so I didn't see how it would stop.
- Very wide blank margins can cost an outline its board, as well as time. A 5 by 5 square got a hard
  board for each of 40 seeds, in 0.02 seconds at most. In the middle of 1,000 by 1,000 periods, 20
  of the seeds got exit 1. In 2,000 by 2,000, 30 did, and `-d hard -s 32` took 21 seconds. In 300 by
  300, none failed.
- "Nearest the middle" counts steps along rows and columns. Around a diamond-shaped hole in a
  drawing of 11 by 11, the supply was 4 cells from the middle, and another tile was 2.8 in a
  straight line.

### What was tried
- Pages were drawn with librsvg in DejaVu Sans Mono. Three puzzle pages were looked at, with hints,
  key hints and given tiles, and all read well. On 226 more pages, no ink crossed the margins.
- New kinds of outline at each difficulty, for panics and slow runs only: 15 randomly pitted squares,
  about 2,300 repeating patterns of up to 2 million cells, and 1,200 long corridors with few lamps.
  None took over 2 seconds, and each had an easy board.
- A sparse easy board of 65,000 by 33,301, whose cell numbers pass 2^31. Its solution and every hint
  were verified by test/read_page.py's checks. A hard 11,000 by 11,000, with 136 million hints, took
  43 seconds and 3.2 GB, and only its last lines were read.
- 300 runs without `--seed` were each made again, byte for byte, from the seed in the title.
- Saving to read-only files and folders, a colleague's files, locked files, hard links, and names
  that have a line break or aren't UTF-8. Standard output closed, or sent to one of the two pages.
- Not tried: letting the machine run out of memory, and any other font or viewer.
