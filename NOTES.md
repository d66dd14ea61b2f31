# Notes

## Open questions
None.

## Rules that must always hold
1. Every published board has exactly one solution. Turns of a tile that look the same count as one.
2. That solution has no loose ends and no loops, and the supply reaches every lamp.
3. Each hint follows from the tiles and the earlier hints alone.
4. A reader who follows all the hints ends up with the solution.
5. A board fills the outline that the editor chose, and is exactly as hard as they asked, for a
   reader who starts with the given tiles fixed.
6. The same options and seed give the same puzzle.
7. A reader who starts with the given tiles fixed, fits tiles until stuck, and reads the next key
   hint each time, can verify every one from what they know by then, and ends at the solution. Each
   cites no other, opens with just the turns that fitting leaves its tile, rules out at least one,
   and lists exactly those that are left.
8. The printed pages show exactly the terminal's puzzle: every tile in its place and turn, every
   hint whole, and that puzzle's solution. The puzzle's own page never has the solution.
9. Nothing on a printed page is cut off, crosses the margins, or overlaps other text or the board.
10. Barring a crash, an interruption or a disk's fault, `--print` replaces both pages with a
    matching pair, or changes neither, and leaves no other file behind, even if runs overlap. If a
    page doesn't fit, it touches neither and prints nothing.
11. Every tile that a page lists or shades lies as it does in the solution, and the listed and the
    shaded tiles are just the ones that the editor named. Giving them changes no other tile, nor the
    title, the full hints or the solution.
12. The program reads no file but the drawing.

## Other rules
- A cross can't be turned, so it gets no hint, and the maker avoids crosses where it can.
- On a small board, the maker aims for one loop hint in 25 tiles at medium, and one loop or sealed
  group in 8 tiles at hard. A large board gets about 1 in 130 and 1 in 80.
- An outline has at least two tiles, all joined edge to edge. A side is at most 65,000 cells, so
  that cell numbers fit in 32 bits.
- A drawing's blank margins are part of the board. They're lettered and numbered, they move the
  middle and so the supply, they slow the search, and they take room on a printed page.
- A built-in shape has the cells whose centers it covers, so a diamond of 8 by 4 is 6 tiles wide.
- On an easy board, the key hints' section only says that fitting solves it. `--hints 0` leaves that
  out too.
- The solution's page sizes its tiles by its own room. On both pages it's the board's columns that
  are centered, with the rows' numbers to their left.
- If a link leads both of `--print`'s names to one file, the run exits with 3 and changes nothing.
- `--print` may write in any folder.
- Runs take their turns by an flock on the folder that they print into. If someone may enter the
  folder but not list it, the lock is on the nearest one above that has no such user.
- The pages are saved before anything is printed, so they stay if the output is then lost.
- A row's number has no leading zero, as in the hints, so `A01` is a malformed name. So is the empty
  one in `A1,` or `A1,,B2`.
- If `--given` is used more than once, the tiles of all its lists are given.
- The list of given tiles is only blamed for a full page if the board would fit without it.
- If a run could be refused for several reasons, only the first of these is reported: a folder's
  name for `--print`, a bad outline, a bad name in `--given`, a page with no room for the board or
  the list, no board of that difficulty, nothing left to turn, an easier board, and too many hints.
