# Notes

## Open questions
- SPEC.md doesn't say what a difficulty is. Here it's the hardest kind of reasoning that a board
  needs: easy needs only the fit of neighboring tiles, medium also needs a loop to be ruled out, and
  hard also needs a sealed group to be ruled out.
- Should a loop of more than 24 tiles count against a hard board? Here it doesn't, so a reader who
  traces one can solve about 1 hard board in 200 of the default size with no sealed group, as with
  `--difficulty hard --seed 33`.
- Some outlines, such as a 2 by 2 square, have no board of the difficulty that's asked for. Should
  the editor get an easier board? Here the command says that it found none, and prints nothing. The
  search is random and limited, so it can also miss a board on a cramped outline, or on a huge one
  that's nearly all corridors or gaps.
- Should a drawing's blank margins be cut off? Here they're part of the board: they're lettered and
  numbered, they move the middle and so the supply, and they slow the search. A hard 4 by 4 square
  on a blank page of 1,000 by 1,000 is usually missed, and can take 14 seconds. Cutting them off
  would change the pages that those drawings' seeds give.
- Should a built-in shape always be as wide as was asked? Here it has the cells whose centers it
  covers, so a diamond of 8 by 4 is 6 tiles wide.
- Should a board that's too large for memory be refused at the start? Here the command runs until
  memory is gone. It needs about 28 bytes a cell, so `--width 65000` alone asks for over 100 GB.

## Rules that must always hold
1. Every published board has exactly one solution. Turns of a tile that look the same count as one.
2. That solution has no loose ends and no loops, and the supply reaches every lamp.
3. Each hint follows from the tiles and the earlier hints alone.
4. A reader who follows all the hints ends up with the solution.
5. A board fills the outline that the editor chose, and is exactly as hard as they asked.
6. The same options and seed give the same puzzle.

## Other rules
- No hint asks the reader to trace a loop or a sealed group of more than 24 tiles. Larger ones don't
  count toward a difficulty either.
- The supply is the tile nearest the middle. Every other tile with one wire is a lamp.
- The printed board is never already solved, though single tiles may be.
- A cross can't be turned, so it gets no hint, and the maker avoids crosses where it can.
- On a small board, the maker aims for one loop hint in 25 tiles at medium, and one loop or sealed
  group in 8 tiles at hard. A large board gets about 1 in 130 and 1 in 80.
- An outline has at least two tiles, all joined edge to edge. A side is at most 65,000 cells, so
  that cell numbers fit in 32 bits.
