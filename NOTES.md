# Notes

## Open questions
- SPEC.md doesn't say what a difficulty is. Here it's the hardest kind of reasoning that a board
  needs: easy needs only the fit of neighboring tiles, medium also needs a loop to be ruled out, and
  hard also needs a sealed group to be ruled out.
- Some outlines, such as a 2 by 2 square, have no board of the difficulty that's asked for. Should
  the editor get an easier board? Here the command says that it found none, and prints nothing.

## Rules that must always hold
1. Every published board has exactly one solution. Turns of a tile that look the same count as one.
2. That solution has no loose ends and no loops, and the supply reaches every lamp.
3. Each hint follows from the tiles and the earlier hints alone.
4. A reader who follows all the hints ends up with the solution.
5. A board fills the outline that the editor chose, and is exactly as hard as they asked.
6. The same options and seed give the same puzzle.
