// This folder has the maker as it was before it was tuned. An editor may keep just a puzzle's seed,
// so the tests expect the program to print exactly the pages that this does.
import ../board { Board }
import ../solver { Difficulty }
import ./maker
import ./outline { Outline }
import ./picture
import ./wording

// Returns the page with all of its hints and its solution, or none if no board was found.
pub fn page(outline: Outline, difficulty: Difficulty, seed: u64) -> Text? {
  puzzle = try maker.make(outline, difficulty, seed)
  var text = "Turn the Wires Home ({difficulty}, seed {seed})\n"
  text.add("Turn the tiles until the supply ■ reaches every lamp ○,\n")
  text.add("with no loose ends and no loops. North is up.\n\n")
  picture.draw(puzzle.board, line => text.add("{line}\n"))
  text.add("\nHints\n\n")
  wording.write_hints(puzzle.board, puzzle.hints, line => text.add("{line}\n"))
  text.add("\nSolution\n\n")
  picture.draw(Board { ..puzzle.board, wires: puzzle.solution }, line => text.add("{line}\n"))
  text
}
