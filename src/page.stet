// Lays out a puzzle's page, a part at a time.
import ./hint { Hint }
import ./picture
import ./puzzle { Puzzle }
import ./sheet { Sheet }
import ./tile { Sides }
import ./wording { Cited, Latest, Names }

// A part is small enough to stay in the cache until it has been printed.
const hints_per_part = 1500
const cells_per_part = 12_000

// Prints the board, its first hints, and perhaps its solution.
pub fn print_page<E>(
  puzzle: Puzzle,
  title: Str,
  hint_count: Size,
  has_solution: Bool,
  print: fn([u8]) fails E,
) {
  print("{title}\n")
  print("Turn the tiles until the supply {picture.supply} reaches every lamp {picture.lamp},\n")
  print("with no loose ends and no loops. North is up.\n\n")
  print_picture(puzzle, puzzle.board.wires, print)

  hints = puzzle.hints.first_items(hint_count)
  if not hints.is_empty() {
    print("\nHints\n\n")
    print_hints(puzzle, hints, print)
  }

  if has_solution {
    print("\nSolution\n\n")
    print_picture(puzzle, puzzle.solution, print)
  }
}

fn print_picture<E>(puzzle: Puzzle, wiring: [Sides], print: fn([u8]) fails E) {
  grid = puzzle.board.grid
  rows = cells_per_part.ceil_div(grid.width)
  var sheet = Sheet()
  for start in 0..grid.height by rows {
    sheet.clear()
    picture.draw(puzzle.board, wiring, start, min(start + rows, grid.height), edit sheet)
    print(sheet.text())
  }
}

fn print_hints<E>(puzzle: Puzzle, hints: [Hint], print: fn([u8]) fails E) {
  names = Names(puzzle.board)
  var latest = Latest(puzzle.board.grid, hints.size), sheet = Sheet(), trial_at = 0
  var cited = List.filled(min(hints_per_part, hints.size), Cited {})
  for start in 0..hints.size by hints_per_part {
    part = hints[start..].first_items(hints_per_part)
    latest.cite(part, start + 1, edit cited[..part.size])
    sheet.clear()
    wording.write_hints(names, part, start + 1, cited, puzzle.trials[trial_at..], edit sheet)
    trial_at += part.count(hint => hint.has_trial())
    print(sheet.text())
  }
}
