// Lays out a puzzle's page, a part at a time.
import ./grid { Cell, Grid }
import ./hint_section { HintChoice, HintSection }
import ./key_hints { key_hints_for }
import ./picture
import ./puzzle { Puzzle }
import ./rules { is_hint_at }
import ./sheet { Sheet }
import ./tile { Sides }
import ./wording

// A part is small enough to stay in the cache until it has been printed.
const cells_per_part = 2000

const instructions: List<Text> = [
  "Turn the tiles until the supply {picture.supply} reaches every lamp {picture.lamp},",
  "with no loose ends and no loops. North is up.",
]

// Returns the lines between the title and the board.
pub fn introduction(grid: Grid, given: [Cell]) -> List<Text> {
  claim before wording.series(listed, _) {
    listed.size == given.size
      and every at in 0..given.size { listed[at].bytes == grid.spelling(given[at]) }
  }

  if given.is_empty() { return instructions }
  names = given.map(cell => grid.name(cell))
  instructions + ["Already turned the right way: {wording.series(names, "and")}."]
}

// Prints the board, its first hints, and perhaps its solution.
pub fn print_page<E>(
  puzzle: Puzzle,
  title: Str,
  choice: HintChoice,
  has_solution: Bool,
  print: fn([u8]) fails E,
) {
  // The lines are numbered from 1, and each has the hint and the trial that were checked together.
  claim before wording.put_line(_, _, number, hint, _, trial) {
    number == wording.put_line.calls.size + 1
      and is_hint_at(puzzle.hints, puzzle.trials, number - 1, hint, trial)
  }

  claim if succeeds {
    wording.put_line.calls.size
      == if choice.kind is :full { choice.count_of(puzzle.hints.size) } else { 0 }
  }

  // The same goes for key hints.
  claim before wording.write_key_hint(_, number, key, trial, _) {
    number == wording.write_key_hint.calls.size + 1 and any key_hints_for(checked) returned all {
      checked == puzzle
        and number <= all.size
        and key == all[number - 1]
        and trial == puzzle.trials[key.trial_at]
    }
  }

  claim if succeeds {
    wording.write_key_hint.calls.size
      == if choice.kind is :key { choice.count_of(key_hints_for(puzzle).size) } else { 0 }
  }

  // Just the puzzle's given tiles are listed.
  claim before introduction(grid, listed) { grid == puzzle.board.grid and listed == puzzle.given }
  claim if succeeds { introduction.calls.size == 1 }

  // This comes first, so that key hints are checked before anything is printed.
  section = HintSection.of(puzzle, choice)
  var sheet = Sheet()
  sheet.add_text("{title}\n{introduction(puzzle.board.grid, puzzle.given).join("\n")}\n\n")
  print_picture(puzzle, puzzle.board.wires, edit sheet, print)

  if section is some(hints) {
    sheet.add_text("\n{hints.heading}\n\n")
    if hints.preface is some(line) {
      sheet.add_text(if hints.is_empty() { "{line}\n" } else { "{line}\n\n" })
    }

    hints.print(edit sheet, print)
  }

  if has_solution {
    sheet.add_text("\nSolution\n\n")
    print_picture(puzzle, puzzle.solution, edit sheet, print)
  }

  print(sheet.text())
}

fn print_picture<E>(puzzle: Puzzle, wiring: [Sides], edit sheet: Sheet, print: fn([u8]) fails E) {
  grid = puzzle.board.grid
  rows = cells_per_part.ceil_div(grid.width)
  for start in 0..grid.height by rows {
    picture.draw(puzzle.board, wiring, start, min(start + rows, grid.height), edit sheet)
    sheet.print_blocks(print)
  }
}
