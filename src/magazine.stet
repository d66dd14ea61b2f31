// Makes the two pages for the printer. Their words come from the code that writes the terminal's.
import ./grid { Cell, Grid }
import ./hint_section { HintChoice, HintKind, HintSection }
import ./layout { Layout, arrange }
import ./page
import ./puzzle { Puzzle }
import ./svg
import ./typeset { Line, wrap }

// `most` is the largest number of hints that would fit.
pub data TooManyHints { most: Size }

// Whether a board fits on its page with no hints and no list of given tiles.
pub fn has_room_for_board(grid: Grid, title: Str) -> Bool { has_room_with_list(grid, title, []) }

// Whether it fits below this list of given tiles, with no hints.
pub fn has_room_with_list(grid: Grid, title: Str, given: [Cell]) -> Bool {
  arrange(opening(title, grid, given), grid, []) is not none
}

pub fn puzzle_page(puzzle: Puzzle, title: Str, choice: HintChoice) -> Text {
  require has_room_with_list(puzzle.board.grid, title, puzzle.given)

  // It's refused just when it doesn't fit, and the advice is a count that fits when one more won't.
  claim fails == (with_hints(puzzle, title, choice) is none)
  claim if fails TooManyHints { most } {
    with_hints(puzzle, title, HintChoice { ..choice, limit: most }) is not none
      and with_hints(puzzle, title, HintChoice { ..choice, limit: most + 1 }) is none
  }

  // The solution is never drawn here, and just the given tiles are listed and shaded.
  claim before page.introduction(grid, listed) {
    grid == puzzle.board.grid and listed == puzzle.given
  }

  claim before svg.document(_, board, wiring, shaded) {
    board == puzzle.board and wiring == board.wires and shaded == puzzle.given
  }

  layout = with_hints(puzzle, title, choice)
    else fail TooManyHints { most: most_hints(puzzle, title, choice.kind) }
  svg.document(layout, puzzle.board, puzzle.board.wires, shaded: puzzle.given)
}

pub fn solution_page(puzzle: Puzzle, title: Str) -> Text {
  require has_room_for_board(puzzle.board.grid, title)
  claim before svg.document(_, board, wiring, shaded) {
    board == puzzle.board and wiring == puzzle.solution and shaded.is_empty()
  }

  layout = arrange(wrap(:title, title) + wrap(:heading, "Solution"), puzzle.board.grid, [])
    else panic("the heading is taller than the instructions that it replaces")
  svg.document(layout, puzzle.board, puzzle.solution)
}

fn opening(title: Str, grid: Grid, given: [Cell]) -> List<Line> {
  wrap(:title, title) + page.introduction(grid, given).flat_map(line => wrap(:instruction, line))
}

fn with_hints(puzzle: Puzzle, title: Str, choice: HintChoice) -> Layout? {
  grid = puzzle.board.grid
  arrange(opening(title, grid, puzzle.given), grid, hint_lines(puzzle, choice))
}

// Some number of hints has to be too many.
fn most_hints(puzzle: Puzzle, title: Str, kind: HintKind) -> Size {
  require has_room_with_list(puzzle.board.grid, title, puzzle.given)
  claim with_hints(puzzle, title, HintChoice { kind, limit: result }) is not none
  claim with_hints(puzzle, title, HintChoice { kind, limit: result + 1 }) is none

  var count: Size = 0
  while with_hints(puzzle, title, HintChoice { kind, limit: count + 1 }) is not none { count += 1 }

  count
}

fn hint_lines(puzzle: Puzzle, choice: HintChoice) -> List<Line> {
  section = HintSection.of(puzzle, choice) else return []
  var lines = wrap(:heading, section.heading)
  if section.preface is some(preface) { lines.append(wrap(:preface, preface)) }
  for at, hint in section.lines() {
    // A long hint goes on under its first word, clear of its number.
    lines.append(wrap(:body, hint, indent: u8("{at + 1}. ".size)))
  }

  lines
}
