import random
import ./outline { Shape }
import ./plain

test "a board is exactly as hard as was asked, and has one solution" {
  difficulty = each(Difficulty.all)
  outline = Outline.of_shape(each(Shape.all), 9, 8)
  puzzle = make(outline, difficulty, each(1, 2))
  tiles = plain.tiles_of(puzzle.board)
  expect tiles.size == outline.tile_count and not plain.is_solved(tiles)
  expect plain.level_of(tiles) == Int(difficulty)
  expect plain.count_solutions(tiles) == 1
}

// The cells that are joined to a full middle row, if any of the others may be a gap.
fn ragged_places(gaps: [[u8; 8]; 7]) -> List<plain.Place> {
  var places: List<plain.Place> = [(0, 3)], at = 0
  while at < places.size {
    for side in 0..4 {
      (column, row) = plain.beside(places[at], side)
      if 0 <= column < 8 and 0 <= row < 7 and (row == 3 or gaps[row][column] % 6 != 1) {
        places.push_unique((column, row))
      }
    }

    at += 1
  }

  places
}

test "a board of a ragged drawing is exactly as hard as was asked, with its supply in the middle" (
  gaps: [[u8; 8]; 7],
  difficulty: Difficulty,
  seed: u64,
) {
  set_time_limit(120s)
  places = ragged_places(gaps)
  height = 1 + (places.map(place => place.1).max() else 0)
  rows = List.filled_by(height, row => {
    List.filled_by(8, column => if places.has((column, row)) { "#" } else { "." }).join("")
  })

  puzzle = make(Outline.of_drawing(rows.join("\n")), difficulty, seed) catch :no_board {
    expect difficulty is not :easy
    return
  }

  (board, tiles) = (puzzle.board, plain.tiles_of(puzzle.board))
  expect tiles.keys().sorted() == places.sorted()
  expect plain.level_of(tiles) == Int(difficulty)
  supply = (board.grid.column(board.supply), board.grid.row(board.supply))
  expect steps_from_middle(supply, height)
    == places.map(place => steps_from_middle(place, height)).min()
}

// This counts half steps, since the middle may be between two cells.
fn steps_from_middle(place: plain.Place, height: Int) -> Int {
  (2 * place.0 - 7).abs() + (2 * place.1 - (height - 1)).abs()
}

type Long = Int where 20 <= it <= 300

test "a strip of three tiles' width gets a board, whichever way it lies" (
  length: Long,
  is_upright: Bool,
  difficulty: Difficulty,
  seed: u64,
) {
  set_time_limit(120s)
  (width, height) = if is_upright { (3, length) } else { (length, 3) }
  expect make(Outline.of_shape(:rectangle, width, height), difficulty, seed) succeeds
}

type Margin = Int where 0 <= it <= 200

test "a square of the default size gets a board, wherever it's drawn on a blank page" (
  left: Margin,
  top: Margin,
  difficulty: Difficulty,
  seed: u64,
) {
  set_time_limit(120s)
  blank = ".".repeat(207) + "\n"
  row = " ".repeat(left) + "#######\n"
  drawing = blank.repeat(top) + row.repeat(7) + blank.repeat(200 - top)
  expect make(Outline.of_drawing(drawing), difficulty, seed) succeeds
}

test "so do a strip and a square that take a long search" {
  expect make(Outline.of_shape(:rectangle, 3, 51), :hard, 0) succeeds
  drawing = "#######\n".repeat(7) + (".".repeat(207) + "\n").repeat(200)
  expect make(Outline.of_drawing(drawing), :hard, 2) succeeds
}

test "an outline that's too small for a difficulty gets no board" {
  expect make(Outline.of_shape(:rectangle, 2, 2), each(:medium, :hard), 1) fails :no_board
}

test "every outline within 4 by 4 has an easy board" {
  var outline_count = 0
  for cells in 0..1 << 16 {
    rows = List.filled_by(4, row => ((cells >> (4 * row)) & 15).to_radix(2, 4))
    outline = Outline.of_drawing(rows.join("\n").replace("1", "#").replace("0", ".")) catch _ {
      continue
    }

    outline_count += 1
    puzzle = make(outline, :easy, u64(cells))
    expect plain.level_of(plain.tiles_of(puzzle.board)) == 0
  }

  // A 4 by 4 grid has 11,506 connected sets of cells, and 16 of them are single cells.
  expect outline_count == 11_490
}

test "even two tiles are scrambled" (seed: u64) {
  var rng = random.new(seed)
  solution = plain.board_of(["╶╴"])
  expect scrambled(solution, edit rng).wires != solution.wires
}

test "a board of the default size has enough trials to feel its difficulty" {
  (difficulty, least) = each((Difficulty.medium, 2), (Difficulty.hard, 6))
  puzzle = make(Outline.of_shape(:rectangle, 7, 7), difficulty, u64(each(0..5)))
  expect puzzle.hints.count(hint => hint.has_trial()) >= least
}

test "given tiles lie as in the solution, and nothing else changes, unless they make it easier" (
  picks: List<u8>,
  difficulty: Difficulty,
  seed: u64,
) {
  set_time_limit(120s)
  outline = Outline.of_shape(:rectangle, 7, 7)
  given = picks.map(pick => outline.grid.cell(pick % 7, pick / 7 % 7))
  usual = make(outline, difficulty, seed)
  wires = List.filled_by(usual.solution.size, cell => {
    if given.has(u32(cell)) { usual.solution[cell] } else { usual.board.wires[cell] }
  })

  if wires == usual.solution {
    expect make(outline, difficulty, seed, given) fails :nothing_to_turn
    return
  }

  places = given.map(cell => (outline.grid.column(cell), outline.grid.row(cell)))
  level = plain.level_of(plain.tiles_of(Board { ..usual.board, wires }), places)
  needed = Difficulty.all[level else panic("the reader is stuck")]
  if needed != difficulty {
    expect make(outline, difficulty, seed, given) fails NoPuzzle.too_easy(needed)
    return
  }

  puzzle = make(outline, difficulty, seed, given)
  expect puzzle.board == Board { ..usual.board, wires } and puzzle.solution == usual.solution
  expect puzzle.hints == usual.hints and puzzle.trials == usual.trials
}

test "all but one of the tiles that lie wrong can be given, but not all" {
  outline = Outline.of_shape(:rectangle, 4, 3)
  usual = make(outline, :easy, 2)
  wrong = List
    .filled_by(usual.solution.size, cell => u32(cell))
    .filter(cell => usual.board.wires[cell] != usual.solution[cell])
  expect make(outline, :easy, 2, wrong[1..]) succeeds
  expect make(outline, :easy, 2, wrong) fails :nothing_to_turn
}
