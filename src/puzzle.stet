// A puzzle that's fit to print. The only way to get one is to pass the checks, so the code that
// grows, solves and repairs a board can be as clever as it likes.
import ./board { Board }
import ./check_hints
import ./check_request
import ./check_solution
import ./grid { Cell }
import ./hint { Hint, Trial }
import ./outline { Outline }
import ./paths { max_traced }
import ./rules {
  agrees_with_all, are_paired, fills, follows, suits, is_solution, is_sound_near, is_turning,
  powers_every_tile, trial_count,
}
import ./solver { Difficulty }
import ./tile { Sides }

pub type Puzzle {
  pub readonly outline: Outline,
  pub readonly difficulty: Difficulty,
  pub readonly board: Board,
  pub readonly hints: List<Hint>,
  pub readonly trials: List<Trial>,
  pub readonly solution: List<Sides>,
  pub readonly given: List<Cell>,
}
  // The board has the outline's shape, and the hints are of the difficulty's kinds.
  claim fills(@board, @outline) and suits(@trials, @difficulty)
  // The supply is on a tile, and there's a lamp. The solution has no loose ends or loops, and
  // reaches every lamp.
  claim is_solution(@board, @solution)
  // No reader is left with a dark tile.
  claim powers_every_tile(@board, @solution)
  // There's no other.
  claim every wiring: List<Sides> {
    if is_solution(@board, wiring) { wiring == @solution }
  }
  // Each hint follows from the tiles and the earlier hints alone.
  claim every at in 0..@hints.size { follows(@board, @hints[..at], @hints[at], @trials) }
  // Each hint that needs a trial has its own, which is true of its tile, and none is left over.
  claim are_paired(@board, @hints, @trials)
  // No reader has to trace a loop or a sealed group of more than 24 tiles.
  claim every trial in @trials { trial.group.size <= 24 }
  // No hint misleads, and a reader who follows them all has solved the puzzle.
  claim agrees_with_all(@hints, @solution)
  claim every wiring: List<Sides> {
    if is_turning(@board, wiring) and agrees_with_all(@hints, wiring) { wiring == @solution }
  }
  // No tile is in the padding, where it wouldn't be drawn and could join one row to the next.
  claim every cell in 0..@board.wires.size { @board.wires[cell] == 0 or @board.grid.shows(cell) }
  // Each given cell has a tile, which already lies as it does in the solution.
  claim every cell in @given {
    cell < @solution.size and @solution[cell] != 0 and @board.wires[cell] == @solution[cell]
  }

pub fn Puzzle.checked(
  outline: Outline,
  difficulty: Difficulty,
  take board: Board,
  take hints: List<Hint>,
  take trials: List<Trial>,
  take solution: List<Sides>,
  given: [Cell] = [],
) -> Puzzle? {
  claim if result is some(puzzle) {
    puzzle.outline == outline
      and puzzle.difficulty == difficulty
      and puzzle.board == old board
      and puzzle.hints == old hints
      and puzzle.trials == old trials
      and puzzle.solution == old solution
      and puzzle.given == given
  }

  if not check_request.has_outline(board, outline) { return none }
  if not check_request.has_difficulty(trials, difficulty) { return none }
  if not has_blank_padding(board) { return none }
  if trials.any(trial => trial.group.size > max_traced) { return none }
  if not check_solution.solves(board, solution) { return none }
  if given.any(cell => solution[cell] == 0 or board.wires[cell] != solution[cell]) { return none }
  if not check_hints.lead_to(board, hints, trials, solution) { return none }
  prove every wiring: List<Sides> {
    if is_solution(board, wiring) { agrees_with_all(hints, wiring) }
  } by {
    solution_agrees(board, hints, trials, wiring, hints.size)
  }

  Puzzle { outline, difficulty, board, hints, trials, solution, given }
}

fn has_blank_padding(board: Board) -> Bool {
  claim if result {
    every cell in 0..board.wires.size { board.wires[cell] == 0 or board.grid.shows(cell) }
  }

  grid = board.grid
  for row in 0..grid.height + 2 {
    shown = if 1 <= row <= grid.height { grid.width } else { 0 }
    for column in shown..grid.stride {
      if board.wires[row * grid.stride + column] != 0 { return false }
    }
  }

  true
}

// Any solution agrees with the first hint, and so with the second, and so on.
proof fn solution_agrees(
  board: Board,
  hints: [Hint],
  trials: [Trial],
  wiring: List<Sides>,
  count: Int,
) {
  require 0 <= count <= hints.size, is_solution(board, wiring)
  require every at in 0..hints.size { follows(board, hints[..at], hints[at], trials) }
  decreases count
  claim agrees_with_all(hints[..count], wiring)

  if count > 0 {
    solution_agrees(board, hints, trials, wiring, count - 1)
    hint = hints[count - 1]

    // A solution breaks no rule anywhere, so it breaks none where the hint looks.
    prove is_sound_near(board, wiring, hint, trials, trial_count(hints[..count - 1]))
  }
}
