// Makes a board of the difficulty that the editor asked for.
import random { Rng }
import ./board { Board }
import ./explain
import ./outline { Outline }
import ./puzzle { Puzzle }
import ./repair { repair }
import ./solver { Difficulty, Step }
import ./tile { turned }
import ./tree { Tree }

// A solved board, and the steps that deduce it.
data Draft { solution: Board, steps: List<Step> }

// The search for a livelier board stops after trees with this many tiles in all.
const tiles_to_compare = 30_000

// The search for any board of the right difficulty gives up after trees with this many cells in
// all, but not before it has tried a few.
const cells_to_search = 5_000_000
const min_attempts = 4

// Returns none if no board of that difficulty was found.
pub fn make(outline: Outline, difficulty: Difficulty, seed: u64) -> Puzzle? {
  var rng = random.new(seed)
  Draft { solution, steps } = take try draft(outline, difficulty, edit rng)
  board = scrambled(solution, edit rng)
  hints = explain.hints_for(board, steps)
  Puzzle.checked(board, hints, take solution.wires) else panic("the puzzle failed its checks")
}

// A small board often needs its hardest reasoning just once, or not at all. So this grows many
// trees, and keeps the one with the most trials. A large board has plenty at the first attempt.
fn draft(outline: Outline, difficulty: Difficulty, edit rng: Rng) -> Draft? {
  var best: Draft? = none, most_trials = -1
  for attempt in 1..=max(min_attempts, cells_to_search / outline.grid.cell_count()) {
    var tree = Tree.grow(outline, edit rng)
    if repair(edit tree, difficulty, edit rng) is some(solver) and solver.needed == difficulty {
      trial_count = solver.trial_count()
      if trial_count > most_trials {
        most_trials = trial_count
        best = Draft { solution: tree.board, steps: solver.steps }
      }
    }

    has_compared_enough = attempt * outline.tile_count >= tiles_to_compare
    if most_trials >= enough_trials(difficulty, outline.tile_count) { break }
    if best is not none and has_compared_enough { break }
  }

  best
}

fn enough_trials(difficulty: Difficulty, tile_count: Size) -> Int {
  match difficulty {
    :easy => 0
    :medium => tile_count.ceil_div(25)
    :hard => tile_count.ceil_div(8)
  }
}

// Turns each tile at random. The result is never the solution itself.
fn scrambled(solution: Board, edit rng: Rng) -> Board {
  var board = copy solution
  while board.wires == solution.wires {
    for edit wires in board.wires {
      if wires != 0 { wires = turned(wires, rng.below(4)) }
    }
  }

  board
}
