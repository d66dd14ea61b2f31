// Makes a board of the difficulty that the editor asked for.
import random { Rng }
import ./board { Board }
import ./explain
import ./grid { Cell }
import ./hint { Hints }
import ./outline { Outline }
import ./puzzle { Puzzle }
import ./repair { repair, rewire_at }
import ./solver { Difficulty }
import ./swaps { SwapSearch }
import ./tile { turned }
import ./tree { Tree }

// A tree whose tiles can be solved by deduction, and the hints that do it.
data Draft { tree: Tree, hints: Hints, trial_count: Int }

// The search for any board of the right difficulty gives up after trees with this many cells in
// all, but not before it has tried a few.
const cells_to_search = 5_000_000
const min_attempts = 4

// The search for a livelier board stops after variations with this many tiles in all.
const tiles_to_vary = 200_000

// Returns none if no board of that difficulty was found.
pub fn make(outline: Outline, difficulty: Difficulty, seed: u64) -> Puzzle? {
  var rng = random.new(seed)
  var draft = try first_draft(outline, difficulty, edit rng)
  enliven(edit draft, outline, difficulty, edit rng)
  board = scrambled(draft.tree.board, edit rng)
  Puzzle.checked(board, take draft.hints.list, take draft.hints.trials, draft.tree.board.wires)
    else panic("the puzzle failed its checks")
}

// A large tree nearly always needs the hardest reasoning that's allowed, but a small one seldom
// does.
fn first_draft(outline: Outline, difficulty: Difficulty, edit rng: Rng) -> Draft? {
  for _ in 0..max(min_attempts, cells_to_search / outline.grid.cell_count()) {
    tree = Tree.grow(outline, edit rng)
    if draft_from(tree, difficulty, edit rng) is some(draft) { return draft }
  }

  none
}

// A small board that needs just one trial is hardly harder than an easy one. So this moves a wire
// at random, again and again, and keeps each variation that needs at least as many trials.
fn enliven(edit draft: Draft, outline: Outline, difficulty: Difficulty, edit rng: Rng) {
  var search = SwapSearch.new()
  for _ in 0..tiles_to_vary / outline.tile_count {
    if draft.trial_count >= enough_trials(difficulty, outline.tile_count) { return }
    var tree = copy draft.tree
    rewire_at(edit tree, random_tile(outline, edit rng), edit search, edit rng)
    variation = draft_from(tree, difficulty, edit rng) else continue
    if variation.trial_count >= draft.trial_count { draft = variation }
  }
}

fn draft_from(take tree: Tree, difficulty: Difficulty, edit rng: Rng) -> Draft? {
  solver = try repair(edit tree, difficulty, edit rng)
  if solver.needed != difficulty { return none }
  hints = explain.hints_for(tree.board, solver.steps, solver.findings)
  Draft { trial_count: hints.trials.size, tree, hints }
}

fn random_tile(outline: Outline, edit rng: Rng) -> Cell {
  loop {
    cell = u32(rng.below(outline.grid.cell_count()))
    if outline.has(cell) { return cell }
  }
}

fn enough_trials(difficulty: Difficulty, tile_count: Size) -> Int {
  match difficulty {
    :easy => 0
    :medium => tile_count.ceil_div(25)
    :hard => tile_count.ceil_div(8)
  }
}

// Turns each tile at random. The result is never the solution itself.
fn scrambled(solution: Board, edit rng: Rng) -> Board {
  var board = copy solution
  while board.wires == solution.wires {
    for edit wires in board.wires {
      if wires != 0 { wires = turned(wires, rng.below(4)) }
    }
  }

  board
}
