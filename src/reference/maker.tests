// Makes a board of the difficulty that the editor asked for.
import random { Rng }
import ../board { Board }
import ./explain
import ../grid { Cell }
import ./hint { Hint }
import ./outline { Outline }
import ./repair { repair, rewire_at }
import ../solver { Difficulty }
import ../tile { Sides, turned }
import ./tree { Tree }

pub data Puzzle { board: Board, hints: List<Hint>, solution: List<Sides> }

// A tree whose tiles can be solved by deduction, and the hints that do it.
data Draft { tree: Tree, hints: List<Hint>, trial_count: Int }

// The search for any board of the right difficulty gives up after trees with this many tiles in
// all, but not before it has tried a few. Blank cells take time too, so this many count as a tile.
const tiles_to_search = 5_000_000
const blanks_per_tile = 64
const min_attempts = 4

// The search for a livelier board stops after variations with this many tiles in all.
const tiles_to_vary = 200_000

// Returns none if no board of that difficulty was found.
pub fn make(outline: Outline, difficulty: Difficulty, seed: u64) -> Puzzle? {
  var rng = random.new(seed)
  var draft = try first_draft(outline, difficulty, edit rng)
  enliven(edit draft, outline, difficulty, edit rng)
  board = scrambled(draft.tree.board, edit rng)
  Puzzle { board, hints: take draft.hints, solution: draft.tree.board.wires }
}

// A large tree nearly always needs the hardest reasoning that's allowed, but a small one seldom
// does.
fn first_draft(outline: Outline, difficulty: Difficulty, edit rng: Rng) -> Draft? {
  for _ in 0..max_attempts(outline) {
    tree = Tree.grow(outline, edit rng)
    if draft_from(tree, difficulty, edit rng) is some(draft) { return draft }
  }

  none
}

fn max_attempts(outline: Outline) -> Int {
  blank_count = outline.grid.cell_count() - outline.tile_count
  max(min_attempts, tiles_to_search / (outline.tile_count + blank_count / blanks_per_tile))
}

// A small board that needs just one trial is hardly harder than an easy one. So this moves a wire
// at random, again and again, and keeps each variation that needs at least as many trials.
fn enliven(edit draft: Draft, outline: Outline, difficulty: Difficulty, edit rng: Rng) {
  for _ in 0..tiles_to_vary / outline.tile_count {
    if draft.trial_count >= enough_trials(difficulty, outline.tile_count) { return }
    var tree = copy draft.tree
    rewire_at(edit tree, random_tile(outline, edit rng), edit rng)
    variation = draft_from(tree, difficulty, edit rng) else continue
    if variation.trial_count >= draft.trial_count { draft = variation }
  }
}

fn draft_from(take tree: Tree, difficulty: Difficulty, edit rng: Rng) -> Draft? {
  solver = try repair(edit tree, difficulty, edit rng)
  if solver.needed != difficulty { return none }
  steps = solver.into_steps()
  hints = explain.hints_for(tree.board, steps)
  Draft { trial_count: hints.count(hint => hint.trial is not none), tree, hints }
}

fn random_tile(outline: Outline, edit rng: Rng) -> Cell {
  loop {
    cell = u32(rng.below(outline.grid.cell_count()))
    if outline.has(cell) { return cell }
  }
}

fn enough_trials(difficulty: Difficulty, tile_count: Size) -> Int {
  match difficulty {
    :easy => 0
    :medium => tile_count.ceil_div(25)
    :hard => tile_count.ceil_div(8)
  }
}

// Turns each tile at random. The result is never the solution itself.
fn scrambled(solution: Board, edit rng: Rng) -> Board {
  var board = copy solution
  while board.wires == solution.wires {
    for edit wires in board.wires {
      if wires != 0 { wires = turned(wires, rng.below(4)) }
    }
  }

  board
}
