// Makes a board of the difficulty that the editor asked for.
import random { Rng }
import ./board { Board }
import ./explain { Explainer }
import ./grid { Cell }
import ./outline { Outline }
import ./puzzle { Puzzle }
import ./repair { Repairer }
import ./rules { is_in }
import ./solver { Difficulty, Solver }
import ./tile { Sides, turned }
import ./tree { Tree }

// A tree whose tiles can be solved by deduction, and the hints that do it.
data Draft { tree: Tree, explainer: Explainer, trial_count: Int }

// The search for any board of the right difficulty gives up after trees with this many tiles in
// all, but not before it has tried a few. Blank cells take time too, so this many count as a tile.
const tiles_to_search = 5_000_000
const blanks_per_tile = 64
const min_attempts = 4

// A smaller board takes too few passes for sweeps to pay.
const min_swept_tiles = 4000

// The search for a livelier board stops after variations with this many tiles in all.
const tiles_to_vary = 200_000

// If several of these apply, `make` fails with the first.
pub type NoPuzzle =
  // The search found no board of that difficulty.
  | no_board
  // The given tiles are all that lay wrong, so the board would be printed solved.
  | nothing_to_turn
  // A reader who uses the given tiles would need no more than this, which is less than was asked.
  | too_easy(Difficulty)

// It uses no port, so the puzzle depends on the arguments alone.
pub fn make(outline: Outline, difficulty: Difficulty, seed: u64, given: [Cell] = []) -> Puzzle
    uses nothing {
  claim if succeeds {
    result.outline == outline and result.difficulty == difficulty and result.given == given
  }

  // The reader has something to do.
  claim if succeeds { result.board.wires != result.solution }

  var rng = random.new(seed)
  Draft { tree, explainer, .. } =
    best_draft(outline, difficulty, edit rng) else fail NoPuzzle.no_board
  hints = explainer.into_hints()

  // The tiles are given last, so that the seed keeps its puzzle.
  board = with_given(scrambled(tree.board, edit rng), tree.board.wires, given)
  if board.wires == tree.board.wires { fail NoPuzzle.nothing_to_turn }
  needed = difficulty_with_given(tree, difficulty, given)
  if needed != difficulty { fail NoPuzzle.too_easy(needed) }

  solution = tree.into_board()
  Puzzle.checked(
    outline,
    difficulty,
    board,
    take hints.list,
    take hints.trials,
    take solution.wires,
    given,
  ) else panic("the puzzle failed its checks")
}

// A large tree nearly always needs the hardest reasoning that's allowed, but a small one seldom
// does.
fn best_draft(outline: Outline, difficulty: Difficulty, edit rng: Rng) -> Draft? {
  var repairer = Repairer(outline.grid, difficulty), explainer = Explainer()
  for _ in 0..max_attempts(outline) {
    var tree = Tree.grow(outline, edit rng)
    if outline.tile_count < min_swept_tiles {
      if not repairer.repair(edit tree, edit rng) or repairer.solver.needed != difficulty {
        continue
      }

      explain_steps(tree, repairer, edit explainer)
    } else {
      if not repairer.repair_by_sweeps(edit tree, edit rng) { continue }
      explainer.start(tree.board)
      repairer.solve(tree, (steps, findings) => explainer.add(steps, findings))
      if repairer.solver.needed != difficulty { continue }
    }

    trial_count = explainer.mark_unused()
    var draft = Draft { tree, explainer, trial_count }
    enliven(edit draft, outline, difficulty, edit repairer, edit rng)
    return draft
  }

  none
}

fn max_attempts(outline: Outline) -> Int {
  blank_count = outline.grid.cell_count() - outline.tile_count
  max(min_attempts, tiles_to_search / (outline.tile_count + blank_count / blanks_per_tile))
}

// A small board that needs just one trial is hardly harder than an easy one. So this moves a wire
// at random, again and again, and keeps each variation that needs at least as many trials.
fn enliven(
  edit draft: Draft,
  outline: Outline,
  difficulty: Difficulty,
  edit repairer: Repairer,
  edit rng: Rng,
) {
  var explainer = Explainer()
  for _ in 0..tiles_to_vary / outline.tile_count {
    if draft.trial_count >= enough_trials(difficulty, outline.tile_count) { return }
    var tree = copy draft.tree
    repairer.rewire_at(edit tree, random_tile(outline, edit rng), edit rng)
    if not repairer.repair(edit tree, edit rng) or repairer.solver.needed != difficulty { continue }

    // Explaining only ever leaves trials out.
    if repairer.solver.findings.size < draft.trial_count { continue }
    explain_steps(tree, repairer, edit explainer)
    trial_count = explainer.mark_unused()
    if trial_count < draft.trial_count { continue }
    (draft.tree, draft.trial_count) = (tree, trial_count)
    swap(edit draft.explainer, edit explainer)
  }
}

// Explains the tree that has just been repaired.
fn explain_steps(tree: Tree, repairer: Repairer, edit explainer: Explainer) {
  explainer.start(tree.board)
  explainer.add(repairer.solver.steps, repairer.solver.findings)
}

fn random_tile(outline: Outline, edit rng: Rng) -> Cell {
  loop {
    cell = u32(rng.below(outline.grid.cell_count()))
    if outline.has(cell) { return cell }
  }
}

fn enough_trials(difficulty: Difficulty, tile_count: Size) -> Int {
  match difficulty {
    :easy => 0
    :medium => tile_count.ceil_div(25)
    :hard => tile_count.ceil_div(8)
  }
}

// Returns how hard a tree is for a reader who starts with the given tiles fixed. Help never makes
// it harder than it `usually` is, so only the easier kinds of reasoning have to be tried.
fn difficulty_with_given(tree: Tree, usually: Difficulty, given: [Cell]) -> Difficulty {
  if given.is_empty() or usually is :easy { return usually }
  var solver = Solver(tree, if usually is :hard { :medium } else { :easy })
  for cell in given { solver.settle(cell) }
  solver.deduce_in_parts(tree, (_, _) => {})
  if solver.first_unsettled(0) is none { solver.needed } else { usually }
}

// Turns each tile at random. The result is never the solution itself.
fn scrambled(solution: Board, edit rng: Rng) -> Board {
  claim result.wires != solution.wires

  var board = copy solution
  while board.wires == solution.wires {
    for edit wires in board.wires {
      if wires != 0 { wires = turned(wires, rng.below(4)) }
    }
  }

  board
}

// Turns the given tiles as they are in the solution.
fn with_given(take board: Board, solution: [Sides], given: [Cell]) -> Board {
  claim result.grid == (old board).grid and result.supply == (old board).supply
  claim every cell in 0..result.wires.size {
    result.wires[cell] == if is_in(given, cell) { solution[cell] } else { (old board).wires[cell] }
  }

  for cell in given { board.wires[cell] = solution[cell] }
  board
}
