import random
import ./outline { Outline, Shape }
import ./plain { Choices, Place }
import ./reference/hints { reference_hints }
import ./repair { Repairer }
import ./samples { Small }
import ./solver { Difficulty, Solver }
import ./tile { Facts, Side }
import ./tree { Tree }

pub fn hints_for(board: Board, steps: [Step], findings: [Finding]) -> Hints {
  var explainer = Explainer()
  explainer.start(board)
  explainer.add(steps, findings)
  _ = explainer.mark_unused()
  explainer.into_hints()
}

// Returns the tree that the rows draw, with the hints for as much of it as can be deduced.
pub fn board_and_hints(rows: [Str]) -> (Board, List<Hint>, List<Trial>) {
  tree = plain.tree_of(rows)
  var solver = Solver.new(tree, :hard)
  solver.deduce(tree)
  hints = hints_for(tree.board, solver.steps, solver.findings)
  (tree.board, hints.list, hints.trials)
}

// Whether a reader who knows only the choices that are left can see that this one is wrong.
fn is_refuted(
  edit choices: Choices,
  place: Place,
  wires: Int,
  hint: Hint,
  found: read Trial?,
) -> Bool {
  is_misfit = [0, 1, 2, 3].any(side => {
    others = choices.get(plain.beside(place, side)) else [0]
    plain.points(hint.facts().sides(), side)
      and others.all(other => plain.points(other, side + 2) != plain.points(wires, side))
  })

  if is_misfit { return true }
  trial = found else return false
  match trial.fault {
    :closes_loop => plain.closes_loop(choices, place, wires)
    :seals_group => plain.seals_group(edit choices, place, wires)
  }
}

fn expect_checkable(outline: Outline, difficulty: Difficulty, seed: u64) {
  var rng = random.new(seed)
  var tree = Tree.grow(outline, edit rng)
  var repairer = Repairer(outline.grid, difficulty)
  expect repairer.repair(edit tree, edit rng)
  solver = repairer.solver
  tiles = plain.tiles_of(tree.board)
  var choices = plain.all_choices(tiles)
  hints = hints_for(tree.board, solver.steps, solver.findings)
  var trial_at = 0
  for hint in hints.list {
    trial = if hint.has_trial() { hints.trials.get(trial_at) } else { none }
    trial_at += Int(hint.has_trial())
    place = (tree.board.grid.column(hint.cell()), tree.board.grid.row(hint.cell()))
    (from, left) = (plain.listed(hint.from()), plain.listed(hint.left()))
    expect from == plain.turns(tiles[place]) or from == choices[place]
    expect left.size < choices[place].size
    for wires in from {
      expect left.has(wires) or is_refuted(edit choices, place, wires, hint, trial)
    }

    choices[place] = left
  }

  for place, wires in tiles { expect choices[place] == [wires] }
}

test "a reader can check each hint, and ends up with the solution" (
  shape: Shape,
  width: Small,
  height: Small,
  difficulty: Difficulty,
  seed: u64,
) {
  expect_checkable(Outline.of_shape(shape, width, height), difficulty, seed)
}

test "a hint about a sealed group cites the wire that its tile already has" {
  expect_checkable(Outline.of_shape(:diamond, 10, 11), :hard, 17_476)
}

test "a hint cites the border in place of a neighbor, and a dead end is left out" {
  tree = plain.tree_of(["┌─┐", "╵ ╵"])
  board = tree.board
  var solver = Solver.new(tree, :easy)
  solver.deduce(tree)
  hints = hints_for(board, solver.steps, solver.findings).list
  expect hints.map(hint => board.grid.name(hint.cell())) == ["A1", "B1", "C1", "A2", "C2"]
  expect hints[0].facts() == Facts { bare: Side.north.bit | Side.west.bit }
}

test "the hints are the reference's" (shape: Shape, difficulty: Difficulty, seed: u64) {
  var rng = random.new(seed)
  tree = Tree.grow(Outline.of_shape(shape, 70, 40), edit rng)
  var solver = Solver.new(tree, difficulty)
  solver.deduce(tree)
  expect hints_for(tree.board, solver.steps, solver.findings)
    == reference_hints(tree.board, difficulty)
}
