import random
import ./outline { Outline, Shape }
import ./plain

type Small = Int where 2 <= it <= 12

fn expect_same_as_plain(tree: Tree, allowed: Difficulty) {
  board = tree.board
  var solver = Solver.new(tree, allowed)
  solver.deduce()
  tiles = plain.tiles_of(board)
  for (column, row), expected in plain.deduce(tiles, Int(allowed)) {
    expect plain.listed(solver.options(board.grid.cell(column, row))) == expected
    expect expected.has(tiles[(column, row)])
  }

  if solver.first_unsettled(0) is none { expect plain.level_of(tiles) == Int(solver.needed) }
}

test "the solver deduces just what the plain version does" (
  shape: Shape,
  width: Small,
  height: Small,
  allowed: Difficulty,
  seed: u64,
) {
  var rng = random.new(seed)
  expect_same_as_plain(Tree.grow(Outline.of_shape(shape, width, height), edit rng), allowed)
}

test "so it does on boards that are more than a word wide" {
  var rng = random.new(each(0..4))
  tree = Tree.grow(Outline.of_shape(:rectangle, 70, 9), edit rng)
  expect_same_as_plain(tree, each(Difficulty.all))
}

fn needed_for(rows: [Str]) -> Difficulty? {
  var solver = Solver.new(plain.tree_of(rows), :hard)
  solver.deduce()
  if solver.first_unsettled(0) is none { solver.needed } else { none }
}

test "a board needs the hardest reasoning that was used" {
  expect needed_for(["╶╴"]) == :easy
  expect needed_for(["╶┬┐╷", "╶┤├┤", "╶┘╵╵"]) == :medium
  expect needed_for(["╷╶┬╴", "└┬┤╷", "╶┤├┘", "╶┘└╴"]) == :hard
}

test "a board with two solutions is left unsettled" {
  expect needed_for(["╶┐┌╴", "┌┤├┐", "╵└┘╵"]) is none
}

test "a sealed group is only a trial if it would leave a lamp dark" {
  is_trial = each(false, true)
  tree = plain.tree_of(if is_trial { ["╷╷╷", "│││", "└┴┘"] } else { ["╷╷", "││", "└┘"] })
  expect (Solver.new(tree, :hard).seal_trial(tree.board.supply) is not none) == is_trial
}

test "a turn is ruled out if two of its wires would enter one group" {
  var rng = random.new(24)
  tree = Tree.grow(Outline.of_shape(:oval, 11, 10), edit rng)
  expect_same_as_plain(tree, each(:medium, :hard))
}
