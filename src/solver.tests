import random
import ./outline { Outline, Shape }
import ./plain
import ./reference/solver as reference
import ./samples { Small, needs_loop, needs_seal, two_solutions }

fn expect_same_as_plain(tree: Tree, allowed: Difficulty, given: [plain.Place] = []) {
  board = tree.board
  var solver = Solver.new(tree, allowed)
  for (column, row) in given { solver.settle(board.grid.cell(column, row)) }
  solver.deduce(tree)
  tiles = plain.tiles_of(board)
  for (column, row), expected in plain.deduce(tiles, Int(allowed), given) {
    expect plain.listed(solver.options(board.grid.cell(column, row))) == expected
    expect expected.has(tiles[(column, row)])
  }

  if solver.first_unsettled(0) is none { expect plain.level_of(tiles, given) == Int(solver.needed) }
}

test "the solver deduces just what the plain version does" (
  shape: Shape,
  width: Small,
  height: Small,
  allowed: Difficulty,
  seed: u64,
) {
  var rng = random.new(seed)
  expect_same_as_plain(Tree.grow(Outline.of_shape(shape, width, height), edit rng), allowed)
}

test "so it does on boards that are more than a word wide" {
  var rng = random.new(each(0..4))
  tree = Tree.grow(Outline.of_shape(:rectangle, 70, 9), edit rng)
  expect_same_as_plain(tree, each(Difficulty.all))
}

test "so it does if it starts with some given tiles settled" (
  shape: Shape,
  is_wide: Bool,
  allowed: Difficulty,
  seed: u64,
) {
  set_time_limit(120s)
  var rng = random.new(seed)
  (width, height) = if is_wide { (70, 5) } else { (12, 12) }
  tree = Tree.grow(Outline.of_shape(shape, width, height), edit rng)
  rarity = 2 + rng.below(30)
  var given = List<plain.Place>()
  for place, _ in plain.tiles_of(tree.board) {
    if rng.below(rarity) == 0 { given.push(place) }
  }

  expect_same_as_plain(tree, allowed, given)
}

fn needed_for(rows: [Str]) -> Difficulty? {
  tree = plain.tree_of(rows)
  var solver = Solver.new(tree, :hard)
  solver.deduce(tree)
  if solver.first_unsettled(0) is none { solver.needed } else { none }
}

test "a board needs the hardest reasoning that was used" {
  expect needed_for(["╶╴"]) == :easy
  expect needed_for(needs_loop) == :medium
  expect needed_for(needs_seal) == :hard
}

test "a board with two solutions is left unsettled" { expect needed_for(two_solutions) is none }

test "a sealed group is only a trial if it would leave a lamp dark" {
  is_trial = each(false, true)
  tree = plain.tree_of(if is_trial { ["╷╷╷", "│││", "└┴┘"] } else { ["╷╷", "││", "└┘"] })
  var solver = Solver.new(tree, :hard)
  solver.groups.separate(0, tree.board.wires)
  expect (solver.seal_at(tree, tree.board.supply) is not none) == is_trial
}

test "a turn is ruled out if two of its wires would enter one group" {
  var rng = random.new(24)
  tree = Tree.grow(Outline.of_shape(:oval, 11, 10), edit rng)
  expect_same_as_plain(tree, each(:medium, :hard))
}

fn each_cell(at: Int, cells: u64, visit: fn(Cell)) {
  var remaining = cells
  first = u32(at * 64)
  while remaining != 0 {
    visit(first | u32(remaining.trailing_zeros()))
    remaining &= remaining - 1
  }
}

test "it takes the reference's steps, in the same order" (
  shape: Shape,
  allowed: Difficulty,
  seed: u64,
) {
  var rng = random.new(seed)
  tree = Tree.grow(Outline.of_shape(shape, 100, 60), edit rng)
  var solver = Solver.new(tree, allowed), expected = reference.Solver.new(tree.board, allowed)
  solver.deduce(tree)
  expected.deduce()
  var cells = List<Cell>(), trial_count = 0
  for step in solver.steps {
    each_cell(step.word, step.cells, cell => cells.push(cell))
    if step.cells != 0 { continue }
    finding = solver.findings[trial_count]
    trial = expected.steps[cells.size].trial else panic("the reference has no trial here")
    tiles = finding.group.tiles()
    expect finding.supposed == trial.supposed
    expect trial.group == if finding.fault is :seals_group { tiles.sorted() } else { copy tiles }
    cells.push(finding.cell)
    trial_count += 1
  }

  expect cells == expected.steps.map(step => step.cell) and solver.needed == expected.needed
}
