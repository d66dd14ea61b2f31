import random
import ./outline { Outline, Shape }
import ./repair { Repairer }
import ./solver { Solver }

test "a solver that goes on from a sweep gets stuck in the same place" (
  shape: Shape,
  allowed: Difficulty,
  seed: u64,
) {
  outline = Outline.of_shape(shape, 80, 50)
  var rng = random.new(seed), sweep = Sweep(allowed), repairer = Repairer(outline.grid, allowed)
  var tree = Tree.grow(outline, edit rng)
  for _ in 0..4 {
    var resumed = Solver.on_grid(outline.grid, allowed), expected = Solver.new(tree, allowed)
    expect sweep.run(tree)
    resumed.resume(tree, sweep)
    resumed.deduce(tree)
    expected.deduce(tree)
    for cell in 0..u32(outline.grid.cell_count()) {
      expect resumed.undecided_sides(cell) == expected.undecided_sides(cell)
      if outline.has(cell) and expected.options(cell).count_ones() > 1 {
        expect resumed.options(cell) == expected.options(cell)
      }
    }

    // The lessons are then tried on a tree where many of them no longer hold.
    sweep.learn(tree, resumed.findings)
    for _ in 0..100 {
      cell = u32(rng.below(outline.grid.cell_count()))
      if outline.has(cell) { repairer.rewire_at(edit tree, cell, edit rng) }
    }
  }
}

fn expect_trials_repeated(allowed: Difficulty, seed: u64) {
  var rng = random.new(seed), sweep = Sweep(allowed)
  tree = Tree.grow(Outline.of_shape(:oval, 70, 40), edit rng)
  var solver = Solver.new(tree, allowed)
  solver.deduce(tree)
  expect sweep.run(tree)
  sweep.learn(tree, solver.findings)
  expect sweep.run(tree)
  for cell in 0..u32(tree.board.grid.cell_count()) {
    expect ((sweep.unsettled[cell / 64] >> (cell % 64)) & 1 == 1)
      == (solver.undecided_sides(cell) != 0)
  }
}

test "a sweep repeats all of the solver's trials on the same tree" (
  allowed: Difficulty,
  seed: u64,
) {
  expect_trials_repeated(allowed, seed)
}

test "that includes a loop that passes a tile which its own tile is really wired to" {
  expect_trials_repeated(:hard, 19)
}

test "a board with few lamps is left to the solver" {
  var rng = random.new(1), sweep = Sweep(:hard)
  expect not sweep.run(Tree.grow(Outline.of_shape(:rectangle, 1, 500), edit rng))
}
