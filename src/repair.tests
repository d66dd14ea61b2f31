import random
import ./outline { Outline, Shape }
import ./plain
import ./samples { Small }

fn expect_repairable(outline: Outline, difficulty: Difficulty, seed: u64) {
  var rng = random.new(seed)
  var tree = Tree.grow(outline, edit rng)
  var repairer = Repairer(outline.grid, difficulty)
  expect repairer.repair(edit tree, edit rng)
  solver = repairer.solver
  tiles = plain.tiles_of(tree.board)
  expect tiles.size == outline.tile_count and plain.is_solved(tiles)
  expect plain.level_of(tiles) == Int(solver.needed) and Int(solver.needed) <= Int(difficulty)
  expect plain.count_solutions(tiles) == 1
}

test "a repaired tree has one solution, which deduction finds" (
  shape: Shape,
  width: Small,
  height: Small,
  difficulty: Difficulty,
  seed: u64,
) {
  expect_repairable(Outline.of_shape(shape, width, height), difficulty, seed)
}

test "a board with holes and narrow passages can be repaired" (difficulty: Difficulty, seed: u64) {
  drawing = "####.####\n#########\n####.####\n.#.....#.\n####.####\n#########\n####.####"
  expect_repairable(Outline.of_drawing(drawing), difficulty, seed)
}

test "each pass leaves far fewer places to repair" {
  difficulty = each(Difficulty.all)
  var rng = random.new(1), stall_counts = List<Int>()
  var tree = Tree.grow(Outline.of_shape(:rectangle, 150, 150), edit rng)
  var repairer = Repairer(tree.board.grid, difficulty)
  for pass in 0..2 {
    repairer.solver.restart(tree)
    stall_counts.push(
      repairer.rewire_where_stuck(
        edit tree,
        pass,
        edit rng,
        (edit solver, now) => solver.deduce(now),
      )
    )
  }

  expect stall_counts[0] > 100 and stall_counts[1] < stall_counts[0] / 4
}

test "two repairs that undo each other don't go on forever" {
  expect_repairable(Outline.of_shape(:diamond, 12, 12), :medium, 29)
}

test "sweeps lead to the same repairs" (
  shape: Shape,
  difficulty: Difficulty,
  is_narrow: Bool,
  seed: u64,
) {
  outline = if is_narrow { Outline.of_shape(shape, 3, 30) } else { Outline.of_shape(shape, 90, 70) }
  var rng = random.new(seed)
  var tree = Tree.grow(outline, edit rng), repairer = Repairer(outline.grid, difficulty)
  var swept = copy tree, swept_rng = copy rng, sweeper = copy repairer
  expect sweeper.repair_by_sweeps(edit swept, edit swept_rng)
    == repairer.repair(edit tree, edit rng)
  expect swept.board == tree.board and swept_rng.next() == rng.next()
}
