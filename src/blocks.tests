import random
import ./outline { Outline, Shape }
import ./planes { planes_for }

type Few = Int where 2 <= it <= 80

test "blocks end up with the same turns as the planes" (
  shape: Shape,
  width: Few,
  height: Few,
  seed: u64,
) {
  var rng = random.new(seed), blocks = Blocks()
  tree = Tree.grow(Outline.of_shape(shape, width, height), edit rng)
  var planes = planes_for(tree), is_stale = true
  expect planes.propagate(Int.max_value(), (_, _) => {})
  for row in 0..blocks.cover(tree.board.grid) { blocks.fill_row(tree, row) }
  while is_stale {
    for at in blocks.per_row..blocks.size() - blocks.per_row { blocks.narrow(at) }
    is_stale = false
    for at in blocks.per_row..blocks.size() - blocks.per_row {
      if blocks.stale_sides(at) != 0 { is_stale = true }
    }
  }

  for cell in 0..u32(tree.board.grid.cell_count()) {
    spot = blocks.spot(cell)
    wires = tree.board.wires[cell]
    certain = wires & ~planes.undecided_sides(cell)
    expect blocks.wires(spot) == wires
    for side in 0..4 { expect blocks.certain(spot, side) == (certain >> side) & 1 }
    for at, turns in blocks.turns(spot.block, spot.row) {
      expect (turns >> spot.column) & 1
        == (planes.words[cell / 64].turns[at + 1] >> (cell % 64)) & 1
    }
  }
}
