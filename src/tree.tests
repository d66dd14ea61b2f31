import random
import ./outline { Shape }
import ./plain
import ./reference/outline as reference_outline
import ./reference/tree as reference
import ./tile

type Small = Int where 2 <= it <= 9

test "a tree fills its outline" (shape: Shape, width: Small, height: Small, seed: u64) {
  outline = Outline.of_shape(shape, width, height)
  var rng = random.new(seed)
  board = Tree.grow(outline, edit rng).board
  expect plain.is_solved(plain.tiles_of(board))
  for cell, wires in board.wires { expect (wires != 0) == outline.has(u32(cell)) }
}

type Few = Int where 2 <= it <= 140

test "a tree is the reference's, and uses as many random numbers" (
  shape: Shape,
  width: Few,
  height: Few,
  seed: u64,
) {
  var rng = random.new(seed), reference_rng = random.new(seed)
  outline = reference_outline.Outline.of_shape(shape, width, height)
  expected = reference.Tree.grow(outline, edit reference_rng).board
  expect Tree.grow(Outline.of_shape(shape, width, height), edit rng).board == expected
  expect rng.next() == reference_rng.next()
}

test "a cross is used if the outline needs one" {
  var rng = random.new(1)
  board = Tree.grow(Outline.of_drawing(".#\n###\n.#"), edit rng).board
  expect board.wires == plain.board_of([" ╷ ", "╶┼╴", " ╵ "]).wires
}

fn Tree.swaps(edit self, edge: Edge, max_climb: Int) -> List<Swap> {
  var swaps = List<Swap>()
  @each_swap(edge, max_climb, swap => swaps.push(swap))
  swaps
}

test "a tree is still a tree after any swaps" (shape: Shape, width: Small, seed: u64) {
  outline = Outline.of_shape(shape, width, width)
  var rng = random.new(seed)
  var tree = Tree.grow(outline, edit rng)
  for _ in 0..40 {
    cell = outline.grid.cell(rng.below(width), rng.below(width))
    side = Side.all[rng.below(4)]
    is_between_tiles = outline.has(cell) and outline.has(outline.grid.neighbor(cell, side))
    if not is_between_tiles or tile.has(tree.board.wires[cell], side) { continue }

    // The loop has at least four edges, so there are at least three to take away.
    swaps = tree.swaps(Edge { cell, side }, outline.tile_count)
    expect swaps.size >= 3
    short = tree.swaps(Edge { cell, side }, 3)
    expect short == swaps or (short.is_empty() and swaps.size > 3)

    tree.apply(swaps[rng.below(swaps.size)])
    expect plain.is_solved(plain.tiles_of(tree.board))
    expect not tree.is_climbed.has(true)
  }
}
