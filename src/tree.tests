import random
import ./outline { Shape }
import ./plain
import ./reference/outline as reference_outline
import ./reference/tree as reference
import ./samples { Small }

test "a tree fills its outline" (shape: Shape, width: Small, height: Small, seed: u64) {
  outline = Outline.of_shape(shape, width, height)
  var rng = random.new(seed)
  board = Tree.grow(outline, edit rng).board
  expect plain.is_solved(plain.tiles_of(board))
  for cell, wires in board.wires { expect (wires != 0) == outline.has(u32(cell)) }
}

type Few = Int where 2 <= it <= 140

test "a tree is the reference's, and uses as many random numbers" (
  shape: Shape,
  width: Few,
  height: Few,
  seed: u64,
) {
  var rng = random.new(seed), reference_rng = random.new(seed)
  outline = reference_outline.Outline.of_shape(shape, width, height)
  expected = reference.Tree.grow(outline, edit reference_rng).board
  expect Tree.grow(Outline.of_shape(shape, width, height), edit rng).board == expected
  expect rng.next() == reference_rng.next()
}

test "a cross is used if the outline needs one" {
  var rng = random.new(1)
  board = Tree.grow(Outline.of_drawing(".#\n###\n.#"), edit rng).board
  expect board.wires == plain.board_of([" ╷ ", "╶┼╴", " ╵ "]).wires
}
