import random
import ./outline { Outline, Shape }
import ./plain
import ./reference/outline as reference_outline
import ./reference/repair as reference
import ./reference/tree as reference_tree
import ./samples { Small }

test "a tree is still a tree after any swaps" (shape: Shape, width: Small, seed: u64) {
  outline = Outline.of_shape(shape, width, width)
  var rng = random.new(seed), search = SwapSearch.new()
  var tree = Tree.grow(outline, edit rng)
  for _ in 0..40 {
    cell = outline.grid.cell(rng.below(width), rng.below(width))
    if not outline.has(cell) { continue }

    // With this much noise, any swap may win.
    swap = search.anywhere(edit tree, cell, 1_000_000, edit rng) else continue
    expect tree.wires_gained(swap, cell) != 0
    tree.apply(swap)
    expect plain.is_solved(plain.tiles_of(tree.board))
    for other in 0..u32(outline.grid.cell_count()) { expect tree.mark(other) == 0 }
  }
}

// Four in five edges between tiles are free.
fn most_sides(board: Board, cell: Cell) -> Sides {
  var sides: Sides = 0
  each_side(sides_with_tiles(board, cell), side => {
    if (cell + board.grid.neighbor(cell, side)) % 5 != 0 { sides |= side.bit }
  })

  sides
}

// The tree is large enough to have many loops that are too long for a nearby search.
test "a search picks the reference's swap" (shape: Shape, seed: u64) {
  outline = Outline.of_shape(shape, 90, 70)
  var rng = random.new(seed), search = SwapSearch.new(), expected_rng = random.new(seed)
  var tree = Tree.grow(outline, edit rng)
  var expected =
    reference_tree.Tree.grow(reference_outline.Outline.of_shape(shape, 90, 70), edit expected_rng)
  for round in 0..300 {
    cell = outline.grid.cell(rng.below(90), rng.below(70))
    if not outline.has(cell) { continue }
    noise = [100, 164, 3000][round % 3]
    expected_rng = copy rng
    board = copy tree.board
    (found, wanted) = if round % 2 == 0 {
      (
        search.nearby(edit tree, cell, noise, edit rng, other => most_sides(board, other)),
        reference.choose_swap(edit expected, cell, 48, noise, edit expected_rng, most_sides),
      )
    } else {
      (
        search.anywhere(edit tree, cell, noise, edit rng),
        reference.choose_swap(
          edit expected,
          cell,
          Int.max_value(),
          noise,
          edit expected_rng,
          reference.sides_with_tiles,
        ),
      )
    }

    if found is some(swap) { tree.apply(swap) }
    if wanted is some(swap) { expected.apply(swap) }
    expect tree.board == expected.board and rng.next() == expected_rng.next()
  }
}
