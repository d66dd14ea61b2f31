import random
import ./outline { Outline, Shape }
import ./plain { Choices }
import ./samples { Small, two_solutions }
import ./tree { Tree }

fn expect_same(grid: Grid, known: [Options], choices: Choices) {
  for (column, row), left in choices { expect plain.listed(known[grid.cell(column, row)]) == left }
}

test "fitting gets stuck where a plain reader does, and again after each tile is settled for it" (
  shape: Shape,
  width: Small,
  height: Small,
  seed: u64,
) {
  var rng = random.new(seed)
  board = Tree.grow(Outline.of_shape(shape, width, height), edit rng).into_board()
  tiles = plain.tiles_of(board)
  var known = fit_board(board), choices = plain.all_choices(tiles)
  plain.drop_misfits(edit choices)
  expect_same(board.grid, known, choices)
  for place, wires in tiles {
    if choices[place].size == 1 { continue }
    cell = board.grid.cell(place.0, place.1)
    fit_after(board, edit known, cell, tile.only(board.wires[cell]))
    choices[place] = [wires]
    plain.drop_misfits(edit choices)
    expect_same(board.grid, known, choices)
  }
}

test "fitting can't choose between two solutions" {
  board = plain.board_of(two_solutions)
  expect fit_board(board).any(left => left.count_ones() > 1)
}
