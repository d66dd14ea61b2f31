import random
import ./outline { Outline, Shape }
import ./plain
import ./tree { Tree }

// These put a row's end on each side of a word's.
table Width | cells: Int {
  narrow    | 5
  one_short | 63
  one_word  | 64
  one_over  | 65
  two_words | 130
}

type Height = Int where 2 <= it <= 5

test "the planes drop the same turns as the plain version" (
  shape: Shape,
  width: Width,
  height: Height,
  seed: u64,
) {
  var rng = random.new(seed)
  board = Tree.grow(Outline.of_shape(shape, width.cells, height), edit rng).board
  var planes = Planes.new(board), choices = plain.all_choices(plain.tiles_of(board))
  planes.propagate((_, _) => {})
  plain.drop_misfits(edit choices)
  for (column, row), expected in choices {
    cell = board.grid.cell(column, row)
    expect plain.listed(planes.options(cell)) == expected
    expect planes.is_settled(cell) == (expected.size == 1)
  }
}

fn Planes.new_wire_count(edit self) -> Int {
  var count = 0
  @each_new_wire((_, _) => { count += 1 })
  count
}

test "a choice for one tile spreads, and each wire is reported once" {
  board = plain.board_of(["╶╴", "╶╴"])
  first = board.grid.cell(0, 0)
  var planes = Planes.new(board)
  planes.propagate((_, _) => {})
  expect planes.first_unsettled(0) == first and planes.first_unsettled(first + 1) == first + 1
  expect planes.new_wire_count() == 0

  planes.set_options(first, only(Side.south.bit))
  planes.propagate((_, _) => {})
  expect planes.first_unsettled(0) is none
  expect planes.options(board.grid.cell(1, 1)) == only(Side.north.bit)
  expect planes.new_wire_count() == 2 and planes.new_wire_count() == 0
}

test "a cell can be given any turns of any tile" {
  options = tile.turns_of(u8(each(1..16))) & each(0xffff, 0xaaaa, 0xff00)
  board = plain.board_of(["╶─╴"])
  var planes = Planes.new(board)
  planes.set_options(board.supply + 1, options)
  expect planes.options(board.supply + 1) == options
  expect planes.is_settled(board.supply + 1) == (options.count_ones() == 1)
  expect planes.options(board.supply) == tile.turns_of(1)
}
