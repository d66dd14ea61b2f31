import random
import ./outline { Outline, Shape }
import ./plain
import ./samples { needs_loop }

pub fn planes_for(tree: Tree) -> Planes {
  var planes = Planes.blank(tree.board.grid.word_count(), u16(tree.board.grid.words_per_row()))
  planes.restart(tree)
  planes
}

// These put a row's end on each side of a word's.
table Width | cells: Int {
  narrow    | 5
  one_short | 63
  one_word  | 64
  one_over  | 65
  two_words | 130
}

type Height = Int where 2 <= it <= 5

fn expect_same_as_plain(outline: Outline, seed: u64, max_visits: Int) {
  var rng = random.new(seed)
  tree = Tree.grow(outline, edit rng)
  board = tree.board
  var planes = planes_for(tree), choices = plain.all_choices(plain.tiles_of(board))
  var is_done = planes.propagate(max_visits, (_, _) => {})
  expect is_done or max_visits < Int.max_value()
  while not is_done {
    is_done = planes.propagate(max_visits, (_, _) => {})
  }

  plain.drop_misfits(edit choices)
  for (column, row), expected in choices {
    cell = board.grid.cell(column, row)
    expect plain.listed(planes.options(cell)) == expected
    expect planes.is_settled(cell) == (expected.size == 1)
  }
}

test "the planes drop the same turns as the plain version" (
  shape: Shape,
  width: Width,
  height: Height,
  seed: u64,
) {
  expect_same_as_plain(Outline.of_shape(shape, width.cells, height), seed, Int.max_value())
}

// With its two blank rows, a board of 62 is the tallest whose stale words fit in one register.
test "so they do on tall boards, and when they're stopped after every few words" {
  outline = Outline.of_shape(:rectangle, 6, each(62, 63, 130))
  expect_same_as_plain(outline, u64(each(0..3)), each(1, 7, Int.max_value()))
}

fn Planes.changed_words(edit self) -> List<Int> {
  var words = List<Int>()
  while @pop_changed() is some(at) { words.push(at) }
  words
}

test "a choice for one tile spreads, and each changed word is reported once" {
  tree = plain.tree_of(needs_loop)
  (first, last) = (tree.board.grid.cell(0, 1), tree.board.grid.cell(2, 2))
  var planes = planes_for(tree)
  expect planes.propagate(Int.max_value(), (_, _) => {})
  expect planes.first_unsettled(0) == first and planes.first_unsettled(first + 1) == first + 1
  expect not planes.is_settled(last)
  expect planes.changed_words() == [1, 2, 3] and planes.changed_words() == []

  planes.rule_out(first + 1, Side.east.bit)
  expect planes.propagate(Int.max_value(), (_, _) => {})
  expect planes.first_unsettled(0) is none
  expect planes.options(last) == only(Side.north.bit)
  expect planes.changed_words() == [2, 3] and planes.changed_words() == []
}

test "a cell can be given any turns of any tile" {
  options = tile.turns_of(u8(each(1..16))) & each(0xffff, 0xaaaa, 0xff00)
  tree = plain.tree_of(["╶─╴"])
  supply = tree.board.supply
  for wires in plain.listed(options) {
    var planes = planes_for(tree)
    planes.set_options(supply + 1, u8(wires), options)
    expect planes.options(supply + 1) == options
    expect planes.is_settled(supply + 1) == (options.count_ones() == 1)
    expect planes.options(supply) == tile.turns_of(1)
  }
}
