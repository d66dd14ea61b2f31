// Numbers the cells of a board, row by row.
//
// A row is padded to a whole number of 64-bit words, with at least one blank cell, and there's a
// blank row above and below the board. So a cell's number is also its bit in a bit plane, and each
// tile has four neighbors that can be looked at without testing for an edge.
import ./tile { Side }

// This is as far as 32-bit cell numbers go.
pub const max_length = 65_000

pub type Length = Int where 1 <= it <= max_length
pub type Cell = u32

pub type Grid { pub readonly width: Length, pub readonly height: Length, pub readonly stride: u16 }
  where stride > width

pub fn Grid.new(width: Length, height: Length) -> Grid {
  Grid { width, height, stride: u16((width + 1).round_up(64)) }
}

pub fn Grid.cell_count(self) -> Size { Int(@stride) * (@height + 2) }

// The size of a bit plane, and of one of its rows.
pub fn Grid.word_count(self) -> Size { @words_per_row() * (@height + 2) }
pub fn Grid.words_per_row(self) -> Size { @stride / 64 }

// Columns and rows count from 0, at the top left.
pub fn Grid.cell(self, column: Int, row: Int) -> Cell { u32((row + 1) * @stride + column) }
pub fn Grid.column(self, cell: Cell) -> Int { cell % @stride }
pub fn Grid.row(self, cell: Cell) -> Int { Int(cell / @stride) - 1 }

// Whether a cell is on the board, and not in its padding.
pub fn Grid.shows(self, cell: Size) -> Bool {
  cell % @stride < @width and 1 <= cell / @stride <= @height
}

pub fn Grid.neighbor(self, cell: Cell, side: Side) -> Cell { u32(cell + @offset(side)) }

// How much is added to a cell's number by a step toward this side.
pub fn Grid.offset(self, side: Side) -> Int {
  match side {
    :north => -Int(@stride)
    :east => 1
    :south => Int(@stride)
    :west => -1
  }
}

// Names a cell as a spreadsheet does: A1, B1 and so on, with AA1 after Z1.
pub fn Grid.name(self, cell: Cell) -> Text {
  claim result.bytes == @spelling(cell)

  "{column_name(@column(cell))}{@row(cell) + 1}"
}

pub spec fn Grid.spelling(self, cell: Cell) -> [u8] {
  letters_of(cell % @stride) + decimal(cell / @stride)
}

pub spec fn letters_of(column: Int) -> [u8] {
  decreases column

  if column < 0 { [] } else { letters_of(column / 26 - 1) + [u8(Int('A') + column % 26)] }
}

pub fn column_name(column: Int) -> Text {
  claim if column >= 0 { result.bytes == letters_of(column) }

  var name = ""
  add_letters(column, edit name)
  name
}

fn add_letters(column: Int, edit text: Text) {
  claim if column >= 0 { text.bytes == (old text).bytes + letters_of(column) }

  if column >= 26 { add_letters(column / 26 - 1, edit text) }
  text.push(u8(Int('A') + column % 26))
}

// Returns the column that has these capitals, if it's one of the first `width`.
pub fn column_named(letters: [u8], width: Length) -> Int? {
  require letters.size > 0, every letter in letters { 'A' <= letter <= 'Z' }
  claim if result is some(column) { 0 <= column < width and letters_of(column) == letters }

  var column = -1
  for at, letter in letters {
    // The letters so far are a column's whole name, and -1 has none.
    invariant -1 <= column < width and letters_of(column) == letters[..at]

    column = (column + 1) * 26 + (Int(letter) - Int('A'))
    if column >= width { return none }
  }

  column
}

test "columns are lettered as in a spreadsheet" {
  expect [0, 25, 26, 51, 701, 702].map(column_name) == ["A", "Z", "AA", "AZ", "ZZ", "AAA"]
}

test "a row's last cell isn't next to the following row's first" {
  grid = Grid.new(each(1, 63, 64, 65), 2)
  expect grid.name(grid.neighbor(grid.cell(0, 0), :south)) == "A2"
  expect grid.row(grid.neighbor(grid.cell(grid.width - 1, 0), :east)) == 0
}

expect Grid.new(max_length, max_length).cell_count() <= u32.max_value()
