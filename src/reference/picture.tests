// Draws a board in text. A tile is four characters wide and two lines high, with a dot at each
// corner. It shares the line below it with the next row, where each tile's wire is half a stroke.
import ../board { Board }
import ../grid { Cell, column_name }
import ../tile { Side, Sides, has }

pub const lamp = "○"
pub const supply = "■"

const glyphs: [Str; 16] = [
  " ", "╹", "╺", "┗", "╻", "┃", "┏", "┣", "╸", "┛", "━", "┻", "┓", "┫", "┳", "╋",
]

pub fn glyph(wires: Sides) -> Str { glyphs[wires] }

pub fn draw<E>(board: Board, print_line: fn(Str) fails E) {
  grid = board.grid
  margin = "{grid.height}".size + 1
  var line = " ".repeat(margin)
  for column in 0..grid.width { line.add(column_heading(column)) }
  print_line(line.trim_end())

  for row in 0..=grid.height {
    line = " ".repeat(margin)
    for column in 0..=grid.width { add_top(board, grid.cell(column, row), edit line) }
    print_line(line.trim_end())
    if row == grid.height { break }

    line = "{row + 1} ".pad_start(margin)
    for column in 0..grid.width { add_middle(board, grid.cell(column, row), edit line) }
    print_line(line.trim_end())
  }
}

fn column_heading(column: Int) -> Text {
  name = column_name(column)
  padded = if name.size < 3 { "  {name}" } else { name.pad_start(4) }
  padded.pad_end(4)
}

// Adds a cell's top left corner and its top edge.
fn add_top(board: Board, cell: Cell, edit line: Text) {
  above = board.grid.neighbor(cell, :north)
  touches_tile = board.wires[cell] | board.wires[above] != 0
    or (board.grid.column(cell) > 0 and board.wires[cell - 1] | board.wires[above - 1] != 0)
  var stroke: Sides = 0
  if has(board.wires[above], :south) { stroke |= Side.north.bit }
  if has(board.wires[cell], :north) { stroke |= Side.south.bit }
  line.add(if touches_tile { "· " } else { "  " })
  line.add(glyph(stroke))
  line.add(" ")
}

// Adds a cell's left edge and its center.
fn add_middle(board: Board, cell: Cell, edit line: Text) {
  wires = board.wires[cell]
  is_joined = has(wires, :west) and has(board.wires[cell - 1], :east)
  line.add(if is_joined { "━" } else { " " })
  line.add(if has(wires, :west) { "━" } else { " " })
  line.add(
    if cell == board.supply { supply } else if board.is_lamp(cell) { lamp } else { glyph(wires) }
  )
  line.add(if has(wires, :east) { "━" } else { " " })
}
