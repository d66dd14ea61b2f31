// Draws a board in text. A tile is four characters wide and two lines high, with a dot at each
// corner. It shares the line below it with the next row, where each tile's wire is half a stroke.
import ./board { Board }
import ./grid { Grid, column_name }
import ./sheet { Piece, Sheet, piece, put, put_text }
import ./tile { Side, Sides, has }

pub const lamp = "○"
pub const supply = "■"

const glyphs: [Str; 16] = [
  " ", "╹", "╺", "┗", "╻", "┃", "┏", "┣", "╸", "┛", "━", "┻", "┓", "┫", "┳", "╋",
]

pub fn glyph(wires: Sides) -> Str { glyphs[wires] }

pub fn wires_of_glyph(symbol: Str) -> Sides? { glyphs.find(symbol).map(wires => Sides(wires)) }

// Draws the rows from `start` up to `end`, with the tiles turned as in `wiring`. The headings come
// with the first row, and the bottom edge with the last.
pub fn draw(board: Board, wiring: [Sides], start: Int, end: Int, edit sheet: Sheet) {
  grid = board.grid
  margin = "{grid.height}".size + 1
  blank = " ".repeat(margin)
  var keys = List.filled(grid.width + 1, u8(0))
  if start == 0 {
    add_line(edit sheet, grid, blank, (edit out, at) => put_headings(edit out, at, grid))
  }

  for row in start..end + Int(end == grid.height) {
    first = grid.cell(0, row)
    cells = wiring[first..][..keys.size]
    find_tops(wiring[first - grid.stride..][..keys.size], cells, edit keys)
    add_line(edit sheet, grid, blank, (edit out, at) => put_each(edit out, at, keys, tops))
    if row == grid.height { break }

    find_middles(cells, edit keys)
    if grid.row(board.supply) == row { keys[grid.column(board.supply)] |= is_supply }
    label = "{row + 1} ".pad_start(margin)
    add_line(edit sheet, grid, label, (edit out, at) => put_each(edit out, at, keys, middles))
  }
}

// The most bytes that a cell takes in a line.
const cell_bytes = 12

inline fn add_line(edit sheet: Sheet, grid: Grid, margin: Str, fill: fn(edit [u8], Int) -> Int) {
  sheet.add(margin.size + cell_bytes * (grid.width + 1), (edit out) => {
    start = put_text(edit out, 0, margin)
    var end = fill(edit out, start)
    while end > 0 and out[end - 1] == ' ' { end -= 1 }
    put_text(edit out, end, "\n")
  })
}

inline fn put_each<n>(edit out: [u8], start: Int, keys: [u8], pieces: [Piece<n>]) -> Int {
  var at = start
  for key in keys { at = put(edit out, at, pieces[key]) }
  at
}

fn put_headings(edit out: [u8], start: Int, grid: Grid) -> Int {
  var at = start
  for column in 0..grid.width { at = put_text(edit out, at, column_heading(column)) }
  at
}

fn column_heading(column: Int) -> Text {
  name = column_name(column)
  padded = if name.size < 3 { "  {name}" } else { name.pad_start(4) }
  padded.pad_end(4)
}

// A cell's top left corner and its top edge. The key has the sides of the stroke, and this bit.
const touches_tile = 2

const tops: List<Piece<8>> = List.filled_by(8, key => {
  piece<8>("{if key & touches_tile != 0 { "·" } else { " " }} {glyph(u8(key & ~touches_tile))} ")
})

simd fn find_tops(above: [Sides], cells: [Sides], edit keys: [u8]) {
  require above.size == cells.size, keys.size == cells.size, keys.size > 0

  keys[0] = top_key(above[0], cells[0], 0)
  for at in 1..keys.size {
    keys[at] = top_key(above[at], cells[at], above[at - 1] | cells[at - 1])
  }
}

inline fn top_key(above: Sides, wires: Sides, to_west: Sides) -> u8 {
  stroke = ((above & Side.south.bit) >> 2) | ((wires & Side.north.bit) << 2)
  stroke | if above | wires | to_west != 0 { touches_tile } else { 0 }
}

// A cell's left edge and its center. The key has the tile's wires, and these bits.
const is_pointed_at = 16
const is_supply = 32

const middles: List<Piece<16>> = List.filled_by(64, key => {
  wires: Sides = u8(key % 16)
  (west, east) = (has(wires, :west), has(wires, :east))
  center = if key & is_supply != 0 {
    supply
  } else if wires.count_ones() == 1 {
    lamp
  } else {
    glyph(wires)
  }

  piece<16>("{dash(west and key & is_pointed_at != 0)}{dash(west)}{center}{dash(east)}")
})

fn dash(is_drawn: Bool) -> Str {
  if is_drawn { "━" } else { " " }
}

simd fn find_middles(cells: [Sides], edit keys: [u8]) {
  require keys.size == cells.size, keys.size > 0

  keys[0] = cells[0]
  for at in 1..keys.size {
    keys[at] = cells[at] | (((cells[at - 1] >> 1) & 1) * is_pointed_at)
  }
}
