// Which cells of a board hold tiles. An outline is one of the built-in shapes, or is drawn by hand.
import ../grid { Cell, Grid, Length }
import ../outline { Problem, Shape }
import ../tile { Side }

// An outline is in one piece, and has at least two tiles.
pub type Outline {
  pub readonly grid: Grid,
  is_tile: List<Bool>,
  pub readonly tile_count: Size,
  pub readonly middle: Cell,
}

pub fn Outline.has(self, cell: Cell) -> Bool { @is_tile[cell] }

pub fn Outline.of_shape(shape: Shape, width: Length, height: Length) -> Outline {
  Outline.of_cells(Grid.new(width, height), (column, row) => {
    // These cells hold a shape together however small it is.
    is_skeleton = if shape is :frame {
      column == 0 or column == width - 1 or row == 0 or row == height - 1
    } else {
      (2 * column + 1 - width).abs() <= 1
    }

    is_skeleton or covers(shape, from_middle(column, width), from_middle(row, height))
  })
}

pub fn Outline.of_drawing(drawing: Str) -> Outline {
  lines = drawing.trim_end().lines()
  if lines.any(line => line.bytes.any(symbol => symbol is not '#' | '.' | ' ')) {
    fail Problem.unknown_symbol
  }

  longest = lines.map(line => line.trim_end().size).max() else fail Problem.too_few_tiles
  width = Length.of(longest) else fail Problem.too_large
  height = Length.of(lines.size) else fail Problem.too_large
  Outline.of_cells(Grid.new(width, height), (column, row) => lines[row].get(column) == '#')
}

// Returns where a cell's center is, if the board runs from -1 to 1.
fn from_middle(position: Int, length: Length) -> F64 {
  F64(2 * position + 1 - length) / F64(length)
}

// Whether a shape covers a point. y is -1 at the top.
fn covers(shape: Shape, x: F64, y: F64) -> Bool {
  match shape {
    :rectangle => true
    :oval => x * x + y * y <= 1.0
    :diamond => x.abs() + y.abs() <= 1.001
    :frame => x.abs() > 0.25 or y.abs() > 0.25
    :house => x.abs() <= 1.001 + y and (y < 0.2 or x.abs() < 0.8)
    :bulb => x * x + ((y + 0.3) / 0.7).powi(2) <= 1.0 or (y > 0.0 and x.abs() < 0.4)
  }
}

fn Outline.of_cells(grid: Grid, is_inside: fn(Int, Int) -> Bool) -> Outline {
  var is_tile = List.filled(grid.cell_count(), false), tile_count = 0
  var middle: Cell = 0, least_distance = Int.max_value()
  for row in 0..grid.height {
    for column in 0..grid.width {
      if not is_inside(column, row) { continue }
      is_tile[grid.cell(column, row)] = true
      tile_count += 1
      distance = (2 * column + 1 - grid.width).abs() + (2 * row + 1 - grid.height).abs()
      if distance < least_distance {
        (middle, least_distance) = (grid.cell(column, row), distance)
      }
    }
  }

  if tile_count < 2 { fail Problem.too_few_tiles }
  if size_of_piece(grid, is_tile, middle) < tile_count { fail Problem.in_pieces }
  Outline { grid, is_tile, tile_count, middle }
}

fn size_of_piece(grid: Grid, is_tile: [Bool], start: Cell) -> Int {
  var is_unseen = copy is_tile, waiting: List<Cell> = [start], size = 0
  is_unseen[start] = false
  while waiting.pop() is some(cell) {
    size += 1
    for side in Side.all {
      next = grid.neighbor(cell, side)
      if replace(edit is_unseen[next], false) { waiting.push(next) }
    }
  }

  size
}
