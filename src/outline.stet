// Which cells of a board hold tiles. An outline is one of the built-in shapes, or is drawn by hand.
import masks
import ./grid { Cell, Grid, Length }
import ./tile { Sides }

pub type Shape = rectangle | oval | diamond | frame | house | bulb

pub table Problem | message: LogLine {
  too_few_tiles   | "an outline needs at least two tiles, for the supply and a lamp"
  in_pieces       | "the outline is in several pieces, so one supply can't reach them all"
  unknown_symbol  | "draw a tile as #, and an empty cell as a period or a space"
  too_large       | "a drawing can have at most 65,000 rows and 65,000 columns"
}

// An outline is in one piece, and has at least two tiles.
pub type Outline {
  pub readonly grid: Grid,
  // A bit plane, with a bit set for each cell that holds a tile.
  pub readonly tiles: List<u64>,
  pub readonly tile_count: Size,
  pub readonly middle: Cell,
}

pub fn Outline.has(self, cell: Cell) -> Bool { (@tiles[cell / 64] >> (cell % 64)) & 1 == 1 }

pub spec fn Outline.covers(self, cell: Int) -> Bool { is_set(@tiles, cell) }

spec fn is_set(plane: [u64], cell: Int) -> Bool {
  0 <= cell < 64 * plane.size and has_bit(plane[cell / 64], cell % 64)
}

// Returns a byte for each cell, with the sides where a tile has another beside it.
pub simd fn Outline.sides_with_tiles(self) -> List<Sides> {
  row = @grid.words_per_row()
  var cells = List.filled(@grid.cell_count(), Sides(0))
  for at in row..@tiles.size - row {
    here = @tiles[at]
    east = (here >> 1) | (@tiles[at + 1] <<% 63)
    west = (here <<% 1) | (@tiles[at - 1] >> 63)
    planes = [@tiles[at - row] & here, east & here, @tiles[at + row] & here, west & here]
    tile.unslice(planes, edit cells.chunk(at, 64))
  }

  cells
}

pub fn Outline.of_shape(shape: Shape, width: Length, height: Length) -> Outline {
  claim if succeeds { result.grid.width == width and result.grid.height == height }

  grid = Grid.new(width, height)
  xs = List.filled_by(grid.stride, column => from_middle(column, width))
  var tiles = List.filled(grid.word_count(), u64(0))
  for row in 0..height {
    edit words = tiles.chunk(row + 1, grid.words_per_row())
    cover_row(shape, xs, from_middle(row, height), edit words)

    // These cells hold a shape together however small it is.
    skeleton = if shape is :frame { [0, width - 1] } else { [(width - 1) / 2, width / 2] }
    for column in skeleton { words[column / 64] |= u64(1) << (column % 64) }
    if shape is :frame and (row == 0 or row == height - 1) { words.fill(u64.max_value()) }
    words[width / 64] &= (u64(1) << (width % 64)) - 1
  }

  Outline.of_tiles(grid, tiles)
}

// There's a tile wherever the drawing has a #, and nowhere else. The grid has room for them all.
pub spec fn is_drawn_by(outline: Outline, drawing: Str) -> Bool {
  has_marks(outline.tiles, outline.grid, drawing.trim_end().lines())
}

spec fn has_marks(tiles: [u64], grid: Grid, lines: [Str]) -> Bool {
  lines.size == grid.height
    and (every line in lines { line.trim_end().size <= grid.width })
    and every cell in 0..grid.cell_count() { is_set(tiles, cell) == is_marked(grid, lines, cell) }
}

spec fn is_marked(grid: Grid, lines: [Str], cell: Int) -> Bool {
  (column, row) = (cell % grid.stride, cell / grid.stride - 1)
  0 <= row < lines.size
    and 0 <= column < lines[row].trim_end().size
    and lines[row].trim_end()[column] == '#'
}

pub fn Outline.of_drawing(drawing: Str) -> Outline {
  claim if succeeds { is_drawn_by(result, drawing) }

  lines = drawing.trim_end().lines()
  if lines.any(line => line.bytes.any(symbol => symbol is not '#' | '.' | ' ')) {
    fail Problem.unknown_symbol
  }

  longest = lines.map(line => line.trim_end().size).max() else fail Problem.too_few_tiles
  width = Length.of(longest) else fail Problem.too_large
  height = Length.of(lines.size) else fail Problem.too_large
  grid = Grid.new(width, height)
  Outline.of_tiles(grid, marked_cells(grid, lines))
}

fn marked_cells(grid: Grid, lines: [Str]) -> List<u64> {
  proved require lines.size == grid.height
    and every line in lines { line.trim_end().size <= grid.width }
  claim has_marks(result, grid, lines)

  var tiles = List.filled(grid.word_count(), u64(0))
  for row, line in lines {
    for column, symbol in line.trim_end().bytes {
      invariant every other in 0..grid.cell_count() {
        is_set(tiles, other)
          == (is_marked(grid, lines, other)
            and (other / grid.stride <= row
              or (other / grid.stride == row + 1 and other % grid.stride < column)))
      }

      set_if(edit tiles, grid.cell(column, row), symbol == '#')
    }
  }

  tiles
}

fn set_if(edit plane: [u64], cell: Cell, is_wanted: Bool) {
  claim every other in 0..64 * plane.size {
    is_set(plane, other) == (is_set(old plane, other) or (other == cell and is_wanted))
  }

  claim cell < 64 * plane.size

  plane[cell / 64] |= u64(is_wanted) << (cell % 64)
}

// Returns where a cell's center is, if the board runs from -1 to 1.
fn from_middle(position: Int, length: Length) -> F64 {
  F64(2 * position + 1 - length) / F64(length)
}

// Sets the bits of the cells whose centers a shape covers. y is -1 at the top.
simd fn cover_row(shape: Shape, xs: [F64], y: F64, edit words: [u64]) {
  for at, edit word in words {
    x = xs[at * 64..][..64]
    word = match shape {
      :rectangle => u64.max_value()
      :oval => masks.bitmask_x64(k => x[k] * x[k] + y * y <= 1.0)
      :diamond => masks.bitmask_x64(k => x[k].abs() + y.abs() <= 1.001)
      :frame => masks.bitmask_x64(k => x[k].abs() > 0.25 or y.abs() > 0.25)
      :house => masks.bitmask_x64(k => x[k].abs() <= 1.001 + y and (y < 0.2 or x[k].abs() < 0.8))
      :bulb => {
        rise = ((y + 0.3) / 0.7).powi(2)
        masks.bitmask_x64(k => x[k] * x[k] + rise <= 1.0 or (y > 0.0 and x[k].abs() < 0.4))
      }
    }
  }
}

// The tiles side by side in a row, from `start` up to `end`.
data Run { start: Cell, end: Cell }

fn Outline.of_tiles(grid: Grid, take tiles: List<u64>) -> Outline {
  claim if succeeds { result.grid == grid and result.tiles == old tiles }

  runs = runs_of(tiles)
  tile_count = runs.sum(run => Int(run.end - run.start))
  if tile_count < 2 { fail Problem.too_few_tiles }
  if piece_count(grid, runs) > 1 { fail Problem.in_pieces }

  var middle: Cell = 0, least_distance = Int.max_value()
  for run in runs {
    row = grid.row(run.start)
    cell = grid.cell((grid.width - 1) / 2, row).clamp(run.start, run.end - 1)
    distance = (2 * grid.column(cell) + 1 - grid.width).abs() + (2 * row + 1 - grid.height).abs()
    if distance < least_distance { (middle, least_distance) = (cell, distance) }
  }

  Outline { grid, tiles, tile_count, middle }
}

// Each row ends with a blank cell, so no run goes on into the next.
fn runs_of(tiles: [u64]) -> List<Run> {
  var runs = List<Run>(), start: Cell? = none
  for at, word in tiles {
    var changes = word ^ ((word <<% 1) | u64(start is not none))
    while changes != 0 {
      cell = u32(at * 64 + changes.trailing_zeros())
      if start.take() is some(first) {
        runs.push(Run { start: first, end: cell })
      } else {
        start = cell
      }

      changes &= changes - 1
    }
  }

  runs
}

// Joins each run to those that it touches in the row above.
fn piece_count(grid: Grid, runs: [Run]) -> Int {
  var leaders = List.filled_by(runs.size, at => u32(at)), count = runs.size, first_above = 0
  for at, run in runs {
    while Int(runs[first_above].end) + grid.stride <= run.start { first_above += 1 }
    var above = first_above
    while Int(runs[above].start) + grid.stride < run.end {
      leader = find_leader(edit leaders, above)
      count -= Int(leader != at)
      leaders[leader] = u32(at)
      above += 1
    }
  }

  count
}

fn find_leader(edit leaders: [u32], run: Int) -> Int {
  var at = run
  while leaders[at] != at {
    leaders[at] = leaders[leaders[at]]
    at = leaders[at]
  }

  at
}
