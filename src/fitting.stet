// Fits tiles to their neighbors and the border as a reader does, from the printed board alone.
// `known` has the ways that each cell may still lie.
import ./board { Board }
import ./grid { Cell, Grid }
import ./tile { Options, Side, only, turns_of, with_wire }

// Returns the ways that are left when fitting first gets stuck.
pub fn fit_board(board: Board) -> List<Options> {
  var known = board.wires.map(turns_of), waiting = List<Cell>()
  for cell in 0..known.size {
    waiting.push(u32(cell))
    fit_waiting(board, edit known, edit waiting)
  }

  known
}

// Leaves a tile only some of its ways, and fits until stuck again.
pub fn fit_after(board: Board, edit known: List<Options>, cell: Cell, left: Options) {
  var waiting = List<Cell>()
  narrow(board.grid, edit known, cell, left, edit waiting)
  fit_waiting(board, edit known, edit waiting)
}

// Fits the cells that are waiting, and the neighbors of each that loses a turn.
fn fit_waiting(board: Board, edit known: List<Options>, edit waiting: List<Cell>) {
  while waiting.pop() is some(cell) {
    if board.wires[cell] == 0 { continue }
    left = known[cell] & meeting_neighbors(board.grid, known, cell)
    if left != known[cell] { narrow(board.grid, edit known, cell, left, edit waiting) }
  }
}

fn narrow(
  grid: Grid,
  edit known: List<Options>,
  cell: Cell,
  left: Options,
  edit waiting: List<Cell>,
) {
  known[cell] = left
  waiting.push(grid.neighbor(cell, :north))
  waiting.push(grid.neighbor(cell, :east))
  waiting.push(grid.neighbor(cell, :south))
  waiting.push(grid.neighbor(cell, :west))
}

// Every way that any tile could lie on this cell with no loose end. A blank cell has no wires, so
// the border is just another neighbor.
fn meeting_neighbors(grid: Grid, known: [Options], cell: Cell) -> Options {
  meeting(known[grid.neighbor(cell, :north)], :north)
    & meeting(known[grid.neighbor(cell, :east)], :east)
    & meeting(known[grid.neighbor(cell, :south)], :south)
    & meeting(known[grid.neighbor(cell, :west)], :west)
}

inline fn meeting(neighbor: Options, side: Side) -> Options {
  toward = with_wire(side.opposite())
  wired: Options = if neighbor & toward != 0 { with_wire(side) } else { 0 }
  bare: Options = if neighbor & ~toward != 0 { ~with_wire(side) } else { 0 }
  wired | bare
}
