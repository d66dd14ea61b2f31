// Fits tiles to their neighbors and the border as a reader does, from the printed board alone.
// `known` has the ways that each cell may still lie.
part proofs/fitting

import ./board { Board }
import ./grid { Cell, Grid }
import ./key_rules { all_meet, fits_at, fits_between, is_stuck, is_stuck_after, is_within }
import ./tile { Options, Side, only, turns_of, with_wire }

// Returns the ways that are left when fitting first gets stuck, if the given tiles aren't turned.
pub fn fit_board(board: Board, given: [Cell] = []) -> List<Options> {
  claim is_stuck_after(board, given, [], result)
  claim every other: List<Options> {
    if is_stuck_after(board, given, [], other) { is_within(other, result) }
  }

  var known = board.wires.map(turns_of), waiting = List<Cell>()
  for cell in given { known[cell] = only(board.wires[cell]) }
  for cell in 0..board.wires.size {
    waiting.push(u32(cell))
    fit_waiting(board, edit known, edit waiting)
  }

  known
}

// Leaves a tile only some of its ways, and fits until stuck again.
pub fn fit_after(board: Board, edit known: List<Options>, cell: Cell, left: Options) {
  proved require is_stuck(board, known) and cell < known.size and left & ~known[cell] == 0
  claim is_stuck(board, known) and is_within(known, old known) and known[cell] & ~left == 0
  claim every other: List<Options> {
    if is_stuck(board, other) and is_within(other, old known) and other[cell] & ~left == 0 {
      is_within(other, known)
    }
  }

  var waiting = List<Cell>()
  narrow(board.grid, edit known, cell, left, edit waiting)
  fit_waiting(board, edit known, edit waiting)
}

// Fits the cells that are waiting, and the neighbors of each that loses a turn.
fn fit_waiting(board: Board, edit known: List<Options>, edit waiting: List<Cell>) {
  claim is_within(known, old known)
  claim every cell in 0..board.wires.size {
    if board.wires[cell] != 0 and is_covered(board.grid, old known, old waiting, cell) {
      fits_at(board.grid, known, cell)
    }
  }

  claim every other: List<Options> {
    if is_stuck(board, other) and is_within(other, old known) { is_within(other, known) }
  }

  while waiting.pop() is some(cell) {
    invariant is_within(known, old known)
    invariant every any_cell in 0..board.wires.size {
      if board.wires[any_cell] != 0 and is_covered(board.grid, old known, old waiting, any_cell) {
        is_covered(board.grid, known, waiting, any_cell)
      }
    }

    invariant every other: List<Options> {
      if is_stuck(board, other) and is_within(other, old known) { is_within(other, known) }
    }

    if board.wires[cell] != 0 { fit_cell(board.grid, edit known, cell, edit waiting) }
  }
}

fn fit_cell(grid: Grid, edit known: List<Options>, cell: Cell, edit waiting: List<Cell>) {
  claim is_within(known, old known) and fits_at(grid, known, cell)
  claim every other in 0..known.size {
    if is_covered(grid, old known, old waiting, other) { is_covered(grid, known, waiting, other) }
  }

  claim every other: List<Options> {
    if is_within(other, old known) and fits_at(grid, other, cell) { is_within(other, known) }
  }

  left = ways_that_fit(grid, known, cell)
  if left != known[cell] { narrow(grid, edit known, cell, left, edit waiting) }
}

fn narrow(
  grid: Grid,
  edit known: List<Options>,
  cell: Cell,
  left: Options,
  edit waiting: List<Cell>,
) {
  claim known.size == (old known).size and cell < known.size and known[cell] == left
  claim every other in 0..known.size { other == cell or known[other] == (old known)[other] }
  claim every other in 0..known.size {
    if other != cell and is_covered(grid, old known, old waiting, other) {
      is_covered(grid, known, waiting, other)
    }
  }

  known[cell] = left
  waiting.push(grid.neighbor(cell, :north))
  waiting.push(grid.neighbor(cell, :east))
  waiting.push(grid.neighbor(cell, :south))
  waiting.push(grid.neighbor(cell, :west))
}

// A blank cell has no wires, so the border is just another neighbor.
fn ways_that_fit(grid: Grid, known: [Options], cell: Cell) -> Options {
  claim result & ~known[cell] == 0 and fits_between(grid, known, cell, result)
  claim every other: List<Options> {
    if is_within(other, known) and fits_at(grid, other, cell) { other[cell] & ~result == 0 }
  }

  left = known[cell]
    & meeting(known[grid.neighbor(cell, :north)], :north)
    & meeting(known[grid.neighbor(cell, :east)], :east)
    & meeting(known[grid.neighbor(cell, :south)], :south)
    & meeting(known[grid.neighbor(cell, :west)], :west)
  proof fit_is_exact(grid, known, cell, left)
  prove every other: List<Options> {
    if is_within(other, known) and fits_at(grid, other, cell) { other[cell] & ~left == 0 }
  } by {
    fit_is_exact(grid, other, cell, other[cell])
    fewer_meet_less(other[cell - grid.stride], known[cell - grid.stride], :north)
    fewer_meet_less(other[cell + 1], known[cell + 1], :east)
    fewer_meet_less(other[cell + grid.stride], known[cell + grid.stride], :south)
    fewer_meet_less(other[cell - 1], known[cell - 1], :west)
  }

  left
}

// Every way that any tile could lie with no loose end toward this neighbor.
inline fn meeting(neighbor: Options, side: Side) -> Options {
  toward = with_wire(side.opposite())
  wired: Options = if neighbor & toward != 0 { with_wire(side) } else { 0 }
  bare: Options = if neighbor & ~toward != 0 { ~with_wire(side) } else { 0 }
  wired | bare
}
