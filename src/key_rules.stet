// What a reader of key hints knows, as the claims state it. Nothing here runs. `known` has the ways
// that each cell may still lie.
import ./board { Board }
import ./grid { Grid }
import ./tile { Options, Side, Sides, allows, has }

// Some way that the neighbor on this side may lie meets these wires without a loose end.
pub spec fn can_meet(wires: Sides, side: Side, neighbor: Options) -> Bool {
  any other: Sides {
    allows(neighbor, other) and has(other, side.opposite()) == has(wires, side)
  }
}

pub spec fn all_meet(options: Options, side: Side, neighbor: Options) -> Bool {
  opaque
  every wires: Sides {
    if allows(options, wires) { can_meet(wires, side, neighbor) }
  }
}

// Each of these ways for a cell can meet all four of its neighbors.
pub spec fn fits_between(grid: Grid, known: [Options], cell: Int, options: Options) -> Bool {
  grid.stride <= cell < known.size - grid.stride
    and all_meet(options, :north, known[cell - grid.stride])
    and all_meet(options, :east, known[cell + 1])
    and all_meet(options, :south, known[cell + grid.stride])
    and all_meet(options, :west, known[cell - 1])
}

// Fitting can drop none of this cell's ways.
pub spec fn fits_at(grid: Grid, known: [Options], cell: Int) -> Bool {
  0 <= cell < known.size and fits_between(grid, known, cell, known[cell])
}

pub spec fn is_stuck(board: Board, known: [Options]) -> Bool {
  known.size == board.wires.size
    and every cell in 0..known.size { board.wires[cell] == 0 or fits_at(board.grid, known, cell) }
}

pub spec fn is_within(fewer: [Options], known: [Options]) -> Bool {
  fewer.size == known.size and every cell in 0..known.size { fewer[cell] & ~known[cell] == 0 }
}

pub spec fn has_only_turns(board: Board, known: [Options]) -> Bool {
  known.size == board.wires.size
    and every cell in 0..known.size { known[cell] & ~tile.turns_of(board.wires[cell]) == 0 }
}
