// What a reader of key hints knows, as the claims state it. Nothing here runs. `known` has the ways
// that each cell may still lie.
import ./board { Board }
import ./check_hints { is_among }
import ./grid { Cell, Grid }
import ./hint { Trial }
import ./key_hints { KeyHint }
import ./rules { is_turning, rules_out }
import ./tile { Options, Side, Sides, allows, has }

// Some way that the neighbor on this side may lie meets these wires without a loose end.
pub spec fn can_meet(wires: Sides, side: Side, neighbor: Options) -> Bool {
  any other: Sides {
    allows(neighbor, other) and has(other, side.opposite()) == has(wires, side)
  }
}

pub spec fn all_meet(options: Options, side: Side, neighbor: Options) -> Bool {
  opaque
  every wires: Sides {
    if allows(options, wires) { can_meet(wires, side, neighbor) }
  }
}

// Each of these ways for a cell can meet all four of its neighbors.
pub spec fn fits_between(grid: Grid, known: [Options], cell: Int, options: Options) -> Bool {
  grid.stride <= cell < known.size - grid.stride
    and all_meet(options, :north, known[cell - grid.stride])
    and all_meet(options, :east, known[cell + 1])
    and all_meet(options, :south, known[cell + grid.stride])
    and all_meet(options, :west, known[cell - 1])
}

// Fitting can drop none of this cell's ways.
pub spec fn fits_at(grid: Grid, known: [Options], cell: Int) -> Bool {
  0 <= cell < known.size and fits_between(grid, known, cell, known[cell])
}

pub spec fn is_stuck(board: Board, known: [Options]) -> Bool {
  known.size == board.wires.size
    and every cell in 0..known.size { board.wires[cell] == 0 or fits_at(board.grid, known, cell) }
}

pub spec fn is_within(fewer: [Options], known: [Options]) -> Bool {
  fewer.size == known.size and every cell in 0..known.size { fewer[cell] & ~known[cell] == 0 }
}

pub spec fn has_only_turns(board: Board, known: [Options]) -> Bool {
  known.size == board.wires.size
    and every cell in 0..known.size { known[cell] & ~tile.turns_of(board.wires[cell]) == 0 }
}

// Each given tile can only lie as it's printed.
pub spec fn keeps_given(board: Board, given: [Cell], known: [Options]) -> Bool {
  every cell in given {
    cell < min(known.size, board.wires.size) and known[cell] & ~tile.only(board.wires[cell]) == 0
  }
}

// Nothing that's left is ruled out by fitting, by the given tiles or by these key hints.
pub spec fn is_stuck_after(
  board: Board,
  given: [Cell],
  earlier: [KeyHint],
  known: [Options],
) -> Bool {
  is_stuck(board, known)
    and has_only_turns(board, known)
    and keeps_given(board, given, known)
    and every key in earlier { key.cell < known.size and known[key.cell] & ~key.left == 0 }
}

// This is just what a reader knows who has fixed the given tiles, read these key hints and fitted
// until stuck, in whatever order: they can drop no more, and have dropped nothing that could have
// stayed.
pub spec fn is_known_after(
  board: Board,
  given: [Cell],
  earlier: [KeyHint],
  known: [Options],
) -> Bool {
  is_stuck_after(board, given, earlier, known) and every other: List<Options> {
    if is_stuck_after(board, given, earlier, other) { is_within(other, known) }
  }
}

// The hint opens with what the reader knows of its tile, its trial is true of every wiring that
// they still think possible, and it drops just the turns that the trial supposes, and at least one.
pub spec fn can_verify(board: Board, known: [Options], key: KeyHint, trial: Trial) -> Bool {
  key.cell < known.size
    and key.from == known[key.cell]
    and key.left != key.from
    and (every wires: Sides {
      allows(key.left, wires)
        == (allows(key.from, wires) and wires & trial.supposed != trial.supposed)
    })
    and every wiring: List<Sides> {
      if is_turning(board, wiring) and is_among(known, wiring) {
        rules_out(board, wiring, key.cell, trial)
      }
    }
}

pub spec fn follows_fitting(
  board: Board,
  given: [Cell],
  earlier: [KeyHint],
  key: KeyHint,
  trial: Trial,
) -> Bool {
  opaque
  any known: List<Options> {
    is_known_after(board, given, earlier, known) and can_verify(board, known, key, trial)
  }
}

pub spec fn can_follow(board: Board, given: [Cell], keys: [KeyHint], trials: [Trial]) -> Bool {
  every at in 0..keys.size {
    keys[at].trial_at < trials.size
      and follows_fitting(board, given, keys[..at], keys[at], trials[keys[at].trial_at])
  }
}

// After these key hints, fitting leaves each tile just its turn in the solution.
pub spec fn ends_at(board: Board, given: [Cell], keys: [KeyHint], solution: [Sides]) -> Bool {
  any known: List<Options> {
    is_known_after(board, given, keys, known)
      and known.size <= solution.size
      and every cell in 0..known.size { known[cell] == tile.only(solution[cell]) }
  }
}
