// The puzzle's rules, as the claims state them. Nothing here runs. A wiring gives the wires of each
// cell, after a reader has turned the tiles.
import ./board { Board }
import ./grid { Cell, Grid }
import ./hint { Hint, Trial }
import ./outline { Outline }
import ./solver { Difficulty }
import ./tile { Side, Sides, has }

// There's a tile on each cell of the outline, and on no other.
pub spec fn fills(board: Board, outline: Outline) -> Bool {
  board.grid == outline.grid
    and every cell in 0..board.wires.size { (board.wires[cell] != 0) == outline.covers(cell) }
}

// The hints use the hardest reasoning that the difficulty allows, and none that's harder.
pub spec fn suits(trials: [Trial], difficulty: Difficulty) -> Bool {
  match difficulty {
    :easy => trials.size == 0
    :medium => trials.size > 0 and every trial in trials { trial.fault is :closes_loop }
    :hard => any trial in trials { trial.fault is :seals_group }
  }
}

pub spec fn is_solution(board: Board, wiring: [Sides]) -> Bool {
  is_turning(board, wiring)
    and has_supply_and_lamp(board)
    and (every cell in 0..wiring.size { has_no_loose_end(board.grid, wiring, cell) })
    and (every group: List<Cell> { not is_loop(board.grid, wiring, group) })
    and (every group: List<Cell> { not cuts_off_lamp(board, wiring, group) })
}

// Each tile has only been turned. Turns that look the same give the same wiring.
pub spec fn is_turning(board: Board, wiring: [Sides]) -> Bool {
  wiring.size == board.wires.size
    and every cell in 0..wiring.size { tile.is_turn(board.wires[cell], wiring[cell]) }
}

// Without these, there would be nothing to light, and any wiring would light it all.
pub spec fn has_supply_and_lamp(board: Board) -> Bool {
  board.supply < board.wires.size
    and board.wires[board.supply] != 0
    and any cell in 0..board.wires.size {
      cell != board.supply and board.wires[cell].count_ones() == 1
    }
}

// From any tile, a reader can follow unbroken wires to the supply.
pub spec fn powers_every_tile(board: Board, wiring: [Sides]) -> Bool {
  every cell in 0..board.wires.size {
    if board.wires[cell] != 0 {
      any steps: u32 { leads_to_supply(board, wiring, cell, steps) }
    }
  }
}

pub spec fn leads_to_supply(board: Board, wiring: [Sides], cell: Int, max_steps: Int) -> Bool {
  decreases max_steps

  if cell == board.supply { return true }
  max_steps > 0 and any side: Side {
    points(wiring, cell, side)
      and points(wiring, cell + board.grid.offset(side), side.opposite())
      and leads_to_supply(board, wiring, cell + board.grid.offset(side), max_steps - 1)
  }
}

// On each edge of the cell, there's a wire from both sides or from neither.
pub spec fn has_no_loose_end(grid: Grid, wiring: [Sides], cell: Int) -> Bool {
  every side: Side {
    points(wiring, cell, side) == points(wiring, cell + grid.offset(side), side.opposite())
  }
}

// If each tile of a group has two wires within the group, you can go on through it forever without
// turning back. The tiles of any loop are such a group.
pub spec fn is_loop(grid: Grid, wiring: [Sides], group: [Cell]) -> Bool {
  group.size > 0 and every cell in group { wires_within(grid, wiring, group, cell) >= 2 }
}

// No wire leaves the group, so power can't get from the supply to some lamp.
pub spec fn cuts_off_lamp(board: Board, wiring: [Sides], group: [Cell]) -> Bool {
  is_sealed(board.grid, wiring, group) and separates_lamp(board, group)
}

pub spec fn is_sealed(grid: Grid, wiring: [Sides], group: [Cell]) -> Bool {
  every cell in group {
    every side: Side {
      if points(wiring, cell, side) { is_in(group, cell + grid.offset(side)) }
    }
  }
}

// The group has a lamp and not the supply, or has the supply and lacks a lamp.
pub spec fn separates_lamp(board: Board, group: [Cell]) -> Bool {
  any cell in 0..board.wires.size {
    board.wires[cell].count_ones() == 1 and is_in(group, cell) != is_in(group, board.supply)
  }
}

// However a reader has turned the tiles, if that agrees with the earlier hints and breaks no rule
// where this hint says to look, it agrees with this hint too. Nothing is assumed about the rest of
// the board, so a hint can't follow just because the hidden solution is the only one.
pub spec fn follows(board: Board, earlier: [Hint], hint: Hint, trials: [Trial]) -> Bool {
  every wiring: List<Sides> {
    if is_turning(board, wiring)
        and agrees_with_all(earlier, wiring)
        and is_sound_near(board, wiring, hint, trials, trial_count(earlier)) {
      agrees_with(hint, wiring)
    }
  }
}

// The trials go with the hints that have one, in order.
pub spec fn trial_count(hints: [Hint]) -> Int { hints.count(hint => hint.has_trial()) }

// Whether this is the hint at a position, along with the trial that goes with it, if any does.
pub spec fn is_hint_at(
  hints: [Hint],
  trials: [Trial],
  at: Int,
  hint: Hint,
  trial: read Trial?,
) -> Bool {
  0 <= at < hints.size
    and hint == hints[at]
    and if trial is some(paired) {
      hint.has_trial()
        and trial_count(hints[..at]) < trials.size
        and paired == trials[trial_count(hints[..at])]
    } else {
      not hint.has_trial()
    }
}

// There's exactly one trial for each hint that needs one, and it's about that hint's tile.
pub spec fn are_paired(board: Board, hints: [Hint], trials: [Trial]) -> Bool {
  trials.size == trial_count(hints) and every at in 0..hints.size {
    if hints[at].has_trial() { has_true_trial(board, hints[..at], hints[at], trials) }
  }
}

// What the page says of a trial is so, given only the earlier hints: if the hint's tile had the
// supposed wires, the group would have a loose end, or else the fault that the trial names.
pub spec fn has_true_trial(board: Board, earlier: [Hint], hint: Hint, trials: [Trial]) -> Bool {
  trial = trials.get(trial_count(earlier)) else return false
  every wiring: List<Sides> {
    if is_turning(board, wiring) and agrees_with_all(earlier, wiring) {
      rules_out(board, wiring, hint.cell(), trial)
    }
  }
}

pub spec fn rules_out(board: Board, wiring: [Sides], cell: Int, trial: Trial) -> Bool {
  is_supposed = every side: Side {
    if has(trial.supposed, side) { points(wiring, cell, side) }
  }

  not (is_supposed and is_sound_in(board, wiring, trial))
}

// If the hint has a trial, it's the one at `trial_at`.
pub spec fn is_sound_near(
  board: Board,
  wiring: [Sides],
  hint: Hint,
  trials: [Trial],
  trial_at: Int,
) -> Bool {
  has_no_loose_end(board.grid, wiring, hint.cell())
    and if hint.has_trial() and 0 <= trial_at < trials.size {
      is_sound_in(board, wiring, trials[trial_at])
    } else {
      true
    }
}

pub spec fn is_sound_in(board: Board, wiring: [Sides], trial: Trial) -> Bool {
  (every cell in trial.group { has_no_loose_end(board.grid, wiring, cell) }) and match trial.fault {
    :closes_loop => not is_loop(board.grid, wiring, trial.group)
    :seals_group => not cuts_off_lamp(board, wiring, trial.group)
  }
}

pub spec fn agrees_with_all(hints: [Hint], wiring: [Sides]) -> Bool {
  every hint in hints { agrees_with(hint, wiring) }
}

// The hint's premises about its tile are true, and so is its conclusion.
pub spec fn agrees_with(hint: Hint, wiring: [Sides]) -> Bool {
  hint.cell() < wiring.size
    and tile.allows(hint.from(), wiring[hint.cell()])
    and tile.has_facts(wiring[hint.cell()], hint.facts())
    and tile.allows(hint.left(), wiring[hint.cell()])
}

pub spec fn wires_within(grid: Grid, wiring: [Sides], group: [Cell], cell: Int) -> Int {
  Int(points(wiring, cell, :north) and is_in(group, cell + grid.offset(:north)))
    + Int(points(wiring, cell, :east) and is_in(group, cell + grid.offset(:east)))
    + Int(points(wiring, cell, :south) and is_in(group, cell + grid.offset(:south)))
    + Int(points(wiring, cell, :west) and is_in(group, cell + grid.offset(:west)))
}

pub spec fn points(wiring: [Sides], cell: Int, side: Side) -> Bool {
  0 <= cell < wiring.size and has(wiring[cell], side)
}

pub spec fn is_in(group: [Cell], cell: Int) -> Bool {
  any member in group { member == cell }
}
