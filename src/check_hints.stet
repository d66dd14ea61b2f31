// Follows the hints as a reader would, without trusting the solver or looking at the hidden wiring.
import ./board { Board }
import ./grid { Cell, Grid }
import ./hint { Hint, Trial }
import ./rules {
  agrees_with, agrees_with_all, cuts_off_lamp, follows, has_no_loose_end, is_in, is_loop, is_sealed,
  is_sound_near, is_turning, points, separates_lamp, trial_count, wires_within, are_paired,
  has_true_trial, rules_out,
}
import ./tile {
  Facts, Options, Side, Sides, allows, fitting, has, has_facts, only, turns_of, with_wire,
}

// How many hints ahead the check asks for the memory that it will need.
const look_ahead = 32

// Whether each hint follows from the earlier ones, and together they use each trial once and leave
// only the solution.
pub fn lead_to(board: Board, hints: [Hint], trials: [Trial], solution: [Sides]) -> Bool {
  claim if result {
    every at in 0..hints.size { follows(board, hints[..at], hints[at], trials) }
  }

  claim if result {
    every wiring: List<Sides> {
      if is_turning(board, wiring) and agrees_with_all(hints, wiring) { wiring == solution }
    }
  }

  claim if result { are_paired(board, hints, trials) }

  var known = board.wires.map(turns_of), trial_at = 0
  for at, hint in hints {
    invariant every done in 0..at { follows(board, hints[..done], hints[done], trials) }
    invariant every done in 0..at {
      if hints[done].has_trial() { has_true_trial(board, hints[..done], hints[done], trials) }
    }

    invariant trial_at == trial_count(hints[..at])
    invariant every wiring: List<Sides> {
      if is_turning(board, wiring) and agrees_with_all(hints[..at], wiring) {
        is_among(known, wiring)
      }
    }

    coming = Int(hints[min(at + look_ahead, hints.size - 1)].cell())
    known.prefetch(coming - board.grid.stride)
    known.prefetch(coming + board.grid.stride)
    if not is_justified(board, known, hint, trials, trial_at) { return false }
    trial_at += Int(hint.has_trial())
    known[hint.cell()] = hint.left()
  }

  if trial_at != trials.size or solution.size != known.size { return false }
  for cell in 0..known.size {
    if not is_only(known[cell], solution[cell]) { return false }
  }

  true
}

// Each tile lies in one of the ways that are known to be left.
pub spec fn is_among(known: [Options], wiring: [Sides]) -> Bool {
  known.size == wiring.size and every cell in 0..known.size { allows(known[cell], wiring[cell]) }
}

inline fn is_justified(
  board: Board,
  known: [Options],
  hint: Hint,
  trials: [Trial],
  trial_at: Int,
) -> Bool {
  claim if result {
    every wiring: List<Sides> {
      if is_turning(board, wiring)
          and is_among(known, wiring)
          and is_sound_near(board, wiring, hint, trials, trial_at) {
        agrees_with(hint, wiring)
      }
    }
  }

  claim if result and hint.has_trial() {
    0 <= trial_at < trials.size and every wiring: List<Sides> {
      if is_turning(board, wiring) and is_among(known, wiring) {
        rules_out(board, wiring, hint.cell(), trials[trial_at])
      }
    }
  }

  if not is_subset(known[hint.cell()], hint.from()) { return false }
  if not are_told(board.grid, known, hint.cell(), hint.facts()) { return false }
  fits = fitting(hint.from(), hint.facts())
  if not hint.has_trial() { return is_subset(fits, hint.left()) }
  trial = trials.get(trial_at) else return false
  is_subset(trial.survivors(fits), hint.left()) and refutes(board, known, hint.cell(), trial)
}

// Whether the neighbors of a cell vouch for each of the facts.
inline fn are_told(grid: Grid, known: [Options], cell: Cell, facts: Facts) -> Bool {
  claim if result {
    every wiring: List<Sides> {
      if cell < wiring.size and is_among(known, wiring) and has_no_loose_end(grid, wiring, cell) {
        has_facts(wiring[cell], facts)
      }
    }
  }

  is_told(grid, known, cell, facts, :north)
    and is_told(grid, known, cell, facts, :east)
    and is_told(grid, known, cell, facts, :south)
    and is_told(grid, known, cell, facts, :west)
}

inline fn is_told(grid: Grid, known: [Options], cell: Cell, facts: Facts, side: Side) -> Bool {
  claim if result {
    every wiring: List<Sides> {
      if is_among(known, wiring) and has_no_loose_end(grid, wiring, cell) {
        (not has(facts.wired, side) or points(wiring, cell, side))
          and not (has(facts.bare, side) and points(wiring, cell, side))
      }
    }
  }

  other = known[grid.neighbor(cell, side)]
  ((not has(facts.wired, side)) | must_point(other, side.opposite()))
    & ((not has(facts.bare, side)) | cannot_point(other, side.opposite()))
}

// Whether the trial's group would break a rule if the cell had the supposed wires.
pub fn refutes(board: Board, known: [Options], cell: Cell, trial: Trial) -> Bool {
  claim if result {
    every wiring: List<Sides> {
      if is_turning(board, wiring) and is_supposable(board.grid, known, cell, trial, wiring) {
        match trial.fault {
          :closes_loop => is_loop(board.grid, wiring, trial.group)
          :seals_group => cuts_off_lamp(board, wiring, trial.group)
        }
      }
    }
  }

  match trial.fault {
    :closes_loop => is_certain_loop(board.grid, known, cell, trial)
    :seals_group =>
      is_certainly_sealed(board, known, cell, trial) and has_cut_off_lamp(board, trial.group)
  }
}

// The wiring is one that the trial supposes, and has no loose ends in the trial's group.
spec fn is_supposable(
  grid: Grid,
  known: [Options],
  cell: Cell,
  trial: Trial,
  wiring: [Sides],
) -> Bool {
  is_among(known, wiring)
    and (every side: Side {
      if has(trial.supposed, side) { points(wiring, cell, side) }
    })
    and every member in trial.group { has_no_loose_end(grid, wiring, member) }
}

fn is_certain_loop(grid: Grid, known: [Options], cell: Cell, trial: Trial) -> Bool {
  claim if result {
    every wiring: List<Sides> {
      if is_supposable(grid, known, cell, trial, wiring) { is_loop(grid, wiring, trial.group) }
    }
  }

  for member in trial.group {
    if certain_wires_within(grid, known, cell, trial, member) < 2 { return false }
  }

  trial.group.size > 0
}

// A group is sealed if all the wires that its tiles have are within it.
fn is_certainly_sealed(board: Board, known: [Options], cell: Cell, trial: Trial) -> Bool {
  claim if result {
    every wiring: List<Sides> {
      if is_turning(board, wiring) and is_supposable(board.grid, known, cell, trial, wiring) {
        is_sealed(board.grid, wiring, trial.group)
      }
    }
  }

  for at, member in trial.group {
    invariant every wiring: List<Sides> {
      if is_supposable(board.grid, known, cell, trial, wiring) {
        every done in trial.group[..at] {
          done < board.wires.size
            and wires_within(board.grid, wiring, trial.group, done)
              >= board.wires[done].count_ones()
        }
      }
    }

    within = certain_wires_within(board.grid, known, cell, trial, member)
    if within < board.wires[member].count_ones() { return false }
  }

  prove every wiring: List<Sides> {
    if is_turning(board, wiring) and is_supposable(board.grid, known, cell, trial, wiring) {
      is_sealed(board.grid, wiring, trial.group)
    }
  } by {
    no_wire_is_left(board, wiring, trial.group)
  }

  true
}

proof fn no_wire_is_left(board: Board, wiring: [Sides], group: [Cell]) {
  require is_turning(board, wiring)
  require every cell in group {
    cell < board.wires.size
      and wires_within(board.grid, wiring, group, cell) >= board.wires[cell].count_ones()
  }

  claim is_sealed(board.grid, wiring, group)

  prove every cell in group {
    every side: Side {
      if points(wiring, cell, side) { is_in(group, cell + board.grid.offset(side)) }
    }
  } by {
    turn_keeps_count(board.wires[cell], wiring[cell])
  }
}

proof fn turn_keeps_count(original: Sides, wires: Sides) {
  require tile.is_turn(original, wires)
  claim original.count_ones()
    == Int(has(wires, :north))
      + Int(has(wires, :east))
      + Int(has(wires, :south))
      + Int(has(wires, :west))
}

fn has_cut_off_lamp(board: Board, group: [Cell]) -> Bool {
  claim if result { separates_lamp(board, group) }

  if not group.has(board.supply) { return group.any(cell => board.is_lamp(cell)) }
  for cell in 0..board.wires.size {
    if board.is_lamp(u32(cell)) and not group.has(u32(cell)) { return true }
  }

  false
}

// Counts the wires that a member of the group would be sure to have to other members.
fn certain_wires_within(
  grid: Grid,
  known: [Options],
  cell: Cell,
  trial: Trial,
  member: Cell,
) -> Int {
  claim every wiring: List<Sides> {
    if trial.group.has(member) and is_supposable(grid, known, cell, trial, wiring) {
      result <= wires_within(grid, wiring, trial.group, member)
    }
  }

  Int(is_certain_within(grid, known, cell, trial, member, :north))
    + Int(is_certain_within(grid, known, cell, trial, member, :east))
    + Int(is_certain_within(grid, known, cell, trial, member, :south))
    + Int(is_certain_within(grid, known, cell, trial, member, :west))
}

fn is_certain_within(
  grid: Grid,
  known: [Options],
  cell: Cell,
  trial: Trial,
  member: Cell,
  side: Side,
) -> Bool {
  claim if result { is_in(trial.group, member + grid.offset(side)) }
  claim if result and trial.group.has(member) {
    every wiring: List<Sides> {
      if is_supposable(grid, known, cell, trial, wiring) { points(wiring, member, side) }
    }
  }

  next = grid.neighbor(member, side)
  trial.group.has(next)
    and (must_point(known[member], side)
      or must_point(known[next], side.opposite())
      or (member == cell and has(trial.supposed, side))
      or (next == cell and has(trial.supposed, side.opposite())))
}

fn must_point(options: Options, side: Side) -> Bool {
  claim if result {
    every wires: Sides {
      if allows(options, wires) { has(wires, side) }
    }
  }

  options & ~with_wire(side) == 0
}

fn cannot_point(options: Options, side: Side) -> Bool {
  claim if result {
    every wires: Sides {
      if allows(options, wires) { not has(wires, side) }
    }
  }

  options & with_wire(side) == 0
}

fn is_subset(some_options: Options, options: Options) -> Bool {
  claim if result {
    every wires: Sides {
      if allows(some_options, wires) { allows(options, wires) }
    }
  }

  some_options & ~options == 0
}

fn is_only(options: Options, wires: Sides) -> Bool {
  claim if result {
    every other: Sides {
      if allows(options, other) { other == wires }
    }
  }

  options == only(wires)
}
