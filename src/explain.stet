// Turns the solver's steps into hints. A step only says which tile lost some turns, so this works
// out why, cites no more than it has to, and leaves out the steps that lead nowhere.
import ./board { Board }
import ./grid { Cell }
import ./hint { Hint, Trial }
import ./planes { each_cell }
import ./solver { Solver }
import ./tile { Facts, Options, Side, Sides, common_facts, each_side, fitting, turns_of }

data Step { cell: Cell, trial: Box<Trial>? = none }

pub fn hints_for(board: Board, solver: Solver) -> List<Hint> {
  var known = board.wires.map(turns_of), hints = List<Hint>(), trial_count = 0
  for step in solver.steps {
    each_cell(step.word, step.cells, cell => add_hint(board, Step { cell }, edit known, edit hints))
    if step.cells != 0 { continue }
    finding = solver.findings[trial_count]
    trial_count += 1
    tiles = finding.group.tiles()
    group = if finding.fault is :seals_group { tiles.sorted() } else { copy tiles }
    trial = Box.of(Trial { supposed: finding.supposed, fault: finding.fault, group })
    add_hint(board, Step { cell: finding.cell, trial }, edit known, edit hints)
  }

  drop_unused(board, edit hints)
  hints
}

fn add_hint(board: Board, step: Step, edit known: [Options], edit hints: List<Hint>) {
  hint = hint_for(board, known, step) else return
  known[hint.cell] = hint.left
  hints.push(hint)
}

// Returns none if an earlier hint has already said all that this one could.
fn hint_for(board: Board, known: [Options], step: Step) -> Hint? {
  cell = step.cell
  if known[cell].count_ones() == 1 { return none }
  var facts = Facts {}, unsettled: Sides = 0, border: Sides = 0
  for side in Side.all {
    next = board.grid.neighbor(cell, side)
    told = common_facts(known[next])
    facts.wired |= side.bit * u8(tile.has(told.wired, side.opposite()))
    facts.bare |= side.bit * u8(tile.has(told.bare, side.opposite()))
    unsettled |= side.bit * u8(known[next].count_ones() > 1)
    border |= side.bit * u8(board.wires[next] == 0)
  }

  left = conclusion(known[cell], facts, step)
  if left == known[cell] { return none }

  // A hint is easier to follow if it doesn't lean on an earlier one about the same tile.
  all_turns = turns_of(board.wires[cell])
  from = if conclusion(all_turns, facts, step) == left { all_turns } else { known[cell] }

  // A sealed group takes up all of the tile's wires, so the reader needs the ones already found.
  is_seal = step.trial is some(trial) and trial.fault is :seals_group
  optional = if is_seal { facts.bare } else { facts.sides() }

  // The facts that are hardest to see on the page are the first to go.
  for sides in [unsettled, ~(unsettled | border) & 15, border] {
    each_side(sides & optional, side => {
      fewer = Facts { wired: facts.wired & ~side.bit, bare: facts.bare & ~side.bit }
      if conclusion(from, fewer, step) == left { facts = fewer }
    })
  }

  Hint { cell, from, facts, trial: step.trial, left }
}

fn conclusion(from: Options, facts: Facts, step: Step) -> Options {
  fits = fitting(from, facts)
  if step.trial is some(trial) { trial.survivors(fits) } else { fits }
}

// Works backward, keeping the hint that settles each tile and the hints that a kept one relies on.
fn drop_unused(board: Board, edit hints: List<Hint>) {
  var is_wanted = List.filled(board.wires.size, true), is_kept = List.filled(hints.size, false)
  for at, hint in reverse hints {
    if not is_wanted[hint.cell] { continue }
    is_kept[at] = true
    each_side(hint.facts.sides(), side => {
      is_wanted[board.grid.neighbor(hint.cell, side)] = true
    })

    if hint.trial is some(trial) {
      for member in trial.group { is_wanted[member] = true }
    }

    // The tile's own wires in a trial are also known from their other ends.
    is_wanted[hint.cell] = hint.from != turns_of(board.wires[hint.cell])
  }

  var at = 0
  hints.retain(_ => {
    at += 1
    is_kept[at - 1]
  })
}
