// The hints that rule out a loop or a sealed group, for a reader who does all the fitting unaided.
//
// The whole list of hints skips any fitting that leads nowhere, so it can't say what that reader
// knows. This works it out by solving the board again their way, and checks each trial as it goes.
import ./board { Board }
import ./check_hints { is_only, refutes }
import ./fitting { fit_after, fit_board }
import ./grid { Cell }
import ./hint { Hint, Trial }
import ./puzzle { Puzzle }
import ./tile { Options, Sides }

// Fitting leaves the tile the ways in `from`, and a trial rules out all but those in `left`.
pub data KeyHint { cell: Cell, from: Options, left: Options }

// Returns one for each of the puzzle's trials, in the same order.
pub fn key_hints_for(puzzle: Puzzle) -> List<KeyHint> {
  follow(puzzle.board, puzzle.hints, puzzle.trials, puzzle.solution)
    else panic("the key hints failed their checks")
}

// Returns none if the reader couldn't verify a trial, or wouldn't end at the solution.
fn follow(board: Board, hints: [Hint], trials: [Trial], solution: [Sides]) -> List<KeyHint>? {
  var known = fit_board(board), keys = List<KeyHint>()
  for hint in hints {
    if not hint.has_trial() { continue }
    (cell, trial) = (hint.cell(), trials[keys.size])
    key = KeyHint { cell, from: known[cell], left: trial.survivors(known[cell]) }
    if key.left == key.from or not refutes(board, known, cell, trial) { return none }
    fit_after(board, edit known, cell, key.left)
    keys.push(key)
  }

  for cell, left in known {
    if not is_only(left, solution[cell]) { return none }
  }

  keys
}
