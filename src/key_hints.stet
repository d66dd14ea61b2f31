// The hints that rule out a loop or a sealed group, for a reader who does all the fitting unaided.
//
// The whole list of hints skips any fitting that leads nowhere, so it can't say what that reader
// knows. This works it out by solving the board again their way, and checks each trial as it goes.
import ./board { Board }
import ./check_hints { refutes }
import ./fitting { fit_after, fit_board }
import ./grid { Cell }
import ./hint { Hint, Trial }
import ./key_rules { can_verify, ends_at, follows_fitting, is_known_after }
import ./puzzle { Puzzle }
import ./rules { trial_count }
import ./tile { Options, Sides }

// Fitting leaves the tile the ways in `from`, and a trial rules out all but those in `left`.
pub data KeyHint { cell: Cell, from: Options, left: Options }

// Returns one for each of the puzzle's trials, in the same order.
pub fn key_hints_for(puzzle: Puzzle) -> List<KeyHint> {
  // A reader who starts from the given tiles and fits until stuck can verify each in turn, and ends
  // at the solution.
  claim result.size == puzzle.trials.size and every at in 0..result.size {
    follows_fitting(puzzle.board, puzzle.given, result[..at], result[at], puzzle.trials[at])
  }

  claim ends_at(puzzle.board, puzzle.given, result, puzzle.solution)

  follow(puzzle.board, puzzle.hints, puzzle.trials, puzzle.solution)
    else panic("the key hints failed their checks")
}

// Returns none if the reader couldn't verify a trial, or wouldn't end at the solution.
fn follow(board: Board, hints: [Hint], trials: [Trial], solution: [Sides]) -> List<KeyHint>? {
  claim if result is some(keys) {
    keys.size == trial_count(hints)
      and keys.size <= trials.size
      and (every at in 0..keys.size {
        follows_fitting(board, [], keys[..at], keys[at], trials[at])
      })
      and ends_at(board, [], keys, solution)
  }

  var known = fit_board(board), keys = List<KeyHint>()
  for hint in hints {
    invariant is_known_after(board, [], keys, known)

    if not hint.has_trial() { continue }
    (cell, trial) = (hint.cell(), trials[keys.size])
    key = KeyHint { cell, from: known[cell], left: trial.survivors(known[cell]) }
    if key.left == key.from or not refutes(board, known, cell, trial) { return none }
    prove can_verify(board, known, key, trial)
    prove follows_fitting(board, [], keys, key, trial)
    fit_after(board, edit known, cell, key.left)
    keys.push(key)
  }

  for cell, left in known {
    invariant cell <= solution.size
      and every done in 0..cell { known[done] == tile.only(solution[done]) }

    if left != tile.only(solution[cell]) { return none }
  }

  keys
}
