// The hints that rule out a loop or a sealed group, for a reader who does all the fitting unaided.
//
// The whole list of hints skips any fitting that leads nowhere, so it can't say what that reader
// knows. This works it out by solving the board again their way, and checks each trial as it goes.
import ./board { Board }
import ./check_hints { refutes }
import ./fitting { fit_after, fit_board }
import ./grid { Cell }
import ./hint { Hint, Trial }
import ./key_rules { can_follow, can_verify, ends_at, follows_fitting, is_known_after }
import ./puzzle { Puzzle }
import ./rules { trial_count }
import ./tile { Options, Sides }

// Fitting leaves the tile the ways in `from`, and the puzzle's trial at `trial_at` rules out all
// but those in `left`.
pub data KeyHint { cell: Cell, from: Options, left: Options, trial_at: Size }

// Returns one for each of the puzzle's trials that the given tiles haven't made needless.
pub fn key_hints_for(puzzle: Puzzle) -> List<KeyHint> {
  // A reader who starts from the given tiles and fits until stuck can verify each in turn, and ends
  // at the solution.
  claim can_follow(puzzle.board, puzzle.given, result, puzzle.trials)
  claim ends_at(puzzle.board, puzzle.given, result, puzzle.solution)

  // They're in the trials' order, and with no tile given, none is left out.
  claim every at in 1..result.size { result[at - 1].trial_at < result[at].trial_at }
  claim if puzzle.given.is_empty() { result.size == puzzle.trials.size }

  follow(puzzle.board, puzzle.given, puzzle.hints, puzzle.trials, puzzle.solution)
    else panic("the key hints failed their checks")
}

// Returns none if the reader couldn't verify a trial, or wouldn't end at the solution.
fn follow(
  board: Board,
  given: [Cell],
  hints: [Hint],
  trials: [Trial],
  solution: [Sides],
) -> List<KeyHint>? {
  claim if result is some(keys) {
    can_follow(board, given, keys, trials)
      and ends_at(board, given, keys, solution)
      and (every at in 1..keys.size { keys[at - 1].trial_at < keys[at].trial_at })
      and if given.is_empty() { keys.size == trial_count(hints) }
  }

  var known = fit_board(board, given), keys = List<KeyHint>(), trial_at: Size = 0
  for hint in hints {
    invariant is_known_after(board, given, keys, known)

    if not hint.has_trial() { continue }
    (cell, trial) = (hint.cell(), trials[trial_at])
    key = KeyHint { cell, from: known[cell], left: trial.survivors(known[cell]), trial_at }
    trial_at += 1

    if key.left == key.from {
      // Given tiles can make a trial needless. With none, each trial has to rule something out.
      if given.is_empty() { return none }
      continue
    }

    if not refutes(board, known, cell, trial) { return none }
    prove can_verify(board, known, key, trial)
    prove follows_fitting(board, given, keys, key, trial)
    fit_after(board, edit known, cell, key.left)
    keys.push(key)
  }

  for cell, left in known {
    invariant cell <= solution.size
      and every done in 0..cell { known[done] == tile.only(solution[done]) }

    if left != tile.only(solution[cell]) { return none }
  }

  keys
}
