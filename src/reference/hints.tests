import ../board { Board }
import ../hint { Hint, Trial }
import ../solver as fast { Difficulty }
import ./explain
import ./solver { Solver }

// Returns the reference's hints in the program's form. The board doesn't have to be a tree.
pub fn reference_hints(board: Board, allowed: Difficulty) -> List<Hint> {
  var solver = Solver.new(board, allowed)
  solver.deduce()
  explain.hints_for(board, solver.steps).map(hint => Hint {
    cell: hint.cell,
    from: hint.from,
    facts: hint.facts,
    trial: hint.trial.map(trial => Box.of(Trial {
      supposed: trial.supposed,
      fault: if trial.fault is :closes_loop { :closes_loop } else { :seals_group },
      group: trial.group,
    })),
    left: hint.left,
  })
}
