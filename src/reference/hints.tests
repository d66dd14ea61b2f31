import ../board { Board }
import ../hint { Fault, Hint, Hints, Trial, reason_of }
import ../solver as fast { Difficulty }
import ./explain
import ./solver { Solver }

// Returns the reference's hints in the program's form. The board doesn't have to be a tree.
pub fn reference_hints(board: Board, allowed: Difficulty) -> Hints {
  var solver = Solver.new(board, allowed)
  solver.deduce()
  var hints = Hints {}
  for hint in explain.hints_for(board, solver.steps) {
    packed =
      Hint(hint.cell, reason_of(hint.from, hint.facts.sides(), hint.trial is not none, hint.left))
    if packed.facts() != hint.facts { panic("a hint's facts follow from what it leaves") }
    hints.list.push(packed)
    trial = hint.trial else continue
    fault: Fault = if trial.fault is :closes_loop { :closes_loop } else { :seals_group }
    hints.trials.push(Trial { supposed: trial.supposed, fault, group: trial.group })
  }

  hints
}
