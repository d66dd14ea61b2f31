import ./explain { board_and_hints }
import ./hint { reason_of }
import ./plain
import ./samples { needs_loop, needs_seal, two_solutions }

test "the solver's hints lead to its solution and to no other wiring" {
  (board, hints, trials) = board_and_hints(each(needs_loop[..], needs_seal[..]))
  expect lead_to(board, hints, trials, board.wires)
  expect not lead_to(board, hints, trials, board.wires.map(wires => tile.turned(wires, 1)))
}

test "hints that stop short of one solution are refused" {
  (board, hints, trials) = board_and_hints(two_solutions)
  expect not lead_to(board, hints, trials, board.wires)
}

test "hints in the wrong order are refused, though each is true" {
  (board, hints, trials) = board_and_hints(each(needs_loop[..], needs_seal[..]))
  expect not lead_to(board, hints.reversed(), trials.reversed(), board.wires)
}

test "a hint that lacks any one of its reasons is refused" {
  (board, hints, trials) = board_and_hints(each(needs_loop[..], needs_seal[..]))
  for at, hint in hints {
    for side in Side.all {
      if not has(hint.sides(), side) { continue }
      var damaged = copy hints
      damaged[at].reason =
        reason_of(hint.from(), hint.sides() & ~side.bit, hint.has_trial(), hint.left())
      expect not lead_to(board, damaged, trials, board.wires)
    }
  }
}

test "a trial with the wrong group or the wrong fault is refused" {
  (board, hints, trials) = board_and_hints(each(needs_loop[..], needs_seal[..]))
  trial = trials[0]
  wrong_trials = [
    Trial { ..trial, group: [] },
    Trial { ..trial, group: trial.group[1..] },
    Trial { ..trial, supposed: 0 },
    Trial { ..trial, fault: if trial.fault is :closes_loop { :seals_group } else { :closes_loop } },
  ]

  for wrong in wrong_trials {
    var damaged = copy trials
    damaged[0] = wrong
    expect not lead_to(board, hints, damaged, board.wires)
  }

  expect not lead_to(board, hints, [], board.wires)
}

test "a trial that no hint uses is refused, though it's true" {
  (board, hints, trials) = board_and_hints(each(needs_loop[..], needs_seal[..]))
  expect not lead_to(board, hints, trials + [trials[0]], board.wires)
}

test "a group of all the tiles isn't sealed off" {
  board = plain.board_of(["╶╴"])
  trial = Trial { supposed: 2, fault: :seals_group, group: [board.supply, board.supply + 1] }
  expect not refutes(board, board.wires.map(turns_of), board.supply, trial)
}
