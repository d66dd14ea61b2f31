import ./explain
import ./plain
import ./solver { Solver }

const needs_loop: List<Text> = ["╶┬┐╷", "╶┤├┤", "╶┘╵╵"]
const needs_seal: List<Text> = ["╷╶┬╴", "└┬┤╷", "╶┤├┘", "╶┘└╴"]

fn board_and_hints(rows: [Text]) -> (Board, List<Hint>) {
  tree = plain.tree_of(rows.map(row => row[..]))
  board = tree.board
  var solver = Solver.new(tree, :hard)
  solver.deduce(tree)
  hints = explain.hints_for(board, solver)
  (board, hints)
}

test "the solver's hints lead to its solution and to no other wiring" {
  (board, hints) = board_and_hints(each(needs_loop, needs_seal))
  expect lead_to(board, hints, board.wires)
  expect not lead_to(board, hints, board.wires.map(wires => tile.turned(wires, 1)))
}

test "hints that stop short of one solution are refused" {
  (board, hints) = board_and_hints(["╶┐┌╴", "┌┤├┐", "╵└┘╵"])
  expect not lead_to(board, hints, board.wires)
}

test "hints in the wrong order are refused, though each is true" {
  (board, hints) = board_and_hints(each(needs_loop, needs_seal))
  expect not lead_to(board, hints.reversed(), board.wires)
}

test "a hint that lacks any one of its reasons is refused" {
  (board, hints) = board_and_hints(each(needs_loop, needs_seal))
  for at, hint in hints {
    for side in Side.all {
      if not has(hint.facts.sides(), side) { continue }
      var damaged = copy hints
      damaged[at].facts.wired &= ~side.bit
      damaged[at].facts.bare &= ~side.bit
      expect not lead_to(board, damaged, board.wires)
    }
  }
}

test "a trial with the wrong group or the wrong fault is refused" {
  (board, hints) = board_and_hints(each(needs_loop, needs_seal))
  at = hints.find_where(hint => hint.trial is not none) else panic("no trial")
  trial = (hints[at].trial else panic("no trial")).value
  wrong_trials = [
    Trial { ..trial, group: [] },
    Trial { ..trial, group: trial.group[1..] },
    Trial { ..trial, supposed: 0 },
    Trial { ..trial, fault: if trial.fault is :closes_loop { :seals_group } else { :closes_loop } },
  ]

  for wrong in wrong_trials {
    var damaged = copy hints
    damaged[at].trial = Box.of(wrong)
    expect not lead_to(board, damaged, board.wires)
  }
}

test "a group of all the tiles isn't sealed off" {
  board = plain.board_of(["╶╴"])
  trial = Trial { supposed: 2, fault: :seals_group, group: [board.supply, board.supply + 1] }
  expect not refutes(board, board.wires.map(turns_of), board.supply, trial)
}
