import ./plain
import ./reference/hints { reference_hints }

fn is_published(board: Board) -> Bool {
  hints = reference_hints(board, :hard)
  Puzzle.checked(board, hints.list, hints.trials, board.wires) is not none
}

test "a board is published only if it has one solution" {
  expect is_published(plain.board_of(["╶┬┐╷", "╶┤├┤", "╶┘╵╵"]))
  expect not is_published(plain.board_of(["╶┐┌╴", "┌┤├┐", "╵└┘╵"]))
}

test "a board whose tiles are all forced into a loop isn't published" {
  board = plain.board_of(["┌┐", "└┘"])
  hints = reference_hints(board, :easy)
  expect check_hints.lead_to(board, hints.list, hints.trials, board.wires)
  expect Puzzle.checked(board, hints.list, hints.trials, board.wires) is none
}

test "a board with a tile in the padding isn't published" {
  var board = plain.board_of(["╶─"])
  board.wires[board.supply + 2] = 8
  expect check_solution.solves(board, board.wires) and not is_published(board)
}

test "a hint may name 24 tiles and no more" {
  board = plain.board_of(["╶┬┐╷", "╶┤├┤", "╶┘╵╵"])
  var hints = reference_hints(board, :medium)
  size = each(24, 25)

  // A tile that's named again changes nothing else that's checked.
  again = hints.trials[0].group[0]
  hints.trials[0].group.grow_to(size, again)
  expect (Puzzle.checked(board, hints.list, hints.trials, board.wires) is not none) == (size == 24)
}
