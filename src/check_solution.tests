import ./plain

fn is_accepted(tiles: [Str], wiring: [Str]) -> Bool {
  solves(plain.board_of(tiles), plain.board_of(wiring).wires)
}

test "a solution is accepted however its tiles were turned" {
  expect is_accepted(["┘└", "╴╷"], ["┌┐", "╵╵"])
}

test "a loose end, a loop, an unlit lamp and a changed tile are refused" {
  expect not is_accepted(["┌┐", "╵╵"], ["┌┐", "╵╴"])
  expect not is_accepted(["┌┐", "└┘"], ["┌┐", "└┘"])
  expect not is_accepted(["╷╷", "╵╵"], ["╷╷", "╵╵"])
  expect not is_accepted(["┌┐", "╵╵"], ["┌╴", "└╴"])
}

test "a loop that the supply doesn't reach is refused" {
  rows = ["╷┌┐", "╵└┘"]
  expect not is_accepted(rows, rows)
}

test "a board with no tiles is refused, though it has no fault and no dark lamp" {
  var board = plain.board_of(["╶╴"])
  board.wires.fill(0)
  expect not solves(board, board.wires)
}

test "a supply that isn't on a tile is refused" {
  var board = plain.board_of(["╶╴ "])
  expect solves(board, board.wires)
  board.supply = each(board.supply + 2, 0, u32(board.wires.size), u32.max_value())
  expect not solves(board, board.wires)
}

test "the supply isn't its own lamp" {
  expect has_something_to_light(plain.board_of(["╶┬┐", "╶┴┘"]))
  expect not has_something_to_light(plain.board_of(["╶┬┐", " └┘"]))
}

test "it agrees with the plain rules on every way to lay wires in a 3 by 3 square" {
  var board = plain.board_of(["┼┼┼", "┼┼┼", "┼┼┼"]), solution_count = 0
  grid = board.grid
  for laid in 0..1 << 12 {
    board.wires.fill(0)
    for edge in 0..12 {
      if (laid >> edge) & 1 == 0 { continue }
      (cell, side) = if edge < 6 {
        (grid.cell(edge % 2, edge / 2), Side.east)
      } else {
        (grid.cell(edge % 3, edge / 3 - 2), Side.south)
      }

      board.wires[cell] |= side.bit
      board.wires[grid.neighbor(cell, side)] |= side.opposite().bit
    }

    if board.wires[board.supply] == 0 {
      expect not solves(board, board.wires)
      continue
    }

    tiles = plain.tiles_of(board)
    expect solves(board, board.wires) == plain.is_solved(tiles)
    solution_count += Int(tiles.size == 9 and solves(board, board.wires))
  }

  expect solution_count == 192  // The number of spanning trees of a 3 by 3 grid.
}
