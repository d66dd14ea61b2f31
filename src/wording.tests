import ./explain { board_and_hints }
import ./hint { reason_of }
import ./plain
import ./samples { needs_loop, needs_seal }

fn lines_for(board: Board, hints: [Hint], trials: [Trial], first_number: Size = 1) -> List<Text> {
  var latest = Latest(board.grid, first_number + hints.size), sheet = Sheet()
  var cited = List.filled(hints.size, Cited {})
  latest.cite(hints, first_number, edit cited)
  _ = write_hints(Names(board), hints, first_number, cited, trials, edit sheet)
  sheet.text().utf8_lossy().lines().map(line => copy line)
}

fn hint_lines(rows: [Str], first_number: Size = 1) -> List<Text> {
  (board, hints, trials) = board_and_hints(rows)
  lines_for(board, hints, trials, first_number)
}

test "hints' numbers can go past 32 bits" {
  expect hint_lines(needs_loop, 5_000_000_001)[1].starts_with("5000000002. The ")
  expect hint_lines(needs_loop, 5_000_000_001).any(line => line.contains("(hint 5000000001)"))
}

test "a hint names the border, a cross or the earlier hint that it relies on" {
  expect hint_lines([" ╷ ", "╶┼┐", " ╵╵"]) == [
    "1. The supply at B1 has the border to its north, east and west. So it points south: ╻.",
    "2. The lamp at A2 has the border to its north, south and west. So it points east: ╺.",
    "3. The elbow at C2 has the border to its north and east. So it points south and west: ┓.",
    "4. The lamp at B3 has a wire from B2 (a cross). So it points north: ╹.",
    "5. The lamp at C3 has the border to its east and south and no wire from B3 (hint 4). So it points north: ╹.",
  ]
}

test "a trial lists its loop" {
  expect hint_lines(needs_loop).filter(line => line.contains("would")) == [
    "8. The tee at B2 needs a closer look. Pointing east would close a loop through B2, B1, C1 and C2. So it points north, south and west: ┫.",
  ]
}

test "a trial lists its sealed group" {
  expect hint_lines(needs_seal).filter(line => line.contains("would")) == [
    "9. The lamp at A3 has the border to its west and no wire from A2 (hint 5). Pointing south would seal off A3 and A4. So it points east: ╺.",
  ]
}

test "a hint that doesn't settle its tile says what it has shown" {
  (left, expected) = each(
    (tile.only(3) | tile.only(6), " So it is ┗ or ┏, and points east but not west."),
    (tile.only(13) | tile.only(14), " So it is ┫ or ┳, and points south and west."),
    (tile.only(4) | tile.only(8), " So it is ╻ or ╸, and doesn't point north or east."),
    (tile.only(3) | tile.only(6) | tile.only(12), " So it is ┗, ┏ or ┓."),
  )

  expect conclusion(left) == expected
}

test "a hint can go on from an earlier one about the same tile" {
  board = plain.board_of(["╶┐", " ╵"])
  cell = board.grid.cell(1, 0)
  from = tile.turns_of(3) & ~tile.only(9)
  hints = [
    Hint(cell, reason_of(tile.turns_of(3), 0, false, from)),
    Hint(cell, reason_of(from, 2, false, tile.only(12))),
  ]

  expect lines_for(board, hints, [])[1]
    == "2. The elbow at B1 is ┗, ┏ or ┓ (hint 1) and has the border to its east. So it points south and west: ┓."
}
