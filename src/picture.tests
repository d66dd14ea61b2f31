import ./plain

test "a board is drawn with its loose ends, and with no dots outside its outline" {
  board = plain.board_of(["┌┬╴", "╷│ "])
  var sheet = Sheet()
  for row in 0..2 { draw(board, board.wires, row, row + 1, edit sheet) }
  expect sheet.text().utf8_lossy().lines() == [
    "    A   B   C",
    "  ·   ·   ·   ·",
    "1   ■━━━┳━━━○",
    "  · ╹ · ┃ ·   ·",
    "2   ○   ┃",
    "  · ╹ · ╹ ·",
  ]
}

test "a column's name takes four characters, however long it is" {
  expect [0, 26, 702, 18_278].map(column_heading) == ["  A ", "  AA", " AAA", "AAAA"]
}
