import ./plain

test "a board is drawn with its loose ends, and with no dots outside its outline" {
  var lines = List<Text>()
  draw(plain.board_of(["┌┬╴", "╷│ "]), line => lines.push(line))
  expect lines == [
    "    A   B   C",
    "  ·   ·   ·   ·",
    "1   ■━━━┳━━━○",
    "  · ╹ · ┃ ·   ·",
    "2   ○   ┃",
    "  · ╹ · ╹ ·",
  ]
}

test "a column's name takes four characters, however long it is" {
  expect [0, 26, 702, 18_278].map(column_heading) == ["  A ", "  AA", " AAA", "AAAA"]
}
