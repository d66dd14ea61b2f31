import ./layout { arrange }
import ./plain
import ./typeset { wrap }

fn page_of(rows: [Str], text: Str = "") -> Text {
  board = plain.board_of(rows)
  layout = arrange(wrap(:body, text), board.grid, []) else panic("no room")
  document(layout, board, board.wires)
}

test "each tile has a square and its wires, and a gap has neither" {
  page = page_of(["┌┬╴", "╷│ "])
  expect page.count(`class="tile"`) == 5 and page.count(`class="wires"`) == 5
  expect page.count(`class="supply"`) == 1 and page.count(`class="lamp"`) == 2

  // B1 is the middle column's top tile, and points east, south and west.
  expect page.contains(`<rect class="tile" x="98" y="24.1" width="14"`)
  expect page.contains(`d="M112 31.1L105 31.1L105 38.1M98 31.1L105 31.1"`)
}

test "the border goes around a hole too" {
  border = page_of(["┌─┐", "│ │", "╵╶┘"]).lines().filter(line => line.contains("border"))
  expect border.size == 1 and border[0].count("L") == 12 + 4
}

test "symbols in text are drawn, and only a tile's has a square" {
  page = page_of(["╶╴"], "■ and ○, or ┣ & ╺.")
  expect page.bytes.is_ascii() and page.contains(">and</text>") and page.contains(">&amp;</text>")
  expect page.count(`class="tile"`) == 2 + 2
  expect page.count(`class="supply"`) == 1 + 1 and page.count(`class="lamp"`) == 1 + 1
}

test "a shaded tile has a gray square, under all the wires" {
  board = plain.board_of(["┌┬╴", "╷│ "])
  layout = arrange([], board.grid, []) else panic("no room")
  page = document(layout, board, board.wires, shaded: [board.grid.cell(1, 1)])
  (under, _) = page.cut_text(`class="wires"`)
  expect page.count(`class="given"`) == 1
  expect under.contains(`<rect class="given" x="98" y="34.55" width="14"`)
  expect page.contains(`<rect class="tile" x="98" y="34.55" width="14"`)
}
