fn body_lines(count: Int) -> List<Line> {
  List.filled(count, Line { style: :body, indent: 0, text: "text" })
}

fn side_of(width: Int, height: Int, line_count: Int) -> Int? {
  arrange(body_lines(1), Grid(width, height), body_lines(line_count))?.side
}

test "tiles are as large as the width and the text allow, from 6 to 14 mm" {
  expect side_of(2, 2, 0) == 1400
  expect side_of(25, 25, 0) == 684
  expect side_of(28, 28, 0) == 611
  expect side_of(29, 29, 0) is none
  expect side_of(10, 10, 40) == 1156
  expect side_of(10, 10, 55) == 623
  expect side_of(10, 10, 56) is none
  expect side_of(65_000, 65_000, 100_000) is none
}

test "the board is centered, and its text starts where it ends" {
  layout = arrange(body_lines(2), Grid(5, 3), body_lines(2)) else panic("no room")
  expect (layout.left, layout.top, layout.side) == (7000, 2765, 1400)
  expect layout.above.map(placed => placed.top) == [1500, 1855]
  expect layout.below.map(placed => placed.top) == [6995, 7350]
}
