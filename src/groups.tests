import ./plain

test "joined tiles share their open ends, and have a path between them" {
  board = plain.board_of(["┌─┐", "╵╶┘"])
  grid = board.grid
  var groups = Groups.new(board), moved = List<Text>()
  for (column, row, side) in [(0, 0, Side.south), (1, 0, :east), (2, 0, :south), (0, 0, :east)] {
    groups.join(grid.cell(column, row), side, cell => moved.push(grid.name(cell)))
  }

  expect moved == ["A2", "C1", "C2", "A1", "A2"]
  (start, end) = (grid.cell(0, 1), grid.cell(2, 1))
  group = groups.of(start)
  expect group.size == 5 and group.open_ends == 1 and group.average_end() == end

  path = groups.path(start, end, 5) else panic("no path")
  expect path.map(cell => grid.name(cell)) == ["A2", "A1", "B1", "C1", "C2"]
  expect groups.path(end, start, 5) == path.reversed()
  expect groups.path(start, end, 4) is none
  expect groups.path(start, grid.cell(1, 1), 9) is none

  var cells = List<Cell>()
  groups.list(grid.cell(1, 0), edit cells)
  expect cells.sorted() == path.sorted()
}
