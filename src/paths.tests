import ./plain

test "a path follows the wires, and is only traced if it fits" {
  tree = plain.tree_of(["┌─┐", "╵╶┘"])
  grid = tree.board.grid
  (start, end) = (grid.cell(0, 1), grid.cell(2, 1))
  way = path(tree, start, end)
  expect way.map(cell => grid.name(cell)) == ["A2", "A1", "B1", "C1", "C2"]
  expect path(tree, end, start) == way.reversed() and path(tree, end, end) == [end]

  var traced = Traced { size: max_traced - 5 }, fuller = Traced { size: max_traced - 4 }
  expect traced.add_path(start, end, cell => tree.feeder(cell)) and traced.tiles().ends_with(way)
  expect not fuller.add_path(start, end, cell => tree.feeder(cell))
}

test "there's no path if a climb can't go on" {
  tree = plain.tree_of(["┌─┐", "╵╶┘"])
  (start, end) = (tree.board.grid.cell(0, 1), tree.board.grid.cell(1, 1))
  var traced = Traced {}
  expect not traced.add_path(start, end, cell => if cell == end { cell } else { tree.feeder(cell) })
}
