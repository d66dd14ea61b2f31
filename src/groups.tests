import ./plain
import ./planes { planes_for }
import ./tile { Side }

test "joined tiles share their open ends, and the smaller group's unsettled tiles move" {
  tree = plain.tree_of(["┌─┐", "╵╶┘"])
  grid = tree.board.grid
  planes = planes_for(tree)
  var groups = Groups.new(grid.cell_count()), moved = List<Text>()
  groups.separate(0, tree.board.wires)
  wires = [(0, 0, Side.south), (1, 0, :east), (2, 0, :south), (0, 0, :east)].map(
    ((column, row, side)) => {
      first = grid.cell(column, row)
      Wire { first, second: grid.neighbor(first, side) }
    }
  )

  groups.join(wires, true, planes, (member, _, _) => moved.push(grid.name(member)), (_, _) => {})
  groups.finish()
  expect moved[..3] == ["A2", "C1", "C2"] and moved[3..].sorted() == ["A1", "A2"]
  (start, end) = (grid.cell(0, 1), grid.cell(2, 1))
  group = groups.of(start)
  expect group.size() == 5 and group.open_ends() == 1 and group.average_end(start) == end
  expect groups.label(end) == groups.label(start) and groups.of(grid.cell(1, 1)).size() == 1
}

test "the average end is exact on the largest board" {
  member = each(Cell(2_000_000), 16_777_215, 4_200_000_000)
  farthest = 23 * 65_024
  ends = [
    each(-farthest, 1, farthest),
    each(-farthest, 0, farthest),
    each(-farthest, 2, farthest),
  ].first_items(each(1, 2, 3)).map(offset => u32(member + offset))
  var totals: u64 = 5
  for end in ends { totals +%= open_end(end) }
  expect Group { totals }.average_end(member) == ends.sum(end => Int(end)) / ends.size
}
