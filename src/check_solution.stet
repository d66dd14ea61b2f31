// Checks that a wiring solves a board, without trusting the code that made either.
import ./board { Board }
import ./grid { Cell, Grid }
import ./rules {
  cuts_off_lamp, has_no_loose_end, is_in, is_loop, is_sealed, is_solution, is_turning, points,
  wires_within,
}
import ./tile { Side, Sides, allows, each_side, has, turns_of }

pub fn solves(board: Board, wiring: [Sides]) -> Bool {
  claim if result { is_solution(board, wiring) }

  if wiring.size != board.wires.size { return false }
  for cell in 0..wiring.size {
    if not allows(turns_of(board.wires[cell]), wiring[cell]) { return false }
    if not meets_neighbors(board.grid, wiring, cell) { return false }
  }

  distances = distances_from(board.supply, board.grid, wiring)
  for cell in 0..wiring.size {
    invariant every done in 0..cell { is_fed_once(board, wiring, distances, done) }

    if not has_one_feed(board, wiring, distances, cell) { return false }
  }

  prove every group: List<Cell> { not is_loop(board.grid, wiring, group) } by {
    has_no_loop(board, wiring, distances, group)
  }

  prove every group: List<Cell> { not cuts_off_lamp(board, wiring, group) } by {
    lights_every_lamp(board, wiring, distances, group)
  }

  true
}

fn meets_neighbors(grid: Grid, wiring: [Sides], cell: Size) -> Bool {
  require cell < wiring.size
  claim result == has_no_loose_end(grid, wiring, cell)

  Side.all.all(side => {
    has(wiring[cell], side) == has(wiring.get(cell + grid.offset(side)) else 0, side.opposite())
  })
}

// Returns how many wires lie between the supply and each tile. Nothing relies on this being right,
// since wrong distances fail the check that follows.
fn distances_from(supply: Cell, grid: Grid, wiring: [Sides]) -> List<u32> {
  claim result.size == wiring.size

  unreached = u32.max_value()
  var distances = List.filled(wiring.size, unreached), waiting: List<Cell> = [supply]
  distances[supply] = 0
  while waiting.pop() is some(cell) {
    each_side(wiring[cell], side => {
      next = grid.neighbor(cell, side)
      if distances[next] == unreached {
        distances[next] = distances[cell] + 1
        waiting.push(next)
      }
    })
  }

  distances
}

fn has_one_feed(board: Board, wiring: [Sides], distances: [u32], cell: Size) -> Bool {
  require cell < wiring.size, distances.size == wiring.size
  claim if result { is_fed_once(board, wiring, distances, cell) }

  if wiring[cell] == 0 { return true }
  var feeds = 0
  for side in Side.all {
    if not has(wiring[cell], side) { continue }
    distance = distances[cell + board.grid.offset(side)]
    if distance == distances[cell] { return false }
    feeds += Int(distance < distances[cell])
  }

  feeds == Int(cell != board.supply)
}

// A tile other than the supply has one wire to a nearer tile, and all other wires lead farther out.
spec fn is_fed_once(board: Board, wiring: [Sides], distances: [u32], cell: Int) -> Bool {
  grid = board.grid
  feeds = Int(leads_in(grid, wiring, distances, cell, :north))
    + Int(leads_in(grid, wiring, distances, cell, :east))
    + Int(leads_in(grid, wiring, distances, cell, :south))
    + Int(leads_in(grid, wiring, distances, cell, :west))
  feeds <= 1
    and (cell == board.supply
      or (every side: Side { not points(wiring, cell, side) })
      or any side: Side {
        points(wiring, cell, side) and at(distances, cell + grid.offset(side)) < at(distances, cell)
      })
}

spec fn leads_in(grid: Grid, wiring: [Sides], distances: [u32], cell: Int, side: Side) -> Bool {
  points(wiring, cell, side) and at(distances, cell + grid.offset(side)) <= at(distances, cell)
}

spec fn at(distances: [u32], cell: Int) -> Int {
  if 0 <= cell < distances.size { distances[cell] } else { 0 }
}

spec fn farthest(distances: [u32], group: [Cell]) -> Cell {
  claim if group.size > 0 { group.has(result) }
  claim every member in group { at(distances, member) <= at(distances, result) }

  last = group.last() else return 0
  if group.size == 1 { return last }
  other = farthest(distances, group[..group.size - 1])
  if at(distances, other) > at(distances, last) { other } else { last }
}

// The farthest tile of a loop would have two wires that lead no farther out.
proof fn has_no_loop(board: Board, wiring: [Sides], distances: [u32], group: [Cell]) {
  require every cell in 0..wiring.size { is_fed_once(board, wiring, distances, cell) }
  claim not is_loop(board.grid, wiring, group)

  if group.size > 0 {
    cell = farthest(distances, group)
    prove wires_within(board.grid, wiring, group, cell) <= 1
  }
}

proof fn lights_every_lamp(board: Board, wiring: [Sides], distances: [u32], group: [Cell]) {
  require is_turning(board, wiring)
  require every cell in 0..wiring.size { has_no_loose_end(board.grid, wiring, cell) }
  require every cell in 0..wiring.size { is_fed_once(board, wiring, distances, cell) }
  claim not cuts_off_lamp(board, wiring, group)

  if is_sealed(board.grid, wiring, group) {
    prove every cell in 0..wiring.size {
      if board.wires[cell].count_ones() == 1 { is_in(group, cell) == is_in(group, board.supply) }
    } by {
      stays_with_supply(board, wiring, distances, group, cell)
    }
  }
}

// The way from a tile to the supply can neither enter a sealed group nor leave it.
proof fn stays_with_supply(
  board: Board,
  wiring: [Sides],
  distances: [u32],
  group: [Cell],
  cell: Int,
) {
  require every other in 0..wiring.size { has_no_loose_end(board.grid, wiring, other) }
  require every other in 0..wiring.size { is_fed_once(board, wiring, distances, other) }
  require is_sealed(board.grid, wiring, group)
  require any side: Side { points(wiring, cell, side) }
  decreases at(distances, cell)
  claim is_in(group, cell) == is_in(group, board.supply)

  prove every side: Side {
    if points(wiring, cell, side)
        and at(distances, cell + board.grid.offset(side)) < at(distances, cell) {
      is_in(group, cell) == is_in(group, board.supply)
    }
  } by {
    stays_with_supply(board, wiring, distances, group, cell + board.grid.offset(side))
  }
}
