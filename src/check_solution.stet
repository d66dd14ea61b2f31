// Checks that a wiring solves a board, without trusting the code that made either.
import ./board { Board }
import ./distances { distances_from }
import ./grid { Cell, Grid }
import ./rules {
  cuts_off_lamp, has_no_loose_end, is_in, is_loop, is_sealed, is_solution, is_turning, points,
  wires_within, has_supply_and_lamp, leads_to_supply, powers_every_tile,
}
import ./tile { Side, Sides, has, turned }

pub fn solves(board: Board, wiring: [Sides]) -> Bool {
  claim if result {
    is_solution(board, wiring) and powers_every_tile(board, wiring)
  }

  if wiring.size != board.wires.size { return false }
  if not has_something_to_light(board) { return false }
  if not has_only_turns(board.wires, wiring) { return false }
  if not has_no_loose_ends(board.grid, wiring) { return false }
  distances = distances_from(board.supply, board.grid, wiring)
  if not has_one_feed_each(board, wiring, distances) { return false }

  prove every group: List<Cell> { not is_loop(board.grid, wiring, group) } by {
    has_no_loop(board, wiring, distances, group)
  }

  prove every group: List<Cell> { not cuts_off_lamp(board, wiring, group) } by {
    lights_every_lamp(board, wiring, distances, group)
  }

  prove every cell in 0..board.wires.size {
    if board.wires[cell] != 0 { leads_to_supply(board, wiring, cell, distances[cell]) }
  } by {
    feeds_lead_to_supply(board, wiring, distances, cell, distances[cell])
  }

  true
}

fn has_something_to_light(board: Board) -> Bool {
  claim result == has_supply_and_lamp(board)

  if board.supply >= board.wires.size or board.wires[board.supply] == 0 { return false }
  for cell in 0..board.wires.size {
    if board.is_lamp(u32(cell)) { return true }
  }

  false
}

// The loops here count their faults without a branch, so that they can be vectorized.
simd fn has_only_turns(tiles: [Sides], wiring: [Sides]) -> Bool {
  require tiles.size == wiring.size
  claim if result {
    every cell in 0..wiring.size { tile.is_turn(tiles[cell], wiring[cell]) }
  }

  var faults: u8 = 0
  for cell in 0..wiring.size {
    invariant if faults == 0 {
      every done in 0..cell { tile.is_turn(tiles[done], wiring[done]) }
    }

    faults |= u8(not is_turn_of(tiles[cell], wiring[cell]))
  }

  faults == 0
}

inline fn is_turn_of(original: Sides, wires: Sides) -> Bool {
  claim result == tile.is_turn(original, wires)

  (wires == original)
    | (wires == turned(original, 1))
    | (wires == turned(original, 2))
    | (wires == turned(original, 3))
}

simd fn has_no_loose_ends(grid: Grid, wiring: [Sides]) -> Bool {
  claim if result {
    every cell in 0..wiring.size { has_no_loose_end(grid, wiring, cell) }
  }

  meet_across(wiring, 1, Side.east.bit, Side.west.bit)
    and meet_across(wiring, grid.stride, Side.south.bit, Side.north.bit)
}

// Whether each cell has the `forward` wire just if the one `offset` further on has the `backward`.
inline fn meet_across(wiring: [Sides], offset: u16, forward: Sides, backward: Sides) -> Bool {
  claim if result {
    every cell in 0..wiring.size {
      (wiring[cell] & forward != 0)
          == (cell + offset < wiring.size and wiring[cell + offset] & backward != 0)
        and (cell >= offset or wiring[cell] & backward == 0)
    }
  }

  if wiring.size < offset { return false }
  size = wiring.size - offset
  if wiring[..offset].any(wires => wires & backward != 0) { return false }
  if wiring[size..].any(wires => wires & forward != 0) { return false }
  var faults: u8 = 0
  for cell in 0..size {
    invariant if faults == 0 {
      every done in 0..cell {
        (wiring[done] & forward != 0) == (wiring[done + offset] & backward != 0)
      }
    }

    faults |= u8((wiring[cell] & forward != 0) != (wiring[cell + offset] & backward != 0))
  }

  faults == 0
}

simd fn has_one_feed_each(board: Board, wiring: [Sides], distances: [u32]) -> Bool {
  require distances.size == wiring.size
  claim if result {
    every cell in 0..wiring.size { is_fed_once(board, wiring, distances, cell) }
  }

  // The rows above and below the board have no tiles.
  stride = Int(board.grid.stride)
  if wiring.size < 2 * stride { return false }
  end = wiring.size - stride
  if wiring[..stride].any(wires => wires != 0) or wiring[end..].any(wires => wires != 0) {
    return false
  }

  var faults: u32 = 0
  for cell in stride..end {
    invariant if faults == 0 {
      every done in 0..cell { is_fed_once(board, wiring, distances, done) }
    }

    faults |= u32(not has_one_feed(board, wiring, distances, cell))
  }

  faults == 0
}

inline fn has_one_feed(board: Board, wiring: [Sides], distances: [u32], cell: Size) -> Bool {
  require board.grid.stride <= cell,
    cell + board.grid.stride < wiring.size,
    distances.size == wiring.size
  claim if result { is_fed_once(board, wiring, distances, cell) }

  var nearer: u32 = 0, no_farther: u32 = 0
  for side in Side.all {
    distance = distances[cell + board.grid.offset(side)]
    nearer += u32(has(wiring[cell], side) & (distance < distances[cell]))
    no_farther += u32(has(wiring[cell], side) & (distance <= distances[cell]))
  }

  feeds = u32((wiring[cell] != 0) & (cell != board.supply))
  (nearer == feeds) & (no_farther == feeds)
}

// A tile other than the supply has one wire to a nearer tile, and all other wires lead farther out.
spec fn is_fed_once(board: Board, wiring: [Sides], distances: [u32], cell: Int) -> Bool {
  grid = board.grid
  feeds = Int(leads_in(grid, wiring, distances, cell, :north))
    + Int(leads_in(grid, wiring, distances, cell, :east))
    + Int(leads_in(grid, wiring, distances, cell, :south))
    + Int(leads_in(grid, wiring, distances, cell, :west))
  feeds <= 1
    and (cell == board.supply
      or (every side: Side { not points(wiring, cell, side) })
      or any side: Side {
        points(wiring, cell, side) and at(distances, cell + grid.offset(side)) < at(distances, cell)
      })
}

spec fn leads_in(grid: Grid, wiring: [Sides], distances: [u32], cell: Int, side: Side) -> Bool {
  points(wiring, cell, side) and at(distances, cell + grid.offset(side)) <= at(distances, cell)
}

spec fn at(distances: [u32], cell: Int) -> Int {
  if 0 <= cell < distances.size { distances[cell] } else { 0 }
}

spec fn farthest(distances: [u32], group: [Cell]) -> Cell {
  claim if group.size > 0 { group.has(result) }
  claim every member in group { at(distances, member) <= at(distances, result) }

  last = group.last() else return 0
  if group.size == 1 { return last }
  other = farthest(distances, group[..group.size - 1])
  if at(distances, other) > at(distances, last) { other } else { last }
}

// The farthest tile of a loop would have two wires that lead no farther out.
proof fn has_no_loop(board: Board, wiring: [Sides], distances: [u32], group: [Cell]) {
  require every cell in 0..wiring.size { is_fed_once(board, wiring, distances, cell) }
  claim not is_loop(board.grid, wiring, group)

  if group.size > 0 {
    cell = farthest(distances, group)
    prove wires_within(board.grid, wiring, group, cell) <= 1
  }
}

proof fn lights_every_lamp(board: Board, wiring: [Sides], distances: [u32], group: [Cell]) {
  require is_turning(board, wiring)
  require every cell in 0..wiring.size { has_no_loose_end(board.grid, wiring, cell) }
  require every cell in 0..wiring.size { is_fed_once(board, wiring, distances, cell) }
  claim not cuts_off_lamp(board, wiring, group)

  if is_sealed(board.grid, wiring, group) {
    prove every cell in 0..wiring.size {
      if board.wires[cell].count_ones() == 1 { is_in(group, cell) == is_in(group, board.supply) }
    } by {
      stays_with_supply(board, wiring, distances, group, cell)
    }
  }
}

// The way from a tile to the supply can neither enter a sealed group nor leave it.
proof fn stays_with_supply(
  board: Board,
  wiring: [Sides],
  distances: [u32],
  group: [Cell],
  cell: Int,
) {
  require every other in 0..wiring.size { has_no_loose_end(board.grid, wiring, other) }
  require every other in 0..wiring.size { is_fed_once(board, wiring, distances, other) }
  require is_sealed(board.grid, wiring, group)
  require any side: Side { points(wiring, cell, side) }
  decreases at(distances, cell)
  claim is_in(group, cell) == is_in(group, board.supply)

  prove every side: Side {
    if points(wiring, cell, side)
        and at(distances, cell + board.grid.offset(side)) < at(distances, cell) {
      is_in(group, cell) == is_in(group, board.supply)
    }
  } by {
    stays_with_supply(board, wiring, distances, group, cell + board.grid.offset(side))
  }
}

// Each tile's feed is nearer to the supply than it is.
proof fn feeds_lead_to_supply(
  board: Board,
  wiring: [Sides],
  distances: [u32],
  cell: Int,
  steps: Int,
) {
  require every other in 0..wiring.size { has_no_loose_end(board.grid, wiring, other) }
  require every other in 0..wiring.size { is_fed_once(board, wiring, distances, other) }
  require any side: Side { points(wiring, cell, side) }
  require at(distances, cell) <= steps
  decreases steps
  claim leads_to_supply(board, wiring, cell, steps)

  prove every side: Side {
    if points(wiring, cell, side)
        and at(distances, cell + board.grid.offset(side)) < at(distances, cell) {
      leads_to_supply(board, wiring, cell + board.grid.offset(side), steps - 1)
    }
  } by {
    feeds_lead_to_supply(board, wiring, distances, cell + board.grid.offset(side), steps - 1)
  }
}
