// The deduction on 64 cells of a row at once. Each cell is one bit of each plane.
//
// Turns are counted from the hidden wiring, which is never ruled out. So an edge is known as soon
// as one of its tiles has no wrong turn left that differs from the right one on that side, and the
// other tile then loses the turns that do.
import ./tile { Side }

pub const north = Int(Side.north)
pub const east = Int(Side.east)
pub const south = Int(Side.south)
pub const west = Int(Side.west)

pub data Word {
  // wires[side] has the tiles that have a wire on that side in the hidden wiring.
  wires: [u64; 4],
  // turns[n] has the tiles that may still lie n quarter turns clockwise from there.
  turns: [u64; 4],
  // open[side] has the tiles whose turns don't all agree about that side.
  open: [u64; 4],
}

// Allows every turn but those that look the same as an earlier one. So a straight has two, and a
// cross or a blank cell has one.
pub inline fn Word.new(wires: [u64; 4]) -> Word {
  half_differs = (wires[0] ^ wires[2]) | (wires[1] ^ wires[3])
  quarter_differs = half_differs | (wires[0] ^ wires[1])
  Word {
    wires,
    turns: [u64.max_value(), quarter_differs, half_differs, half_differs],
    open: [quarter_differs; 4],
  }
}

// The cells that have more than one turn left.
pub inline fn Word.unsettled(self) -> u64 { @turns[1] | @turns[2] | @turns[3] }

pub inline fn Word.tiles(self) -> u64 { @wires[0] | @wires[1] | @wires[2] | @wires[3] }

// The tiles that have one wire.
pub inline fn leaves(wires: [u64; 4]) -> u64 {
  [a, b, c, d] = wires
  (a ^ b ^ c ^ d) & ~((a & b) | (c & d))
}

// The tiles that are sure to have a wire on one side.
pub inline fn Word.certain(self, side: Int) -> u64 { @wires[side] & ~@open[side] }

// The tiles that would have a wire on one side after some turns.
pub inline fn Word.turned(self, turn: Int, side: Int) -> u64 { @wires[(side + 4 - turn) % 4] }

inline fn Word.differs(self, turn: Int, side: Int) -> u64 { @wires[side] ^ @turned(turn, side) }

// Drops these tiles' turns that are wrong about one side. `open` is out of date until `reopen`.
pub inline fn Word.decide(edit self, side: Int, cells: u64) {
  for turn in 1..4 { @turns[turn] &= ~(cells & @differs(turn, side)) }
}

pub inline fn Word.reopen(edit self, side: Int) {
  @open[side] = 0
  for turn in 1..4 { @open[side] |= @turns[turn] & @differs(turn, side) }
}

// Drops each turn that disagrees with one of the edges around its cell, until there are none.
// `around` has the `open` plane that each neighboring word turns toward this one. Each time around,
// news travels one cell along the row, and `on_change` gets the cells that lost a turn.
pub inline fn Word.narrow(edit self, around: [u64; 4], on_change: fn(u64)) -> Bool {
  (from_east, from_west) = (around[east] <<% 63, around[west] >> 63)
  (by_north, by_south) = (@open[north] & ~around[north], @open[south] & ~around[south])
  var by_east = @open[east] & ~((@open[west] >> 1) | from_east)
  var by_west = @open[west] & ~((@open[east] <<% 1) | from_west)
  var changed = by_north | by_south | by_east | by_west
  if changed == 0 { return false }
  @decide(north, by_north)
  @decide(south, by_south)
  loop {
    on_change(changed)
    @decide(east, by_east)
    @decide(west, by_west)
    @reopen(east)
    @reopen(west)
    by_east = @open[east] & ~((@open[west] >> 1) | from_east)
    by_west = @open[west] & ~((@open[east] <<% 1) | from_west)
    changed = by_east | by_west
    if changed == 0 { break }
  }

  @reopen(north)
  @reopen(south)
  true
}

// Whether the word on each side is sure to lose a turn.
pub inline fn Word.stale_sides(self, around: [u64; 4]) -> [Bool; 4] {
  [
    around[north] & ~@open[north] != 0,
    around[east] & (~@open[east] >> 63) != 0,
    around[south] & ~@open[south] != 0,
    (around[west] >> 63) & ~@open[west] != 0,
  ]
}
