// The same planes as in word.stet, cut into blocks of 32 by 16 cells, so that a plane of a block
// is one vector. News travels every way at once here, which is much faster, but leaves no order of
// steps that could be explained.
part proofs/blocks

import masks
import ./fit_rules { Choices, Strip, are_within }
import ./grid { Cell, Grid }
import ./tile { Sides }
import ./tree { Tree }
import ./word { east, north, south, west }

// A plane of one block, with a number for each row.
type Rows = [u32; 16]

// `turns` leaves out the hidden wiring's own plane, which never changes.
data Block { wires: [Rows; 4], turns: [Rows; 3], open: [Rows; 4] }

// A cell of a block. Its column and row may reach into the blocks around that one.
pub data Spot { block: Int, column: Int, row: Int }

pub type Blocks {
  // There's a blank row of blocks at each end.
  blocks: List<Block> = [],
  pub readonly per_row: Int = 0,
}

pub fn Blocks.new() -> Blocks { Blocks {} }

pub fn Blocks.size(self) -> Size { @blocks.size }

pub inline fn Blocks.spot(self, cell: Cell) -> Spot {
  stride = u32(32 * @per_row)
  (column, row) = (Int(cell % stride), Int(cell / stride))
  Spot { block: (row / 16 + 1) * @per_row + column / 32, column: column % 32, row: row % 16 }
}

// Makes room for a tree's tiles, and returns how many rows of blocks they take.
pub fn Blocks.cover(edit self, grid: Grid) -> Int {
  row_count = (grid.height + 2).ceil_div(16)
  @per_row = 2 * grid.words_per_row()
  blank = Block { wires: [[0; 16]; 4], turns: [[0; 16]; 3], open: [[0; 16]; 4] }
  @blocks.grow_to((row_count + 2) * @per_row, blank)
  row_count
}

// Allows the tiles in a row of blocks all of their turns. The rows above have to be filled first.
pub simd fn Blocks.fill_row(edit self, tree: Tree, block_row: Int) {
  words_per_row = tree.board.grid.words_per_row()
  for word in 0..words_per_row {
    var east_words = [u64(0); 16], south_words = [u64(0); 16]
    for k in 0..min(16, tree.board.grid.height + 2 - 16 * block_row) {
      at = (16 * block_row + k) * words_per_row + word
      (east_words[k], south_words[k]) = (tree.east[at], tree.south[at])
    }

    for half in 0..2 {
      var east_wires = [u32(0); 16], south_wires = [u32(0); 16]
      for k in 0..16 { east_wires[k] = u32.wrap(east_words[k] >> (32 * half)) }
      for k in 0..16 { south_wires[k] = u32.wrap(south_words[k] >> (32 * half)) }
      @fill((block_row + 1) * @per_row + 2 * word + half, east_wires, south_wires)
    }
  }
}

// The blocks above and to the west have to be filled first.
inline fn Blocks.fill(edit self, at: Int, east_wires: Rows, south_wires: Rows) {
  claim @blocks[at].wires[east] == east_wires and @blocks[at].wires[south] == south_wires
  claim every k in 0..16 { strip(@blocks[at].wires, @blocks[at].turns, k).is_untried() }
  claim is_open_plane(@blocks[at].open, @blocks[at].wires, @blocks[at].turns)

  north_wires = moved_south(south_wires, @blocks[at - @per_row].wires[south][15])
  previous = @blocks[at - 1].wires[east]
  var west_wires = [u32(0); 16], half_differs = [u32(0); 16], quarter_differs = [u32(0); 16]
  for k in 0..16 {
    west_wires[k] = (east_wires[k] <<% 1) | (previous[k] >> 31)
    half_differs[k] = (north_wires[k] ^ south_wires[k]) | (east_wires[k] ^ west_wires[k])
    quarter_differs[k] = half_differs[k] | (north_wires[k] ^ east_wires[k])
  }

  @blocks[at] = Block {
    wires: [north_wires, east_wires, south_wires, west_wires],
    turns: [quarter_differs, half_differs, half_differs],
    open: [quarter_differs; 4],
  }

  prove every k in 0..16 {
    strip(@blocks[at].wires, @blocks[at].turns, k).is_untried()
      and row_of(@blocks[at].open, k) == strip(@blocks[at].wires, @blocks[at].turns, k).opens()
  } by {
    starts_untried(@blocks[at], k)
  }
}

inline fn moved_south(rows: Rows, first: u32) -> Rows {
  claim every k in 0..16 {
    result[k] == if k == 0 { first } else { rows[k - 1] }
  }

  var moved = [u32(0); 16]
  for k in 0..16 {
    moved[k] = if k == 0 { first } else { rows[(k + 15) % 16] }
  }

  moved
}

inline fn moved_north(rows: Rows, last: u32) -> Rows {
  claim every k in 0..16 {
    result[k] == if k == 15 { last } else { rows[k + 1] }
  }

  var moved = [u32(0); 16]
  for k in 0..16 {
    moved[k] = if k == 15 { last } else { rows[(k + 1) % 16] }
  }

  moved
}

// The tiles of a row that would differ from the hidden wiring on one side, after some turns.
inline fn differs(wires: [Rows; 4], turn: Int, side: Int, k: Int) -> u32 {
  claim every turns: [Rows; 3] {
    if 0 <= turn < 4 { result == strip(wires, turns, k).differs(turn, side) }
  }

  wires[side][k] ^ wires[(side + 4 - turn) % 4][k]
}

// The `open` planes that the four blocks around one turn toward it.
data Rim { above: u32, below: u32, previous: Rows, next: Rows }

inline fn Blocks.rim(self, at: Int) -> Rim {
  claim result
    == facing([@blocks[at - @per_row], @blocks[at + 1], @blocks[at + @per_row], @blocks[at - 1]])

  Rim {
    above: @blocks[at - @per_row].open[south][15],
    below: @blocks[at + @per_row].open[north][0],
    previous: @blocks[at - 1].open[east],
    next: @blocks[at + 1].open[west],
  }
}

// A row of a block, as the low half of a word.
spec fn strip(wires: [Rows; 4], turns: [Rows; 3], k: Int) -> Strip {
  require 0 <= k < 16

  Strip { wires: row_of(wires, k), turns: [u64.max_value(), turns[0][k], turns[1][k], turns[2][k]] }
}

spec fn row_of(planes: [Rows; 4], k: Int) -> [u64; 4] {
  require 0 <= k < 16

  [planes[0][k], planes[1][k], planes[2][k], planes[3][k]]
}

// For each side, the cells of a row whose neighbor there is open toward them.
spec fn open_beside(wires: [Rows; 4], turns: [Rows; 3], rim: Rim, k: Int) -> [u64; 4] {
  require 0 <= k < 16

  [
    if k == 0 { u64(rim.above) } else { strip(wires, turns, k - 1).open(south) },
    u64((u32.wrap(strip(wires, turns, k).open(west)) >> 1) | (rim.next[k] <<% 31)),
    if k == 15 { u64(rim.below) } else { strip(wires, turns, k + 1).open(north) },
    u64((u32.wrap(strip(wires, turns, k).open(east)) <<% 1) | (rim.previous[k] >> 31)),
  ]
}

spec fn is_open_plane(open: [Rows; 4], wires: [Rows; 4], turns: [Rows; 3]) -> Bool {
  every k in 0..16 { row_of(open, k) == strip(wires, turns, k).opens() }
}

spec fn fits(wires: [Rows; 4], turns: [Rows; 3], rim: Rim) -> Bool {
  every k in 0..16 {
    strip(wires, turns, k).all_fit(open_beside(wires, turns, rim, k))
  }
}

spec fn is_within(wires: [Rows; 4], fewer: [Rows; 3], turns: [Rows; 3]) -> Bool {
  every k in 0..16 { strip(wires, fewer, k).is_within(strip(wires, turns, k)) }
}

// However else the turns could be cut down until they all fit, none of those has been lost.
spec fn keeps_all_that_fit(
  wires: [Rows; 4],
  before: [Rows; 3],
  after: [Rows; 3],
  rim: Rim,
) -> Bool {
  every other: [Rows; 3] {
    if is_within(wires, other, before) and fits(wires, other, rim) {
      is_within(wires, other, after)
    }
  }
}

// A round drops just the turns that didn't fit before it.
spec fn is_round(wires: [Rows; 4], before: [Rows; 3], after: [Rows; 3], rim: Rim) -> Bool {
  every k in 0..16 {
    strip(wires, after, k) == strip(wires, before, k).fitted(open_beside(wires, before, rim, k))
  }
}

// `others` has the block to the north, east, south and west.
spec fn facing(others: [Block; 4]) -> Rim {
  Rim {
    above: others[north].open[south][15],
    below: others[south].open[north][0],
    previous: others[west].open[east],
    next: others[east].open[west],
  }
}

spec fn Block.cell(self, column: Int, row: Int) -> Choices {
  require 0 <= row < 16

  strip(@wires, @turns, row).cell(column)
}

spec fn neighbors(block: Block, others: [Block; 4], column: Int, row: Int) -> [Choices; 4] {
  require 0 <= row < 16

  [
    if row == 0 { others[north].cell(column, 15) } else { block.cell(column, row - 1) },
    if column == 31 { others[east].cell(0, row) } else { block.cell(column + 1, row) },
    if row == 15 { others[south].cell(column, 0) } else { block.cell(column, row + 1) },
    if column == 0 { others[west].cell(31, row) } else { block.cell(column - 1, row) },
  ]
}

// The blocks call a turn a misfit just when it would leave a loose end, however some neighbor lay.
pub proof fn misfits_leave_loose_ends(
  block: Block,
  others: [Block; 4],
  column: Int,
  row: Int,
  turn: Int,
) {
  require 0 <= column < 32, 0 <= row < 16, 0 <= turn < 4
  require every other in others { is_open_plane(other.open, other.wires, other.turns) }
  require block.cell(column, row).is_joined_to(neighbors(block, others, column, row))

  spec cells = strip(block.wires, block.turns, row)
  spec near = open_beside(block.wires, block.turns, facing(others), row)
  claim has_bit(cells.misfits(turn, near), column)
    == not block.cell(column, row).can_meet(turn, neighbors(block, others, column, row))

  beside_shows_neighbors(block, others, column, row)
  fit_rules.misfits_cannot_meet(cells, near, column, turn, neighbors(block, others, column, row))
}

// Drops a block's turns that don't fit, until there are none to drop.
pub simd fn Blocks.narrow(edit self, at: Int) {
  spec tiles = (old @blocks)[at].wires
  spec start = (old @blocks)[at].turns
  claim @blocks[at].wires == tiles and is_within(tiles, @blocks[at].turns, start)
  claim is_open_plane(@blocks[at].open, tiles, @blocks[at].turns)

  // All the turns that are left fit, and no turn was dropped that didn't have to be.
  claim fits(tiles, @blocks[at].turns, (old self).rim(at))
  claim keeps_all_that_fit(tiles, start, @blocks[at].turns, (old self).rim(at))
  claim every other in 0..@blocks.size { other == at or @blocks[other] == (old @blocks)[other] }

  rim = @rim(at)
  wires = @blocks[at].wires
  var turns = @blocks[at].turns, open = [[u32(0); 16]; 4]
  loop {
    // A turn that could be part of a fit is never a misfit, so no round drops one.
    invariant is_within(wires, turns, start) and keeps_all_that_fit(wires, start, turns, rim)

    spec last = turns
    open = open_planes(wires, turns)
    around = around_planes(open, rim)
    lost = drop_misfits(wires, around, edit turns)
    proof planes_make_a_round(wires, last, turns, open, around, rim)
    proof round_keeps_all(wires, start, last, turns, rim)
    if is_empty(lost) {
      proof idle_round_fits(wires, turns, rim)
      break
    }
  }

  @blocks[at].turns = turns
  @blocks[at].open = open
}

inline fn open_planes(wires: [Rows; 4], turns: [Rows; 3]) -> [Rows; 4] {
  claim is_open_plane(result, wires, turns)

  var open = [[u32(0); 16]; 4]
  for side in 0..4 {
    invariant every done in 0..side {
      every k in 0..16 { open[done][k] == strip(wires, turns, k).open(done) }
    }

    open[side] = open_plane(wires, turns, side)
  }

  open
}

inline fn open_plane(wires: [Rows; 4], turns: [Rows; 3], side: Int) -> Rows {
  claim every k in 0..16 { result[k] == strip(wires, turns, k).open(side) }

  var open = [u32(0); 16]
  for k in 0..16 {
    open[k] = (turns[0][k] & differs(wires, 1, side, k))
      | (turns[1][k] & differs(wires, 2, side, k))
      | (turns[2][k] & differs(wires, 3, side, k))
  }

  open
}

inline fn around_planes(open: [Rows; 4], rim: Rim) -> [Rows; 4] {
  claim is_moved(result, open, rim)

  var around = [
    moved_south(open[south], rim.above),
    rim.next,
    moved_north(open[north], rim.below),
    rim.previous,
  ]
  for k in 0..16 {
    around[east][k] = (open[west][k] >> 1) | (rim.next[k] <<% 31)
    around[west][k] = (open[east][k] <<% 1) | (rim.previous[k] >> 31)
  }

  around
}

// Returns the cells that lost a turn.
inline fn drop_misfits(wires: [Rows; 4], around: [Rows; 4], edit turns: [Rows; 3]) -> Rows {
  claim every turn in 1..4 {
    every k in 0..16 {
      turns[turn - 1][k] == (old turns)[turn - 1][k] & ~misfits(wires, around, turn, k)
    }
  }

  claim if every k in 0..16 { result[k] == 0 } { turns == old turns }

  var lost = [u32(0); 16]
  for turn in 1..4 {
    drop_cells(edit turns[turn - 1], edit lost, k => misfits(wires, around, turn, k))
  }

  lost
}

// Takes some cells of each row out of a plane, and adds those that it had to `lost`.
inline fn drop_cells(edit plane: Rows, edit lost: Rows, cells: fn(Int) -> u32) {
  claim every k in 0..16 { plane[k] == (old plane)[k] & ~cells(k) }
  claim if every k in 0..16 { lost[k] == 0 } { plane == old plane and lost == old lost }

  for k in 0..16 {
    dropped = cells(k)
    lost[k] |= plane[k] & dropped
    plane[k] &= ~dropped
  }
}

inline fn misfits(wires: [Rows; 4], around: [Rows; 4], turn: Int, k: Int) -> u32 {
  require 0 <= turn < 4, 0 <= k < 16
  claim never panics

  (differs(wires, turn, north, k) & ~around[north][k])
    | (differs(wires, turn, east, k) & ~around[east][k])
    | (differs(wires, turn, south, k) & ~around[south][k])
    | (differs(wires, turn, west, k) & ~around[west][k])
}

inline fn is_empty(rows: Rows) -> Bool {
  claim result == every k in 0..16 { rows[k] == 0 }

  masks.bitmask_x16(k => rows[k] != 0) == 0
}

// Returns a plane of the block, with each cell's bit replaced by that of its neighbor on one side.
inline fn Blocks.beside(self, at: Int, side: Int, plane: fn(Block, Int) -> u32) -> Rows {
  var rows = [u32(0); 16]
  for k in 0..16 { rows[k] = plane(@blocks[at], k) }
  if side == north { return moved_south(rows, plane(@blocks[at - @per_row], 15)) }
  if side == south { return moved_north(rows, plane(@blocks[at + @per_row], 0)) }
  other = @blocks[if side == east { at + 1 } else { at - 1 }]
  for k in 0..16 {
    rows[k] = if side == east {
      (rows[k] >> 1) | (plane(other, k) <<% 31)
    } else {
      (rows[k] <<% 1) | (plane(other, k) >> 31)
    }
  }

  rows
}

// Drops the turns of `cells` that have wires on two sides, or on one if they're the same.
inline fn drop_turns(edit block: Block, first: Int, second: Int, cells: Rows, edit lost: Rows) {
  claim every turn in 1..4 {
    every k in 0..16 {
      block.turns[turn - 1][k]
        == (old block).turns[turn - 1][k]
          & ~(cells[k]
            & pointing(block.wires, turn, first, k)
            & pointing(block.wires, turn, second, k))
    }
  }

  claim if every k in 0..16 { lost[k] == 0 } {
    block.turns == (old block).turns and lost == old lost
  }

  for turn in 1..4 {
    drop_cells(
      edit block.turns[turn - 1],
      edit lost,
      k => cells[k]
        & block.wires[(first + 4 - turn) % 4][k]
        & block.wires[(second + 4 - turn) % 4][k],
    )
  }
}

spec fn pointing(wires: [Rows; 4], turn: Int, side: Int, k: Int) -> u32 {
  require 0 <= k < 16

  wires[(side - turn).floor_mod(4)][k]
}

// Drops the turns that would close a loop of four tiles, and returns whether there were any. The
// block has to be narrowed afterward.
pub simd fn Blocks.rule_out_squares(edit self, at: Int) -> Bool {
  var corners = [[u32(0); 16]; 4], lost = [u32(0); 16]
  for side in 0..4 {
    next = (side + 1) % 4
    first = @beside(at, side, (block, k) => block.wires[next][k] & ~block.open[next][k])
    second = @beside(at, next, (block, k) => block.wires[side][k] & ~block.open[side][k])
    for k in 0..16 { corners[side][k] = first[k] & second[k] }
  }

  for side in 0..4 {
    drop_turns(edit @blocks[at], side, (side + 1) % 4, corners[side], edit lost)
  }

  not is_empty(lost)
}

// The same, for turns that would seal off two leaves together.
pub simd fn Blocks.rule_out_pairs(edit self, at: Int) {
  var pairs = [[u32(0); 16]; 4], lost = [u32(0); 16]
  for side in 0..4 {
    others = @beside(at, side, leaves)
    for k in 0..16 { pairs[side][k] = others[k] & leaves(@blocks[at], k) }
  }

  for side in 0..4 {
    drop_turns(edit @blocks[at], side, side, pairs[side], edit lost)
  }
}

inline fn leaves(block: Block, k: Int) -> u32 {
  claim every column in 0..32 { has_bit(result, column) == block.cell(column, k).is_leaf() }

  (a, b, c, d) = (block.wires[0][k], block.wires[1][k], block.wires[2][k], block.wires[3][k])
  (a ^ b ^ c ^ d) & ~((a & b) | (c & d))
}

// The sides of a narrowed block whose neighbors have turns that no longer fit.
pub simd fn Blocks.stale_sides(self, at: Int) -> Sides {
  // That's when one of its cells is open toward a cell here that isn't open toward it.
  spec own = @blocks[at].open
  claim tile.has(result, :north) == (@rim(at).above & own[north][0] != @rim(at).above)
  claim tile.has(result, :south) == (@rim(at).below & own[south][15] != @rim(at).below)
  claim tile.has(result, :east) == any k in 0..16 {
    has_bit(@rim(at).next[k], 0) and not has_bit(own[east][k], 31)
  }

  claim tile.has(result, :west) == any k in 0..16 {
    has_bit(@rim(at).previous[k], 31) and not has_bit(own[west][k], 0)
  }

  open = @blocks[at].open
  (previous, next) = (@blocks[at - 1].open[east], @blocks[at + 1].open[west])
  var to_east = [u32(0); 16], to_west = [u32(0); 16]
  for k in 0..16 {
    invariant every done in 0..k {
      (to_east[done] != 0) == (has_bit(next[done], 0) and not has_bit(open[east][done], 31))
    }

    invariant every done in 0..k {
      (to_west[done] != 0) == (has_bit(previous[done], 31) and not has_bit(open[west][done], 0))
    }

    to_east[k] = (next[k] <<% 31) & ~open[east][k]
    to_west[k] = (previous[k] >> 31) & ~open[west][k]
  }

  u8(@blocks[at - @per_row].open[south][15] & ~open[north][0] != 0)
    | (u8(not is_empty(to_east)) << 1)
    | (u8(@blocks[at + @per_row].open[north][0] & ~open[south][15] != 0) << 2)
    | (u8(not is_empty(to_west)) << 3)
}

pub simd fn Blocks.is_settled(self, at: Int) -> Bool {
  claim result == every turn in 0..3 {
    every k in 0..16 { @blocks[at].turns[turn][k] == 0 }
  }

  turns = @blocks[at].turns
  var unsettled = [u32(0); 16]
  for k in 0..16 { unsettled[k] = turns[0][k] | turns[1][k] | turns[2][k] }
  is_empty(unsettled)
}

// One row of a block's planes for one, two and three turns.
pub inline fn Blocks.turns(self, at: Int, row: Int) -> [u32; 3] {
  turns = @blocks[at].turns
  [turns[0][row], turns[1][row], turns[2][row]]
}

inline fn Blocks.bit(self, spot: Spot, plane: fn(Block, Int) -> u32) -> u8 {
  block = @blocks[spot.block + (spot.row >> 4) * @per_row + (spot.column >> 5)]
  u8((plane(block, spot.row & 15) >> (spot.column & 31)) & 1)
}

pub inline fn Blocks.wires(self, spot: Spot) -> Sides {
  var wires: Sides = 0
  for side in 0..4 {
    wires |= @bit(spot, (block, row) => block.wires[side][row]) << side
  }

  wires
}

// Returns 1 if a tile is sure to have a wire on one side.
pub inline fn Blocks.certain(self, spot: Spot, side: Int) -> u8 {
  @bit(spot, (block, row) => block.wires[side][row] & ~block.open[side][row])
}

// Drops the turns of one of a block's own tiles that have a wire on each of the supposed sides. The
// block has to be narrowed afterward.
pub fn Blocks.rule_out(edit self, spot: Spot, supposed: Sides) {
  wires = @wires(spot)
  for turn in 1..4 {
    has_all = tile.turned(wires, turn) & supposed == supposed
    @blocks[spot.block].turns[turn - 1][spot.row] &= ~(u32(has_all) << spot.column)
  }
}
