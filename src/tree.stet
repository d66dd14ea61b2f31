// The hidden wiring: a tree that starts at the supply and reaches every tile of the outline.
import masks
import random { Rng }
import ./board { Board }
import ./grid { Cell }
import ./growth
import ./outline { Outline }
import ./tile { Side, Sides }

// The edge between a cell and its neighbor on one side.
pub data Edge { cell: Cell, side: Side }

// Laying a wire on `added` closes a loop, and taking away `removed` opens it again. `removed` is on
// the way from `added.cell` to the supply.
pub data Swap { added: Edge, removed: Edge }

pub type Tree {
  pub readonly board: Board,
  // The same wires in bit planes, by their west and north ends.
  pub readonly east: List<u64>,
  pub readonly south: List<u64>,
  // The side that each tile gets its power from, or `unfed`. The top five bits are its Mark.
  feeds: List<u8>,
  // What a step toward each side adds to a cell's number.
  offsets: [i32; 8],
}

const unfed = 4

// A search may mark the tiles that it has climbed through, and leaves them all 0.
pub type Mark = u8 where it < 32

pub fn Tree.grow(outline: Outline, edit rng: Rng) -> Tree {
  Tree.of_feeds(outline, outline.middle, growth.feeds_for(outline, edit rng))
}

// `feeds` has the side that each tile gets its power from, as a number.
pub fn Tree.of_feeds(outline: Outline, supply: Cell, take feeds: List<u8>) -> Tree {
  grid = outline.grid
  (east, south) = wire_planes(outline, supply, feeds)
  var tree = Tree {
    board: Board { grid, wires: List.filled(grid.cell_count(), 0), supply },
    east,
    south,
    feeds,
    offsets: [0; 8],
  }

  tree.feeds[supply] = unfed
  for side in Side.all { tree.offsets[Int(side)] = i32(grid.offset(side)) }
  for at in grid.words_per_row()..grid.word_count() {
    tile.unslice(tree.wires_in_word(at), edit tree.board.wires.chunk(at, 64))
  }

  tree
}

// An edge has a wire if one of its tiles is fed through it.
simd fn wire_planes(outline: Outline, supply: Cell, feeds: [u8]) -> (List<u64>, List<u64>) {
  row = outline.grid.words_per_row()
  var east = List.filled(outline.tiles.size, u64(0)), south = List.filled(east.size, u64(0))
  for at in row..east.size {
    cells = feeds[at * 64..][..64]
    unfed_cells = u64(supply / 64 == at) << (supply % 64)
    var fed = [outline.tiles[at] & ~unfed_cells; 4]
    for side in 0..4 { fed[side] &= masks.bitmask_x64(k => cells[k] == side) }
    south[at - row] |= fed[Int(Side.north)]
    east[at - 1] |= fed[Int(Side.west)] <<% 63
    east[at] = fed[Int(Side.east)] | (fed[Int(Side.west)] >> 1)
    south[at] = fed[Int(Side.south)]
  }

  (east, south)
}

// Returns a bit plane for each side, for 64 cells that aren't in the blank row at the top.
pub inline fn Tree.wires_in_word(self, at: Int) -> [u64; 4] {
  west = (@east[at] <<% 1) | (@east[at - 1] >> 63)
  [@south[at - @board.grid.words_per_row()], @east[at], @south[at], west]
}

// Frees the rest of the tree.
pub fn Tree.into_board(take self) -> Board { take @board }

// The tiles that a swap changes. One that's at an end of both edges is listed twice.
pub fn Tree.ends(self, swap: Swap) -> [Cell; 4] {
  Swap { added, removed } = swap
  grid = @board.grid
  [
    added.cell,
    grid.neighbor(added.cell, added.side),
    removed.cell,
    grid.neighbor(removed.cell, removed.side),
  ]
}

pub fn Tree.wires_gained(self, swap: Swap, cell: Cell) -> Int {
  [a, b, c, d] = @ends(swap)
  Int(a == cell) + Int(b == cell) - Int(c == cell) - Int(d == cell)
}

pub fn Tree.apply(edit self, swap: Swap) {
  @toggle(swap.added)
  @toggle(swap.removed)

  // Power now runs the other way between the two edges.
  var cell = swap.added.cell, feed = swap.added.side
  loop {
    old_feed = @feed(cell).side
    @feeds[cell] = u8(Int(feed))
    if cell == swap.removed.cell { break }
    cell = @board.grid.neighbor(cell, old_feed)
    feed = old_feed.opposite()
  }
}

// The edge that a tile gets its power through.
pub inline fn Tree.feed(self, cell: Cell) -> Edge {
  Edge { cell, side: Side.all[@feeds[cell] & 3] }
}

// The next tile on the way to the supply. That's the supply again once it's reached.
pub inline fn Tree.feeder(self, cell: Cell) -> Cell { @beside(cell, @feeds[cell] & 7) }

// The cell on one side of a tile.
pub inline fn Tree.beside(self, cell: Cell, side: Int) -> Cell { u32(Int(cell) + @offsets[side]) }

// The same, or the tile itself if that isn't one of these sides.
pub inline fn Tree.beside_if(self, cell: Cell, side: Int, sides: Sides) -> Cell {
  u32(Int(cell) + (@offsets[side] & -Int((sides >> side) & 1)))
}

pub inline fn Tree.mark(self, cell: Cell) -> Mark { @feeds[cell] >> 3 }

pub inline fn Tree.set_mark(edit self, cell: Cell, mark: Mark) {
  @feeds[cell] = (@feeds[cell] & 7) | (mark << 3)
}

// Lays a wire across a bare edge, or takes one away.
fn Tree.toggle(edit self, edge: Edge) {
  next = @board.grid.neighbor(edge.cell, edge.side)
  @board.wires[edge.cell] ^= edge.side.bit
  @board.wires[next] ^= edge.side.opposite().bit
  cell = min(edge.cell, next)
  edit plane = if edge.side is :east | :west { @east } else { @south }
  plane[cell / 64] ^= u64(1) << (cell % 64)
}
