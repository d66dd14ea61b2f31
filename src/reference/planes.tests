// The possible turns of a whole board's tiles, in bit planes, and the simplest deduction: a tile
// has to fit its neighbors.
import ../board { Board }
import ../grid { Cell }
import ../tile { Options, Side, Sides, allows, only, turned }
import ./word { Word }

const north = Int(Side.north)
const east = Int(Side.east)
const south = Int(Side.south)
const west = Int(Side.west)

pub type Planes {
  words: List<Word>,
  words_per_row: Size,
  // The words that may no longer fit their neighbors.
  stale: WordSet,
  // The words whose wires may have become certain since `each_new_wire` last looked.
  changed: WordSet,
  // For each word, the east and south wires that `each_new_wire` has reported.
  reported: List<[u64; 2]>,
}

pub fn Planes.new(board: Board) -> Planes {
  words =
    List.filled_by(board.wires.size / 64, at => Word.new(sliced(board.wires[at * 64..][..64])))
  var planes = Planes {
    words_per_row: board.grid.stride / 64,
    stale: WordSet.new(words.size),
    changed: WordSet.new(words.size),
    reported: List.filled(words.size, [0, 0]),
    words,
  }

  for at in planes.words_per_row..planes.words.size - planes.words_per_row {
    planes.stale.add(at)
    planes.changed.add(at)
  }

  planes
}

// Turns 64 tiles into a plane for each side, eight tiles at a time. The multiplication gathers the
// low bit of each byte into the top byte.
fn sliced(tiles: [Sides]) -> [u64; 4] {
  var planes = [u64(0); 4]
  for at in 0..64 by 8 {
    var eight: u64 = 0
    for i in 0..8 { eight |= u64(tiles[at + i]) << (8 * i) }
    for side in 0..4 {
      low_bits = (eight >> side) & 0x0101_0101_0101_0101
      planes[side] |= ((low_bits *% 0x0102_0408_1020_4080) >> 56) << at
    }
  }

  planes
}

// Drops turns that don't fit until there are none to drop, always in the highest row that has any.
// `on_change` gets a word's first cell, and a bit for each of its cells that has just lost a turn.
pub fn Planes.propagate(edit self, on_change: fn(Cell, u64)) {
  while @stale.pop_first() is some(at) {
    var word = @words[at], changed: u64 = 0
    if word.unsettled() == 0 { continue }
    above = @words[at - @words_per_row].edges(south)
    below = @words[at + @words_per_row].edges(north)
    previous = @words[at - 1].edges(east)
    next = @words[at + 1].edges(west)

    // Each time around, news travels one cell along the row.
    loop {
      to_east = word.edges(west).moved_west(next)
      to_west = word.edges(east).moved_east(previous)
      narrowed = word.narrow([above, to_east, below, to_west])
      if narrowed == 0 { break }
      on_change(u32(at * 64), narrowed)
      changed |= narrowed
    }

    if changed != 0 {
      @words[at] = word
      @note_change(at, changed)
    }
  }
}

fn Planes.note_change(edit self, at: Int, cells: u64) {
  @changed.add(at)
  @stale.add(at - @words_per_row)
  @stale.add(at + @words_per_row)
  if cells & 1 != 0 { @stale.add(at - 1) }
  if cells >> 63 != 0 { @stale.add(at + 1) }
}

pub fn Planes.options(self, cell: Cell) -> Options {
  word = @words[cell / 64]
  bit = cell % 64
  var wires: Sides = 0, options: Options = 0
  for side in 0..4 { wires |= u8((word.wires[side] >> bit) & 1) << side }
  for turn in 0..4 {
    options |= only(turned(wires, turn)) * u16((word.turns[turn] >> bit) & 1)
  }

  options
}

// Replaces what's known about a cell. The options are turns of one tile, which needn't be the tile
// that was there.
pub fn Planes.set_options(edit self, cell: Cell, options: Options) {
  require options != 0

  at = cell / 64
  bit = cell % 64
  others = ~(u64(1) << bit)
  wires: Sides = u8(options.trailing_zeros())
  edit word = @words[at]
  for side in 0..4 {
    word.wires[side] = (word.wires[side] & others) | (u64((wires >> side) & 1) << bit)
  }

  var remaining = options
  for turn in 0..4 {
    option = turned(wires, turn)
    word.turns[turn] = (word.turns[turn] & others) | (u64(allows(remaining, option)) << bit)
    remaining &= ~only(option)
  }

  @stale.add(at)
  @note_change(at, ~others)
}

pub fn Planes.is_settled(self, cell: Cell) -> Bool {
  (@words[cell / 64].unsettled() >> (cell % 64)) & 1 == 0
}

// The sides that have a wire in some of a cell's turns and not in others.
pub fn Planes.undecided_sides(self, cell: Cell) -> Sides {
  var sides: Sides = 0
  for side in 0..4 {
    edges = @words[cell / 64].edges(side)
    sides |= u8(((edges.may_be_wired & edges.may_be_bare) >> (cell % 64)) & 1) << side
  }

  sides
}

// Returns the first cell, from this one on, that has more than one turn left.
pub fn Planes.first_unsettled(self, from: Cell) -> Cell? {
  var wanted = u64.max_value() <<% (from % 64)
  for at in from / 64..@words.size {
    found = @words[at].unsettled() & wanted
    if found != 0 { return u32(at * 64 + found.trailing_zeros()) }
    wanted = u64.max_value()
  }

  none
}

// Visits each wire that has become certain since the last call, by its north or west end. Call it
// after `propagate`, so that both ends know of it.
pub fn Planes.each_new_wire(edit self, visit: fn(Cell, Side)) {
  while @changed.pop_first() is some(at) {
    for i, side in [Side.east, Side.south] {
      certain = ~@words[at].edges(Int(side)).may_be_bare
      each_cell(u32(at * 64), certain & ~@reported[at][i], cell => visit(cell, side))
      @reported[at][i] = certain
    }
  }
}

pub fn each_cell(first: Cell, cells: u64, visit: fn(Cell)) {
  var remaining = cells
  while remaining != 0 {
    visit(first + u32(remaining.trailing_zeros()))
    remaining &= remaining - 1
  }
}

// A set of word positions. No member is in the part of `bits` before `start`.
type WordSet { bits: List<u64>, size: Size = 0, start: Size = 0 }

fn WordSet.new(capacity: Size) -> WordSet {
  WordSet { bits: List.filled(capacity.ceil_div(64), 0) }
}

inline fn WordSet.add(edit self, at: Int) {
  bit = u64(1) << (at % 64)
  @start = if @size == 0 { at / 64 } else { min(@start, at / 64) }
  @size += Int(@bits[at / 64] & bit == 0)
  @bits[at / 64] |= bit
}

inline fn WordSet.pop_first(edit self) -> Size? {
  if @size == 0 { return none }
  while @bits[@start] == 0 { @start += 1 }
  bits = @bits[@start]
  @bits[@start] = bits & (bits - 1)
  @size -= 1
  @start * 64 + bits.trailing_zeros()
}
