// Grows a random tree from the supply, a wire at a time. Half of the wires continue from the newest
// tile, which makes winding runs, and the others branch off anywhere.
//
// Whether a step finds its tile taken is a coin toss, so the hot loop does the same work either way
// and has no branch to mispredict.
import random { Rng }
import ./grid { Cell }
import ./outline { Outline }
import ./tile { Side }

// Until a tile is reached, its byte has the sides whose tiles haven't been either. From then on, it
// has the number of its wires, up to three, and the side that it gets its power from.
const open_sides: u8 = 0x0f
const one_wire: u8 = 0x10
const three_wires: u8 = 0x30
const feed_shift = 6

// A wire that could be laid: the cell that it would feed, times four, plus that cell's side.
type Lead = Int

type Growth {
  cells: List<u8>,
  stride: u16,
  offsets: [Int; 4],
  // For each set of open sides, what to add to a cell times four to get its leads.
  exits: [[Int; 4]; 16],
  // The first `size` are in use, and the last `newest` of those lead on from the newest tile.
  frontier: List<Lead>,
  size: Size = 0,
  newest: Size = 0,
  // A cross looks the same however it's turned, which is dull, so these are a last resort.
  would_cross: List<Lead> = [],
}

const batch_size = 256

// Returns the side that each tile gets its power from. That means nothing for the supply, or for a
// cell with no tile.
pub fn feeds_for(outline: Outline, edit rng: Rng) -> List<u8> {
  var growth = Growth.new(outline)
  growth.reach(outline.middle)
  loop {
    if growth.size > 0 {
      growth.advance(edit rng)
    } else {
      growth.lay(growth.would_cross.pop() else break)
    }
  }

  for edit cell in growth.cells { cell >>= feed_shift }
  take growth.cells
}

fn Growth.new(outline: Outline) -> Growth {
  grid = outline.grid
  offsets = [grid.offset(:north), grid.offset(:east), grid.offset(:south), grid.offset(:west)]
  var exits = [[0; 4]; 16]
  for sides in 0..16 {
    var count = 0
    tile.each_side(u8(sides), side => {
      exits[sides][count] = 4 * grid.offset(side) + Int(side.opposite())
      count += 1
    })
  }

  Growth {
    cells: outline.sides_with_tiles().map(sides => u8(sides)),
    stride: grid.stride,
    offsets,
    exits,
    frontier: List.filled(4, 0),
  }
}

// Takes steps until the frontier is empty, or a batch of random numbers runs out.
fn Growth.advance(edit self, edit rng: Rng) {
  // A step takes one number or two, so the last may need one from after the batch.
  var draws = [u64(0); batch_size + 8], after_batch = rng
  for at in 0..batch_size { draws[at] = after_batch.next() }
  var further = copy after_batch
  draws[batch_size] = further.next()

  used = @take_steps(draws)
  if used >= batch_size { rng = after_batch }
  for _ in 0..used % batch_size { _ = rng.next() }
  if used < batch_size and @size > 0 { @step(edit rng) }
}

// Makes the choices that `step` would, and returns how many of the numbers it used.
fn Growth.take_steps(edit self, draws: [u64; batch_size + 8]) -> Size {
  @frontier.grow_to(@size + 4 * batch_size, 0)
  edit cells = @cells[..]
  edit frontier = @frontier[..]
  var size = @size, newest = @newest, used: Size = 0
  stride = @stride
  while size > 0 and used < batch_size {
    for ahead in 4..6 { frontier.prefetch(size - scaled(draws[used + ahead], size)) }

    // With a newest tile, the first number is the coin and the second picks the lead.
    (first, second) = (draws[used], draws[used + 1])
    has_newest = -newest >> 63
    choices = newest + ((size - newest) & (Int.wrap(first) >> 63))
    if may_be_redrawn(first, size) or may_be_redrawn(second, choices) { break }
    back = (scaled(second, choices) & has_newest) | (scaled(first, size) & ~has_newest)
    used += 1 - has_newest
    size -= 1
    lead = frontier[size - back]
    frontier[size - back] = frontier[size]

    (cell, feed) = (lead >> 2, lead & 3)
    feeder = cell + @offsets[feed]
    (state, feeder_state) = (cells[cell], cells[feeder])
    is_new = 0xff * u8(state & three_wires == 0)
    if feeder_state & is_new & three_wires == three_wires {
      @would_cross.push(lead)
      newest = 0
      continue
    }

    sides = state & open_sides
    newest = sides.count_ones()
    cells[cell] = (state ^ sides) | ((one_wire | (u8(feed) << feed_shift)) & is_new)
    cells[feeder] = feeder_state + (one_wire & is_new)
    close_sides(edit cells, cell, stride)
    edit leads = frontier[size..][..4]
    for k in 0..4 { leads[k] = (lead & ~3) + @exits[sides][k] }
    size += newest
  }

  (@size, @newest) = (size, newest)
  used
}

// This is what `rng.below(n)` makes of a random number, unless it draws another.
inline fn scaled(draw: u64, n: Int) -> Int { Int(draw.mul_high(u64(n))) }

inline fn may_be_redrawn(draw: u64, n: Int) -> Bool { draw *% u64(n) < u64(n) }

// Takes one step the slow way, for the rare random number that `rng.below` might draw again.
fn Growth.step(edit self, edit rng: Rng) {
  choices = if @newest > 0 and rng.below(2) == 0 { @newest } else { @size }
  @size -= 1
  at = @size - rng.below(choices)
  lead = replace(edit @frontier[at], @frontier[@size])
  @newest = 0
  if @cells[@feeder(lead)] & three_wires == three_wires {
    @would_cross.push(lead)
  } else {
    @lay(lead)
  }
}

fn Growth.feeder(self, lead: Lead) -> Int { lead / 4 + @offsets[lead % 4] }

// Lays a wire, unless its tile has been reached already.
fn Growth.lay(edit self, lead: Lead) {
  @newest = 0
  if @cells[lead / 4] & three_wires != 0 { return }
  edit feeder_state = @cells[@feeder(lead)]
  if feeder_state & three_wires != three_wires { feeder_state += one_wire }
  @cells[lead / 4] |= one_wire | u8((lead % 4) << feed_shift)
  @reach(u32(lead / 4))
}

fn Growth.reach(edit self, cell: Cell) {
  close_sides(edit @cells, cell, @stride)
  sides = @cells[cell] & open_sides
  @cells[cell] ^= sides
  @newest = sides.count_ones()
  @frontier.grow_to(@size + 4, 0)
  for k in 0..4 { @frontier[@size + k] = 4 * Int(cell) + @exits[sides][k] }
  @size += @newest
}

// Tells a cell's neighbors that it has been reached.
inline fn close_sides(edit cells: [u8], cell: Int, stride: u16) {
  cells[cell - stride] &= ~Side.south.bit
  cells[cell + 1] &= ~Side.west.bit
  cells[cell + stride] &= ~Side.north.bit
  cells[cell - 1] &= ~Side.east.bit
}
