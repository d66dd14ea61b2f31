// The deduction on 64 cells of a row at once. Each cell is one bit of each plane.
//
// Turns are counted from the hidden wiring, which is never ruled out. So an edge is known as soon
// as one of its tiles has no wrong turn left that differs from the right one on that side, and the
// other tile then loses the turns that do.
part proofs/word

import ./fit_rules { Choices, Strip, are_within }
import ./tile { Side }

pub const north = Int(Side.north)
pub const east = Int(Side.east)
pub const south = Int(Side.south)
pub const west = Int(Side.west)

pub data Word {
  // wires[side] has the tiles that have a wire on that side in the hidden wiring.
  wires: [u64; 4],
  // turns[n] has the tiles that may still lie n quarter turns clockwise from there.
  turns: [u64; 4],
  // open[side] has the tiles whose turns don't all agree about that side.
  open: [u64; 4],
}

pub spec fn Word.strip(self) -> Strip { Strip { wires: @wires, turns: @turns } }

// No tile has lost its hidden turn, and `open` is up to date.
pub spec fn Word.is_current(self) -> Bool {
  @turns[0] == u64.max_value() and @open == @strip().opens()
}

// For each side, the cells whose neighbor there is open toward them.
pub spec fn beside(open: [u64; 4], around: [u64; 4]) -> [u64; 4] {
  opaque
  [
    around[north],
    (open[west] >> 1) | (around[east] <<% 63),
    around[south],
    (open[east] <<% 1) | (around[west] >> 63),
  ]
}

pub spec fn fits(strip: Strip, around: [u64; 4]) -> Bool {
  strip.all_fit(beside(strip.opens(), around))
}

// However else the turns could be cut down until they all fit, none of those has been lost.
pub spec fn keeps_all_that_fit(before: Strip, after: Strip, around: [u64; 4]) -> Bool {
  every other: Strip {
    if other.is_within(before) and fits(other, around) { other.is_within(after) }
  }
}

// `others` has the word to the north, east, south and west.
pub spec fn facing(others: [Word; 4]) -> [u64; 4] {
  [
    others[north].open[south],
    others[east].open[west],
    others[south].open[north],
    others[west].open[east],
  ]
}

spec fn neighbors(word: Word, others: [Word; 4], at: Int) -> [Choices; 4] {
  [
    others[north].strip().cell(at),
    if at == 63 { others[east].strip().cell(0) } else { word.strip().cell(at + 1) },
    others[south].strip().cell(at),
    if at == 0 { others[west].strip().cell(63) } else { word.strip().cell(at - 1) },
  ]
}

// The planes call a turn a misfit just when it would leave a loose end, however some neighbor lay.
pub proof fn misfits_leave_loose_ends(word: Word, others: [Word; 4], at: Int, turn: Int) {
  require 0 <= at < 64,
    0 <= turn < 4,
    word.is_current(),
    every other in others { other.is_current() }
  require word.strip().cell(at).is_joined_to(neighbors(word, others, at))
  claim has_bit(word.strip().misfits(turn, beside(word.open, facing(others))), at)
    == not word.strip().cell(at).can_meet(turn, neighbors(word, others, at))

  beside_shows_neighbors(word, others, at)
  fit_rules.misfits_cannot_meet(
    word.strip(),
    beside(word.open, facing(others)),
    at,
    turn,
    neighbors(word, others, at),
  )
}

// Allows every turn but those that look the same as an earlier one. So a straight has two, and a
// cross or a blank cell has one.
pub inline fn Word.new(wires: [u64; 4]) -> Word {
  claim result.wires == wires and result.is_current() and result.strip().is_untried()

  half_differs = (wires[0] ^ wires[2]) | (wires[1] ^ wires[3])
  quarter_differs = half_differs | (wires[0] ^ wires[1])
  Word {
    wires,
    turns: [u64.max_value(), quarter_differs, half_differs, half_differs],
    open: [quarter_differs; 4],
  }
}

// The cells that have more than one turn left.
pub inline fn Word.unsettled(self) -> u64 { @turns[1] | @turns[2] | @turns[3] }

pub inline fn Word.tiles(self) -> u64 { @wires[0] | @wires[1] | @wires[2] | @wires[3] }

// The tiles that have one wire.
pub inline fn leaves(wires: [u64; 4]) -> u64 {
  claim every at in 0..64 {
    has_bit(result, at) == Strip { wires, turns: [0; 4] }.cell(at).is_leaf()
  }

  [a, b, c, d] = wires
  (a ^ b ^ c ^ d) & ~((a & b) | (c & d))
}

// The tiles that are sure to have a wire on one side.
pub inline fn Word.certain(self, side: Int) -> u64 { @wires[side] & ~@open[side] }

// The tiles that would have a wire on one side after some turns.
pub inline fn Word.turned(self, turn: Int, side: Int) -> u64 { @wires[(side + 4 - turn) % 4] }

inline fn Word.differs(self, turn: Int, side: Int) -> u64 {
  claim if 0 <= turn < 4 { result == @strip().differs(turn, side) }

  @wires[side] ^ @turned(turn, side)
}

spec fn decided(strip: Strip, side: Int, cells: u64) -> Strip {
  Strip {
    wires: strip.wires,
    turns: [
      strip.turns[0],
      strip.turns[1] & ~(cells & strip.differs(1, side)),
      strip.turns[2] & ~(cells & strip.differs(2, side)),
      strip.turns[3] & ~(cells & strip.differs(3, side)),
    ],
  }
}

// Drops these tiles' turns that are wrong about one side. `open` is out of date until `reopen`.
pub inline fn Word.decide(edit self, side: Int, cells: u64) {
  claim @strip() == decided((old self).strip(), side, cells)

  for turn in 1..4 { @turns[turn] &= ~(cells & @differs(turn, side)) }
}

inline fn Word.reopen(edit self, side: Int) {
  claim @open[side] == @strip().open(side)
  claim every other in 0..4 { other == side or @open[other] == (old @open)[other] }

  @open[side] = 0
  for turn in 1..4 { @open[side] |= @turns[turn] & @differs(turn, side) }
  prove @open[side]
    == (@turns[1] & @differs(1, side))
      | (@turns[2] & @differs(2, side))
      | (@turns[3] & @differs(3, side))
}

pub inline fn Word.reopen_all(edit self) {
  claim @open == @strip().opens()

  for side in 0..4 {
    invariant every done in 0..side { @open[done] == @strip().open(done) }

    @reopen(side)
  }
}

// Drops each turn that disagrees with one of the edges around its cell, until there are none.
// `around` has the `open` plane that each neighboring word turns toward this one. Each time around,
// news travels one cell along the row, and `on_change` gets the cells that lost a turn.
pub inline fn Word.narrow(edit self, around: [u64; 4], on_change: fn(u64)) -> Bool {
  proved require @is_current()
  claim @is_current() and @strip().is_within((old self).strip())

  // All the turns that are left fit, and no turn was dropped that didn't have to be.
  claim fits(@strip(), around)
  claim keeps_all_that_fit((old self).strip(), @strip(), around)
  claim result == not fits((old self).strip(), around)
  claim result or self == old self

  spec start = @strip()
  spec var last = start
  proof fit_rules.fits_if_open_edges_agree(start, beside(start.opens(), around))
  proof four_sides_make_a_round(start, beside(start.opens(), around))
  (from_east, from_west) = (around[east] <<% 63, around[west] >> 63)
  (by_north, by_south) = (@open[north] & ~around[north], @open[south] & ~around[south])
  var by_east = @open[east] & ~((@open[west] >> 1) | from_east)
  var by_west = @open[west] & ~((@open[east] <<% 1) | from_west)
  var changed = by_north | by_south | by_east | by_west
  if changed == 0 { return false }
  @decide(north, by_north)
  @decide(south, by_south)
  loop {
    // Deciding these cells finishes a round.
    invariant decided(decided(@strip(), east, by_east), west, by_west) == round(last, around)

    // A turn that could be part of a fit is never a misfit, so no round drops one.
    invariant keeps_all_that_fit(start, last, around)

    on_change(changed)
    @decide(east, by_east)
    @decide(west, by_west)

    // Each round drops just the turns that didn't fit after the last one.
    prove @strip() == round(last, around)
    proof round_keeps_all(start, last, around)
    proof fit_rules.round_only_drops(last, beside(last.opens(), around))
    spec last = @strip()
    proof two_sides_make_a_round(last, beside(last.opens(), around))
    proof fit_rules.fits_if_open_edges_agree(last, beside(last.opens(), around))
    @reopen(east)
    @reopen(west)
    by_east = @open[east] & ~((@open[west] >> 1) | from_east)
    by_west = @open[west] & ~((@open[east] <<% 1) | from_west)
    changed = by_east | by_west
    prove by_east == last.open(east) & ~beside(last.opens(), around)[east]
    prove by_west == last.open(west) & ~beside(last.opens(), around)[west]
    if changed == 0 { break }
  }

  @reopen(north)
  @reopen(south)
  true
}

// Whether the word on each side is sure to lose a turn.
pub inline fn Word.stale_sides(self, around: [u64; 4]) -> [Bool; 4] {
  [
    around[north] & ~@open[north] != 0,
    around[east] & (~@open[east] >> 63) != 0,
    around[south] & ~@open[south] != 0,
    (around[west] >> 63) & ~@open[west] != 0,
  ]
}

// A neighboring word whose turns all fitted stops fitting this one just if it's called stale.
pub proof fn stale_sides_are_those_that_stop_fitting(
  word: Word,
  around: [u64; 4],
  side: Int,
  other: Word,
  before: [u64; 4],
  after: [u64; 4],
) {
  require 0 <= side < 4, other.is_current(), around[side] == other.open[(side + 2) % 4]
  require fits(other.strip(), before)
  require every its_side in 0..4 {
    after[its_side] == if its_side == (side + 2) % 4 { word.open[side] } else { before[its_side] }
  }

  claim word.stale_sides(around)[side] == not fits(other.strip(), after)

  fit_rules.fits_if_open_edges_agree(other.strip(), beside(other.open, before))
  fit_rules.fits_if_open_edges_agree(other.strip(), beside(other.open, after))
  end_bits_decide(other.open, before[east], after[east])
  end_bits_decide(other.open, before[west], after[west])
}
