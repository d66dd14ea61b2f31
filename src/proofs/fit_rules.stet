// Facts about a round of fitting, which the proofs for words and for blocks share.
part of fit_rules

pub proof fn fits_if_open_edges_agree(strip: Strip, beside: [u64; 4]) {
  claim strip.all_fit(beside) == are_within(strip.opens(), beside) by bits
}

pub proof fn fewer_turns_open_less(fewer: Strip, strip: Strip) {
  require fewer.is_within(strip)
  claim are_within(fewer.opens(), strip.opens()) by bits
}

pub proof fn round_keeps_what_fits(
  kept: Strip,
  kept_beside: [u64; 4],
  strip: Strip,
  beside: [u64; 4],
) {
  require kept.is_within(strip), kept.all_fit(kept_beside), are_within(kept_beside, beside)
  claim kept.is_within(strip.fitted(beside))

  prove kept.all_fit(beside) by {
    fits_if_open_edges_agree(kept, kept_beside)
    prove are_within(kept.opens(), beside) by bits
  }

  survives(kept.turns[1], strip.turns[1], strip.misfits(1, beside))
  survives(kept.turns[2], strip.turns[2], strip.misfits(2, beside))
  survives(kept.turns[3], strip.turns[3], strip.misfits(3, beside))
}

proof fn survives(kept: u64, cells: u64, dropped: u64) {
  require kept & ~cells == 0, kept & dropped == 0
  claim kept & ~(cells & ~dropped) == 0
}

pub proof fn round_only_drops(strip: Strip, beside: [u64; 4]) {
  claim strip.fitted(beside).is_within(strip) by bits
  claim are_within(strip.fitted(beside).opens(), beside) by bits
}

pub proof fn within_is_transitive(first: Strip, second: Strip, third: Strip) {
  require first.is_within(second), second.is_within(third)
  claim first.is_within(third)
}

// The remaining facts tie the planes to what a reader sees at one tile.
pub proof fn open_cells_are_undecided(strip: Strip, at: Int, side: Int) {
  require 0 <= at < 64, 0 <= side < 4, has_bit(strip.turns[0], at)
  claim has_bit(strip.open(side), at) == strip.cell(at).is_open(side)

  prove every turn in 0..4 {
    has_bit(strip.differs(turn, side), at)
      == (strip.cell(at).points(turn, side) != strip.cell(at).points(0, side))
  } by {
    differs_by_cell(strip, at, turn, side)
  }

  any_of_three(
    strip.turns,
    [0, strip.differs(1, side), strip.differs(2, side), strip.differs(3, side)],
    at,
  )
}

proof fn any_of_three(a: [u64; 4], b: [u64; 4], at: Int) {
  require 0 <= at < 64
  claim has_bit((a[1] & b[1]) | (a[2] & b[2]) | (a[3] & b[3]), at)
    == ((has_bit(a[1], at) and has_bit(b[1], at))
      or (has_bit(a[2], at) and has_bit(b[2], at))
      or (has_bit(a[3], at) and has_bit(b[3], at)))
}

proof fn differs_by_cell(strip: Strip, at: Int, turn: Int, side: Int) {
  require 0 <= at < 64, 0 <= side < 4, 0 <= turn < 4
  claim has_bit(strip.differs(turn, side), at)
    == (strip.cell(at).points(turn, side) != strip.cell(at).points(0, side))

  bit_of_xor(strip.pointing(turn, side), strip.pointing(0, side), at)
}

proof fn bit_of_xor(a: u64, b: u64, at: Int) {
  require 0 <= at < 64
  claim has_bit(a ^ b, at) == (has_bit(a, at) != has_bit(b, at))
}

proof fn any_of_four(a: [u64; 4], b: [u64; 4], at: Int) {
  require 0 <= at < 64
  claim has_bit((a[0] & ~b[0]) | (a[1] & ~b[1]) | (a[2] & ~b[2]) | (a[3] & ~b[3]), at)
    == ((has_bit(a[0], at) and not has_bit(b[0], at))
      or (has_bit(a[1], at) and not has_bit(b[1], at))
      or (has_bit(a[2], at) and not has_bit(b[2], at))
      or (has_bit(a[3], at) and not has_bit(b[3], at)))
}

proof fn side_meets(strip: Strip, at: Int, turn: Int, side: Int, neighbors: [Choices; 4]) {
  require 0 <= at < 64, 0 <= side < 4, 0 <= turn < 4, strip.cell(at).is_joined_to(neighbors)
  claim neighbors[side].can_have((side + 2) % 4, strip.cell(at).points(turn, side))
    == (not has_bit(strip.differs(turn, side), at) or neighbors[side].is_open((side + 2) % 4))

  differs_by_cell(strip, at, turn, side)
}

pub proof fn misfits_cannot_meet(
  strip: Strip,
  beside: [u64; 4],
  at: Int,
  turn: Int,
  neighbors: [Choices; 4],
) {
  require 0 <= at < 64, 0 <= turn < 4, strip.cell(at).is_joined_to(neighbors)
  require every side in 0..4 {
    has_bit(beside[side], at) == neighbors[side].is_open((side + 2) % 4)
  }

  claim has_bit(strip.misfits(turn, beside), at) == not strip.cell(at).can_meet(turn, neighbors)

  any_of_four(
    [
      strip.differs(turn, 0),
      strip.differs(turn, 1),
      strip.differs(turn, 2),
      strip.differs(turn, 3),
    ],
    beside,
    at,
  )
  side_meets(strip, at, turn, 0, neighbors)
  side_meets(strip, at, turn, 1, neighbors)
  side_meets(strip, at, turn, 2, neighbors)
  side_meets(strip, at, turn, 3, neighbors)
}
