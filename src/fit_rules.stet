// What it means for a turn to fit, as the claims on the bit planes state it. Nothing here runs.
// Sides are numbered clockwise from north.
part proofs/fit_rules

// A row of cells, with a bit for each. `wires[side]` says how its tile lies in the hidden wiring,
// and `turns[n]` whether it may still lie n quarter turns clockwise from there.
pub spec data Strip { wires: [u64; 4], turns: [u64; 4] }

// A clockwise turn brings each side the wire of the side before it.
pub spec fn Strip.pointing(self, turn: Int, side: Int) -> u64 { @wires[(side - turn).floor_mod(4)] }

pub spec fn Strip.differs(self, turn: Int, side: Int) -> u64 {
  @pointing(turn, side) ^ @pointing(0, side)
}

// The cells that have a turn left which differs from the hidden wiring on this side.
pub spec fn Strip.open(self, side: Int) -> u64 {
  opaque
  (@turns[1] & @differs(1, side))
    | (@turns[2] & @differs(2, side))
    | (@turns[3] & @differs(3, side))
}

pub spec fn Strip.opens(self) -> [u64; 4] { [@open(0), @open(1), @open(2), @open(3)] }

// The cells where a turn differs from the hidden wiring toward a neighbor that isn't open.
// `beside[side]` has the cells whose neighbor on that side is open toward them.
pub spec fn Strip.misfits(self, turn: Int, beside: [u64; 4]) -> u64 {
  (@differs(turn, 0) & ~beside[0])
    | (@differs(turn, 1) & ~beside[1])
    | (@differs(turn, 2) & ~beside[2])
    | (@differs(turn, 3) & ~beside[3])
}

// A round of fitting, which drops just the turns that don't fit.
pub spec fn Strip.fitted(self, beside: [u64; 4]) -> Strip {
  opaque
  Strip {
    wires: @wires,
    turns: [
      @turns[0],
      @turns[1] & ~@misfits(1, beside),
      @turns[2] & ~@misfits(2, beside),
      @turns[3] & ~@misfits(3, beside),
    ],
  }
}

pub spec fn Strip.all_fit(self, beside: [u64; 4]) -> Bool {
  opaque
  @turns[1] & @misfits(1, beside) == 0
    and @turns[2] & @misfits(2, beside) == 0
    and @turns[3] & @misfits(3, beside) == 0
}

// It has the other's tiles, and none of the turns that the other has lost.
pub spec fn Strip.is_within(self, other: Strip) -> Bool {
  @wires == other.wires and are_within(@turns, other.turns)
}

pub spec fn are_within(fewer: [u64; 4], cells: [u64; 4]) -> Bool {
  fewer[0] & ~cells[0] == 0
    and fewer[1] & ~cells[1] == 0
    and fewer[2] & ~cells[2] == 0
    and fewer[3] & ~cells[3] == 0
}

// Each tile has every turn but those that look the same as an earlier one.
pub spec fn Strip.is_untried(self) -> Bool {
  @turns[0] == u64.max_value()
    and @turns[1] == @unlike(1, 0)
    and @turns[2] == @unlike(2, 0) & @unlike(2, 1)
    and @turns[3] == @unlike(3, 0) & @unlike(3, 1) & @unlike(3, 2)
}

spec fn Strip.unlike(self, turn: Int, other: Int) -> u64 {
  (@pointing(turn, 0) ^ @pointing(other, 0))
    | (@pointing(turn, 1) ^ @pointing(other, 1))
    | (@pointing(turn, 2) ^ @pointing(other, 2))
    | (@pointing(turn, 3) ^ @pointing(other, 3))
}

// The rest says what all that means to a reader, who looks at one tile and its four neighbors.
pub spec data Choices { wires: [Bool; 4], turns: [Bool; 4] }

pub spec fn Strip.cell(self, at: Int) -> Choices {
  Choices { wires: bits_at(@wires, at), turns: bits_at(@turns, at) }
}

spec fn bits_at(planes: [u64; 4], at: Int) -> [Bool; 4] {
  [has_bit(planes[0], at), has_bit(planes[1], at), has_bit(planes[2], at), has_bit(planes[3], at)]
}

// A clockwise turn takes each wire to the next side.
pub spec fn Choices.points(self, turn: Int, side: Int) -> Bool {
  any from in 0..4 { @wires[from] and (from + turn) % 4 == side }
}

// Whether a turn that's left has a wire on this side, or whether one has none.
pub spec fn Choices.can_have(self, side: Int, is_wired: Bool) -> Bool {
  any turn in 0..4 { @turns[turn] and @points(turn, side) == is_wired }
}

// Each neighbor has a turn left that meets this one without a loose end.
pub spec fn Choices.can_meet(self, turn: Int, neighbors: [Choices; 4]) -> Bool {
  every side in 0..4 {
    neighbors[side].can_have((side + 2) % 4, @points(turn, side))
  }
}

// The hidden wiring has no loose end at this tile, and its neighbors haven't lost their turns in
// it.
pub spec fn Choices.is_joined_to(self, neighbors: [Choices; 4]) -> Bool {
  every side in 0..4 {
    neighbors[side].turns[0] and neighbors[side].wires[(side + 2) % 4] == @wires[side]
  }
}

pub spec fn Choices.is_open(self, side: Int) -> Bool {
  @can_have(side, true) and @can_have(side, false)
}

pub spec fn Choices.is_leaf(self) -> Bool {
  Int(@wires[0]) + Int(@wires[1]) + Int(@wires[2]) + Int(@wires[3]) == 1
}
