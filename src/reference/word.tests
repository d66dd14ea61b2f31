// The deduction on 64 cells of a row at once. Each cell is one bit of each plane.

pub data Word {
  // wires[side] has the tiles that have a wire on that side before they're turned.
  wires: [u64; 4],
  // turns[n] has the tiles that may still need n quarter turns clockwise.
  turns: [u64; 4],
}

// What one edge of each cell may be. It's undecided where both bits are set.
pub data Edges { may_be_wired: u64, may_be_bare: u64 }

// Allows every turn but those that look the same as an earlier one. So a straight has two, and a
// cross or a blank cell has one.
pub fn Word.new(wires: [u64; 4]) -> Word {
  half_differs = (wires[0] ^ wires[2]) | (wires[1] ^ wires[3])
  quarter_differs = half_differs | (wires[0] ^ wires[1])
  Word { wires, turns: [u64.max_value(), quarter_differs, half_differs, half_differs] }
}

// The cells that have more than one turn left.
pub inline fn Word.unsettled(self) -> u64 {
  [a, b, c, d] = @turns
  (a & b) | (c & d) | ((a | b) & (c | d))
}

// What the turns that are left allow on one side of each cell.
pub inline fn Word.edges(self, side: Int) -> Edges {
  var edges = Edges { may_be_wired: 0, may_be_bare: 0 }
  for turn in 0..4 {
    wired = @wires[(side + 4 - turn) % 4]
    edges.may_be_wired |= @turns[turn] & wired
    edges.may_be_bare |= @turns[turn] & ~wired
  }

  edges
}

// Drops each turn that disagrees with one of the edges around its cell, and returns the cells that
// lost one.
pub inline fn Word.narrow(edit self, around: [Edges; 4]) -> u64 {
  var changed: u64 = 0
  for turn in 0..4 {
    var fits = @turns[turn]
    for side in 0..4 {
      wired = @wires[(side + 4 - turn) % 4]
      fits &= (wired & around[side].may_be_wired) | (~wired & around[side].may_be_bare)
    }

    changed |= @turns[turn] ^ fits
    @turns[turn] = fits
  }

  changed
}

// Moves each cell's edge onto the cell to its west. The last cell takes the next word's first.
pub inline fn Edges.moved_west(self, next: Edges) -> Edges {
  Edges {
    may_be_wired: (@may_be_wired >> 1) | (next.may_be_wired <<% 63),
    may_be_bare: (@may_be_bare >> 1) | (next.may_be_bare <<% 63),
  }
}

// Moves each cell's edge onto the cell to its east. The first cell takes the previous word's last.
pub inline fn Edges.moved_east(self, previous: Edges) -> Edges {
  Edges {
    may_be_wired: (@may_be_wired <<% 1) | (previous.may_be_wired >> 63),
    may_be_bare: (@may_be_bare <<% 1) | (previous.may_be_bare >> 63),
  }
}
