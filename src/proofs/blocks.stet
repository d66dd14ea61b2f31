// Why `Blocks.narrow` drops just the turns that don't fit.
part of blocks

spec fn is_moved(around: [Rows; 4], open: [Rows; 4], rim: Rim) -> Bool {
  every k in 0..16 {
    around[north][k] == (if k == 0 { rim.above } else { open[south][k - 1] })
      and around[east][k] == (open[west][k] >> 1) | (rim.next[k] <<% 31)
      and around[south][k] == (if k == 15 { rim.below } else { open[north][k + 1] })
      and around[west][k] == (open[east][k] <<% 1) | (rim.previous[k] >> 31)
  }
}

proof fn planes_make_a_round(
  wires: [Rows; 4],
  before: [Rows; 3],
  after: [Rows; 3],
  open: [Rows; 4],
  around: [Rows; 4],
  rim: Rim,
) {
  require is_open_plane(open, wires, before), is_moved(around, open, rim)
  require every turn in 1..4 {
    every k in 0..16 {
      after[turn - 1][k] == before[turn - 1][k] & ~misfits(wires, around, turn, k)
    }
  }

  claim is_round(wires, before, after, rim)

  prove every k in 0..16 { row_of(around, k) == open_beside(wires, before, rim, k) }
  prove every k in 0..16 {
    strip(wires, after, k) == strip(wires, before, k).fitted(row_of(around, k))
  } by {
    // Each of the three planes loses its own misfits.
    drops_in_half_word(wires, before, around, 1, k)
    drops_in_half_word(wires, before, around, 2, k)
    drops_in_half_word(wires, before, around, 3, k)
  }
}

proof fn drops_in_half_word(
  wires: [Rows; 4],
  turns: [Rows; 3],
  around: [Rows; 4],
  turn: Int,
  k: Int,
) {
  require 1 <= turn < 4, 0 <= k < 16
  claim u64(turns[turn - 1][k] & ~misfits(wires, around, turn, k))
    == u64(turns[turn - 1][k]) & ~strip(wires, turns, k).misfits(turn, row_of(around, k))
}

proof fn idle_round_fits(wires: [Rows; 4], turns: [Rows; 3], rim: Rim) {
  require is_round(wires, turns, turns, rim)
  claim fits(wires, turns, rim)

  prove every k in 0..16 {
    strip(wires, turns, k).all_fit(open_beside(wires, turns, rim, k))
  } by {
    fit_rules.round_only_drops(strip(wires, turns, k), open_beside(wires, turns, rim, k))
    fit_rules.fits_if_open_edges_agree(strip(wires, turns, k), open_beside(wires, turns, rim, k))
  }
}

proof fn beside_shrinks(wires: [Rows; 4], fewer: [Rows; 3], turns: [Rows; 3], rim: Rim, k: Int) {
  require is_within(wires, fewer, turns), 0 <= k < 16
  claim are_within(open_beside(wires, fewer, rim, k), open_beside(wires, turns, rim, k))

  fit_rules.fewer_turns_open_less(strip(wires, fewer, k), strip(wires, turns, k))
  if k > 0 {
    fit_rules.fewer_turns_open_less(strip(wires, fewer, k - 1), strip(wires, turns, k - 1))
  }

  if k < 15 {
    fit_rules.fewer_turns_open_less(strip(wires, fewer, k + 1), strip(wires, turns, k + 1))
  }

  shifts_shrink(
    strip(wires, fewer, k).open(west),
    strip(wires, turns, k).open(west),
    rim.next[k] <<% 31,
  )
  shifts_shrink(
    strip(wires, fewer, k).open(east),
    strip(wires, turns, k).open(east),
    rim.previous[k] >> 31,
  )
}

proof fn shifts_shrink(fewer: u64, cells: u64, edge: u32) {
  require fewer & ~cells == 0
  claim u64((u32.wrap(fewer) >> 1) | edge) & ~u64((u32.wrap(cells) >> 1) | edge) == 0
  claim u64((u32.wrap(fewer) <<% 1) | edge) & ~u64((u32.wrap(cells) <<% 1) | edge) == 0
}

proof fn round_keeps(
  wires: [Rows; 4],
  other: [Rows; 3],
  before: [Rows; 3],
  after: [Rows; 3],
  rim: Rim,
) {
  require is_round(wires, before, after, rim),
    is_within(wires, other, before),
    fits(wires, other, rim)
  claim is_within(wires, other, after)

  prove every k in 0..16 { strip(wires, other, k).is_within(strip(wires, after, k)) } by {
    beside_shrinks(wires, other, before, rim, k)
    fit_rules.round_keeps_what_fits(
      strip(wires, other, k),
      open_beside(wires, other, rim, k),
      strip(wires, before, k),
      open_beside(wires, before, rim, k),
    )
  }
}

proof fn round_keeps_all(
  wires: [Rows; 4],
  start: [Rows; 3],
  before: [Rows; 3],
  after: [Rows; 3],
  rim: Rim,
) {
  require is_round(wires, before, after, rim)
  require is_within(wires, before, start), keeps_all_that_fit(wires, start, before, rim)
  claim is_within(wires, after, start) and keeps_all_that_fit(wires, start, after, rim)

  prove every k in 0..16 { strip(wires, after, k).is_within(strip(wires, start, k)) } by {
    fit_rules.round_only_drops(strip(wires, before, k), open_beside(wires, before, rim, k))
    fit_rules.within_is_transitive(
      strip(wires, after, k),
      strip(wires, before, k),
      strip(wires, start, k),
    )
  }

  prove every other: [Rows; 3] {
    if is_within(wires, other, before) and fits(wires, other, rim) {
      is_within(wires, other, after)
    }
  } by {
    round_keeps(wires, other, before, after, rim)
  }
}

proof fn beside_shows_neighbors(block: Block, others: [Block; 4], column: Int, row: Int) {
  require 0 <= column < 32, 0 <= row < 16
  require every other in others { is_open_plane(other.open, other.wires, other.turns) }

  spec near = open_beside(block.wires, block.turns, facing(others), row)
  spec cells = neighbors(block, others, column, row)
  claim every side in 0..4 {
    has_bit(near[side], column) == cells[side].is_open((side + 2) % 4)
  }

  shifts_by_cell(strip(block.wires, block.turns, row).open(west), facing(others).next[row], column)
  shifts_by_cell(
    strip(block.wires, block.turns, row).open(east),
    facing(others).previous[row],
    column,
  )
  prove has_bit(near[north], column) == cells[north].is_open(south) by {
    if row == 0 {
      open_by_cell(others[north], column, 15, south)
    } else {
      open_by_cell(block, column, row - 1, south)
    }
  }

  prove has_bit(near[east], column) == cells[east].is_open(west) by {
    if column == 31 {
      open_by_cell(others[east], 0, row, west)
    } else {
      open_by_cell(block, column + 1, row, west)
    }
  }

  prove has_bit(near[south], column) == cells[south].is_open(north) by {
    if row == 15 {
      open_by_cell(others[south], column, 0, north)
    } else {
      open_by_cell(block, column, row + 1, north)
    }
  }

  prove has_bit(near[west], column) == cells[west].is_open(east) by {
    if column == 0 {
      open_by_cell(others[west], 31, row, east)
    } else {
      open_by_cell(block, column - 1, row, east)
    }
  }
}

proof fn shifts_by_cell(cells: u64, other: u32, column: Int) {
  require 0 <= column < 32
  claim has_bit((u32.wrap(cells) >> 1) | (other <<% 31), column)
    == if column == 31 { has_bit(other, 0) } else { has_bit(cells, column + 1) }
  claim has_bit((u32.wrap(cells) <<% 1) | (other >> 31), column)
    == if column == 0 { has_bit(other, 31) } else { has_bit(cells, column - 1) }
}

proof fn open_by_cell(block: Block, column: Int, row: Int, side: Int) {
  require 0 <= column < 32, 0 <= row < 16, 0 <= side < 4
  claim has_bit(strip(block.wires, block.turns, row).open(side), column)
    == block.cell(column, row).is_open(side)

  fit_rules.open_cells_are_undecided(strip(block.wires, block.turns, row), column, side)
}

proof fn starts_untried(block: Block, k: Int) {
  require 0 <= k < 16

  spec half =
    (block.wires[north][k] ^ block.wires[south][k]) | (block.wires[east][k] ^ block.wires[west][k])
  spec quarter = half | (block.wires[north][k] ^ block.wires[east][k])

  require block.turns[0][k] == quarter, block.turns[1][k] == half, block.turns[2][k] == half

  claim strip(block.wires, block.turns, k).is_untried()
  claim every side in 0..4 { strip(block.wires, block.turns, k).open(side) == quarter }
}
