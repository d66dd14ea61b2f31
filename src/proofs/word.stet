// Why `Word.narrow` drops just the turns that don't fit.
part of word

spec fn round(strip: Strip, around: [u64; 4]) -> Strip {
  strip.fitted(beside(strip.opens(), around))
}

proof fn four_sides_make_a_round(strip: Strip, near: [u64; 4]) {
  spec upright = decided(
    decided(strip, north, strip.open(north) & ~near[north]),
    south,
    strip.open(south) & ~near[south],
  )
  spec all = decided(
    decided(upright, east, strip.open(east) & ~near[east]),
    west,
    strip.open(west) & ~near[west],
  )
  claim all == strip.fitted(near)
}

proof fn two_sides_make_a_round(strip: Strip, near: [u64; 4]) {
  require strip.open(north) & ~near[north] == 0, strip.open(south) & ~near[south] == 0

  spec all = decided(
    decided(strip, east, strip.open(east) & ~near[east]),
    west,
    strip.open(west) & ~near[west],
  )
  claim all == strip.fitted(near)

  prove all.turns[1] == strip.fitted(near).turns[1] by bits
  prove all.turns[2] == strip.fitted(near).turns[2] by bits
  prove all.turns[3] == strip.fitted(near).turns[3] by bits
}

proof fn round_keeps(other: Strip, strip: Strip, around: [u64; 4]) {
  require other.is_within(strip), fits(other, around)
  claim other.is_within(strip.fitted(beside(strip.opens(), around)))

  fit_rules.fewer_turns_open_less(other, strip)
  fit_rules.round_keeps_what_fits(
    other,
    beside(other.opens(), around),
    strip,
    beside(strip.opens(), around),
  )
}

proof fn round_keeps_all(start: Strip, strip: Strip, around: [u64; 4]) {
  require strip.is_within(start), keeps_all_that_fit(start, strip, around)
  claim round(strip, around).is_within(start)
  claim keeps_all_that_fit(start, round(strip, around), around)

  fit_rules.within_is_transitive(round(strip, around), strip, start)
  prove every other: Strip {
    if other.is_within(strip) and fits(other, around) { other.is_within(round(strip, around)) }
  } by {
    round_keeps(other, strip, around)
  }
}

proof fn beside_by_cell(open: [u64; 4], around: [u64; 4], at: Int) {
  require 0 <= at < 64
  claim has_bit(beside(open, around)[east], at)
    == if at == 63 { has_bit(around[east], 0) } else { has_bit(open[west], at + 1) }
  claim has_bit(beside(open, around)[west], at)
    == if at == 0 { has_bit(around[west], 63) } else { has_bit(open[east], at - 1) }
}

proof fn beside_shows_neighbors(word: Word, others: [Word; 4], at: Int) {
  require 0 <= at < 64, word.is_current(), every other in others { other.is_current() }
  claim every side in 0..4 {
    has_bit(beside(word.open, facing(others))[side], at)
      == neighbors(word, others, at)[side].is_open((side + 2) % 4)
  }

  beside_by_cell(word.open, facing(others), at)
  open_by_cell(others[north], at, south)
  open_by_cell(others[south], at, north)
  if at == 63 { open_by_cell(others[east], 0, west) } else { open_by_cell(word, at + 1, west) }
  if at == 0 { open_by_cell(others[west], 63, east) } else { open_by_cell(word, at - 1, east) }
}

proof fn open_by_cell(word: Word, at: Int, side: Int) {
  require 0 <= at < 64, 0 <= side < 4, word.is_current()
  claim has_bit(word.open[side], at) == word.strip().cell(at).is_open(side)

  fit_rules.open_cells_are_undecided(word.strip(), at, side)
}

proof fn end_bits_decide(open: [u64; 4], before: u64, after: u64) {
  claim if open[east] & ~((open[west] >> 1) | (before <<% 63)) == 0 {
    (open[east] & ~((open[west] >> 1) | (after <<% 63)) == 0) == ((open[east] >> 63) & ~after == 0)
  } by bits

  claim if open[west] & ~((open[east] <<% 1) | (before >> 63)) == 0 {
    (open[west] & ~((open[east] <<% 1) | (after >> 63)) == 0) == (open[west] & (~after >> 63) == 0)
  } by bits
}
