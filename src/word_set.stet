// A set of word positions, which are taken out from the first.

// All of its members are in `bits[start..end]`.
pub type WordSet { bits: List<u64>, start: Int, end: Int = 0 }

pub fn WordSet.new(capacity: Size) -> WordSet {
  WordSet { bits: List.filled(capacity / 64 + 2, 0), start: capacity }
}

pub fn WordSet.fill(edit self, start: Int, end: Int) {
  for at, edit bits in @bits {
    bits = bits_below(end - 64 * at) & ~bits_below(start - 64 * at)
  }

  (@start, @end) = (start / 64, end / 64 + 1)
}

fn bits_below(count: Int) -> u64 {
  if count >= 64 { u64.max_value() } else { (u64(1) << max(count, 0)) - 1 }
}

// Makes room for members from `first` to `last`.
inline fn WordSet.cover(edit self, first: Int, last: Int) {
  @start = min(@start, first >> 6)
  @end = max(@end, (last >> 6) + 1)
}

inline fn WordSet.add_if(edit self, at: Int, is_member: Bool) {
  @bits[at >> 6] |= u64(is_member) << (at & 63)
}

pub inline fn WordSet.add(edit self, at: Int) {
  @cover(at, at)
  @add_if(at, true)
}

// Adds the words to the north, east, south and west of one, wherever `sides` says to.
pub inline fn WordSet.add_around(edit self, at: Int, row: Int, sides: [Bool; 4]) {
  @cover(at - row, at + row)
  @add_if(at - row, sides[0])
  @add_if(at + row, sides[2])

  // News seldom crosses the end of a word.
  if sides[1] | sides[3] {
    @add_if(at + 1, sides[1])
    @add_if(at - 1, sides[3])
  }
}

// These two are for a set whose members are all below 64.
pub inline fn WordSet.take_first_word(edit self) -> u64 { replace(edit @bits[0], 0) }

pub inline fn WordSet.add_to_first_word(edit self, members: u64) {
  @cover(0, 0)
  @bits[0] |= members
}

pub inline fn WordSet.pop_first(edit self) -> Size? {
  if @start >= @end { return none }

  // The first member is often one further on, which isn't worth a branch.
  var start = @start + Int(@bits[@start] == 0)
  while @bits[start] == 0 {
    start += 1
    if start >= @end {
      (@start, @end) = (@bits.size, 0)
      return none
    }
  }

  bits = @bits[start]
  @bits[start] = bits & (bits - 1)
  @start = start
  start * 64 + bits.trailing_zeros()
}
