// The possible turns of a whole board's tiles, in bit planes, and the simplest deduction: a tile
// has to fit its neighbors.
import ./grid { Cell }
import ./tile { Options, Side, Sides, allows, only, turned }
import ./tree { Tree }
import ./word { Word, east, north, south, west }
import ./word_set { WordSet }

pub type Planes {
  pub readonly words: List<Word>,
  pub readonly words_per_row: u16,
  // The cells that have more than one turn left.
  pub readonly unsettled: List<u64>,
  // The words that may no longer fit their neighbors.
  stale: WordSet,
  // The words that have changed since `pop_changed` last returned them.
  changed: WordSet,
}
  // No tile ever loses its turn in the hidden wiring, and no edge is wrongly thought to be decided.
  claim every word in @words { word.is_current() }

pub fn Planes.blank(size: Size, words_per_row: u16) -> Planes {
  Planes {
    words: List.filled(size, Word.new([0; 4])),
    words_per_row,
    unsettled: List.filled(size, 0),
    stale: WordSet.new(size),
    changed: WordSet.new(size),
  }
}

// Forgets all that was deduced. The tree has to be on the same grid.
pub fn Planes.restart(edit self, tree: Tree) {
  (start, end) = (Int(@words_per_row), @words.size - @words_per_row)
  for at in start..end {
    word = Word.new(tree.wires_in_word(at))
    @words[at] = word
    @unsettled[at] = word.unsettled()
  }

  @stale.fill(start, end)
  @changed.fill(start, end)
}

// Sets the wrong turns of one word's cells, which have to fit those that its neighbors will have.
pub fn Planes.set_word(edit self, tree: Tree, at: Int, turns: [u64; 3]) {
  var word = Word.new(tree.wires_in_word(at))
  word.turns[1..].copy_from(turns)
  word.reopen_all()
  @words[at] = word
  @unsettled[at] = word.unsettled()
  @changed.add(at)
}

// Drops turns that don't fit until there are none to drop, always in the highest row that has any.
// `on_change` gets a word's position, and a bit for each of its cells that has just lost a turn.
// It returns false if it stopped early, after `max_visits` words.
pub inline fn Planes.propagate(edit self, max_visits: Int, on_change: fn(Int, u64)) -> Bool {
  if @words.size <= 64 and @words_per_row == 1 { return @propagate_in_column(on_change) }
  row = Int(@words_per_row)
  edit words = @words[..]
  for _ in 0..max_visits {
    at = @stale.pop_first() else return true
    for rows in [-3, 3] { words.prefetch(at + rows * row) }
    var word = copy words[at]
    around = open_around(words, at, row)
    if not word.narrow(around, cells => on_change(at, cells)) { continue }
    (words[at].turns, words[at].open) = (word.turns, word.open)
    @unsettled[at] = word.unsettled()
    @changed.add(at)
    @stale.add_around(at, row, word.stale_sides(around))
  }

  false
}

// A magazine's board is one word wide, and each of its sets fits in a register.
inline fn Planes.propagate_in_column(edit self, on_change: fn(Int, u64)) -> Bool {
  var stale = @stale.take_first_word(), changed: u64 = 0
  edit words = @words[..]
  while stale != 0 {
    at = stale.trailing_zeros()
    bit = u64(1) << at
    stale ^= bit
    var word = copy words[at]
    around = [words[at - 1].open[south], 0, words[at + 1].open[north], 0]
    if not word.narrow(around, cells => on_change(at, cells)) { continue }
    (words[at].turns, words[at].open) = (word.turns, word.open)
    @unsettled[at] = word.unsettled()
    changed |= bit
    is_stale = word.stale_sides(around)
    stale |= (if is_stale[north] { bit >> 1 } else { 0 })
      | (if is_stale[south] { bit <<% 1 } else { 0 })
  }

  @changed.add_to_first_word(changed)
  true
}

inline fn open_around(words: [Word], at: Int, row: Int) -> [u64; 4] {
  claim result == word.facing([words[at - row], words[at + 1], words[at + row], words[at - 1]])

  [
    words[at - row].open[south],
    words[at + 1].open[west],
    words[at + row].open[north],
    words[at - 1].open[east],
  ]
}

// Changes a word's wires or turns, and leaves it to `propagate` to tell its neighbors.
pub inline fn Planes.change(edit self, at: Int, change: fn(edit Word)) {
  edit word = @words[at]
  change(edit word)
  word.reopen_all()
  @unsettled[at] = word.unsettled()
  @changed.add(at)
  @stale.add(at)
  @stale.add_around(
    at,
    @words_per_row,
    @words[at].stale_sides(open_around(@words, at, @words_per_row)),
  )
}

// Drops a cell's turns that have a wire on each of the supposed sides.
pub fn Planes.rule_out(edit self, cell: Cell, supposed: Sides) {
  @change(cell / 64, (edit word) => {
    for turn in 1..4 {
      var has_all = u64(1) << (cell % 64)
      for side in 0..4 {
        has_all &= word.turned(turn, side) | (u64((supposed >> side) & 1) -% 1)
      }

      word.turns[turn] &= ~has_all
    }
  })
}

// Replaces what's known about a cell. `wires` is how it lies in the hidden wiring, and needn't be a
// turn of the tile that was there.
pub fn Planes.set_options(edit self, cell: Cell, wires: Sides, options: Options) {
  require allows(options, wires)

  bit = cell % 64
  others = ~(u64(1) << bit)
  @change(cell / 64, (edit word) => {
    var remaining = options
    for at in 0..4 {
      invariant word.turns[0] == u64.max_value() and (at > 0 or remaining == options)

      option = turned(wires, at)
      word.wires[at] = (word.wires[at] & others) | (u64((wires >> at) & 1) << bit)
      word.turns[at] = (word.turns[at] & others) | (u64(allows(remaining, option)) << bit)
      remaining &= ~only(option)
    }
  })
}

// Gathers one cell's bits from four planes.
inline fn bits_of(planes: [u64; 4], cell: Cell) -> Sides {
  var bits: u8 = 0
  for at in 0..4 {
    bits |= if Int.wrap(planes[at] <<% (63 - cell % 64)) < 0 { u8(1) << at } else { 0 }
  }

  bits & 15
}

pub inline fn Planes.wires(self, cell: Cell) -> Sides { bits_of(@words[cell / 64].wires, cell) }

pub inline fn Planes.options(self, cell: Cell) -> Options {
  options_by_turns[16 * Int(@wires(cell)) + bits_of(@words[cell / 64].turns, cell)]
}

const options_by_turns: List<Options> = List.filled_by(256, at => {
  var options: Options = 0
  for turn in 0..4 {
    options |= only(turned(u8(at / 16), turn)) * u16((at >> turn) & 1)
  }

  options
})

pub inline fn Planes.unsettled_bit(self, cell: Cell) -> u64 {
  (@unsettled[cell / 64] >> (cell % 64)) & 1
}

pub inline fn Planes.is_settled(self, cell: Cell) -> Bool { @unsettled_bit(cell) == 0 }

// The sides that have a wire in some of a cell's turns and not in others.
pub inline fn Planes.undecided_sides(self, cell: Cell) -> Sides {
  bits_of(@words[cell / 64].open, cell)
}

// Returns the first cell, from this one on, that has more than one turn left.
pub fn Planes.first_unsettled(self, from: Cell) -> Cell? {
  var wanted = u64.max_value() <<% (from % 64)
  for at in from / 64..@unsettled.size {
    found = @unsettled[at] & wanted
    if found != 0 { return u32(at * 64 + found.trailing_zeros()) }
    wanted = u64.max_value()
  }

  none
}

// Returns the first word that has changed since it was last returned. At first they all have.
pub inline fn Planes.pop_changed(edit self) -> Size? { @changed.pop_first() }

// Writes an item for each of a word's cells, and returns how many there are. It writes at least
// four, since there are seldom more, and a loop's end would be hard to predict.
pub inline fn list_cells<T: Plain>(
  at: Int,
  cells: u64,
  edit out: [T],
  item: fn(Cell) -> T,
) -> Size {
  var remaining = cells, written: Size = 0
  first = u32(at * 64)
  loop {
    edit four = out[written..][..4]
    for k in 0..4 {
      four[k] = item(first + u32(remaining.trailing_zeros()))
      remaining &= remaining -% 1
    }

    if remaining == 0 { return cells.count_ones() }
    written += 4
  }
}
